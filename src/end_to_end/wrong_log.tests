// Puts back a log that isn't the store's latest, and runs the real main.
import server/scenarios { CommandResult, run_command, write_file }
import ./machine {
  contents, create, interrupt_checkpoint, mismatch, printed, reminder, run, run_disturbed,
  with_store,
}

test "a log from an interrupted checkpoint doesn't overwrite a newer page" with scenarios {
  with_store(() => {
    create("twin")
    interrupt_checkpoint("db")
    interrupt_checkpoint("twin", "3:0 = 5")
    wrong = contents(each("db/pages.log", "twin/pages.log"))
    expect run("order tue: 3:0 += 7") == printed("committed 2 tue")
    right = contents("db/pages.log")

    write_file("db/pages.log", wrong)
    expect run_command(each("dump db", "dropped db", "run db")) == mismatch(3)
    expect contents("db/pages.log") == wrong

    write_file("db/pages.log", right)
    expect run_command("dump db") == printed("3:0 = 107")
  })
}

test "whenever a log was copied, and from whichever store, looking through it harms no order"
    with scenarios {
  with_store(() => {
    create("twin")
    source = each("db", "twin")
    _ = run_disturbed("run {source}", "order mon: 2:0 = 100\n", () => {
      write_file("backup", contents("{source}/pages.log"))
    })

    // It changes Monday's page, or another, or another after it has put Monday's back as it was.
    _ = run("order tue: {each("2:0 += 7", "3:0 = 7", "2:0 = 0; 3:0 = 7")}")
    (right, saved) = (contents("db/pages.log"), contents("db/pages.db"))
    dumped = run_command("dump db")

    write_file("db/pages.log", contents("backup"))
    _ = run_command("dropped db")
    result = run_command("dump db")
    expect contents("db/pages.db") == saved
    expect result.exit_code == 1 and result.stderr.contains("isn't as it was last saved")

    write_file("db/pages.log", right)
    expect run_command("dump db") == dumped
  })
}

// What an interrupted write leaves in one of a page's eight sectors.
type Sector = before | after | garbage(u8)

test "whatever an interrupted checkpoint left of a page, the store recovers" (sectors: [Sector; 8])
    with scenarios {
  with_store(() => {
    _ = run("order open: 3:0 = 1; 3:1000 = 1; 3:3832 = 1")
    interrupt_checkpoint("db", "3:0 = 2; 3:1000 = 2; 3:3832 = 2")
    (interrupted, before) = (contents("db/pages.log"), contents("db/pages.db"))
    _ = run("")
    after = contents("db/pages.db")

    var left = copy before[..3 * 4096]
    for sector in sectors {
      at = left.size
      left.extend(match sector {
        :before => copy before[at..at + 512]
        :after => copy after[at..at + 512]
        :garbage(byte) => List.filled(512, byte)
      })
    }

    write_file("db/pages.log", interrupted)
    write_file("db/pages.db", each(before, left, after))
    expect run_command("dump db") == printed("3:0 = 2\n3:1000 = 2\n3:3832 = 2")
  })
}

test "a page whose write the disk lost doesn't keep a store from recovering" with scenarios {
  with_store(() => {
    blank = contents("db/pages.db")
    _ = run("order a: 0:0 = 1")
    write_file("db/pages.db", blank)
    _ = run("order b: 1:0 = 2\nscribble 2:0 05\norder c: 3:0 = 2:0\ncrash")

    listed = "dropped 3 c: 3:0 = 2:0  # read stray bytes in 2:0-63"
    dumped = CommandResult {
      exit_code: 1,
      stdout: "1:0 = 2\n",
      stderr: reminder(1) + mismatch(0).stderr,
    }

    // Only `run` saves the recovery, since it might be the log that's wrong.
    expect run_command("dump db") == dumped and run_command("dropped db") == printed(listed)
    expect contents("db/pages.db") == blank
    expect run("").stdout == "{listed}\nrepaired: 1 replayed, 1 dropped\n"
    expect run_command("dump db") == dumped and run_command("dropped db") == printed(listed)
  })
}
