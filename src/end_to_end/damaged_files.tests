// A file that's damaged or out of date is reported, and nothing builds on it.
import server/scenarios { CommandResult, run_command, write_file }
import ./machine { contents, failure, flip_bit, mismatch, printed, run, with_store }

test "damage to the data file is reported" with scenarios {
  with_store(() => {
    flip_bit("db/pages.db", 2 * 4096 + 100)
    expect run_command("dump db") == failure("the data file is damaged: page 2 fails its audit")

    write_file("db/pages.db", contents("db/pages.db")[..5000])
    expect run_command("dump db")
      == failure("the data file is damaged: it isn't a whole number of pages")
  })
}

test "a data file that has lost or gained whole pages is reported by every command" with scenarios {
  with_store(() => {
    _ = run("order a: 3:0 = 5\n{each("", "crash")}")
    saved = contents("db/pages.db")
    found = each(0, 2, 5)
    write_file("db/pages.db", (saved + saved)[..found * 4096])

    for command in ["dump db", "dropped db", "run db"] {
      expect run_command(command)
        == failure("the data file is damaged: its page count is {found}, and should be 4")
    }

    write_file("db/pages.db", saved)
    expect run_command("dump db") == printed("3:0 = 5")
  })
}

test "an older copy of either file is reported, and no order builds on it" with scenarios {
  with_store(() => {
    _ = run(each("", "order a: 3:0 = 4"))
    path = each("db/pages.db", "db/pages.log")
    older = contents(path)
    _ = run("order b: 3:0 = 5")
    _ = run("order c: 2:0 = 1\ncheckpoint\norder d: 2:0 = 0")
    latest = contents(path)

    write_file(path, older)
    expect run_command("dump db") == mismatch(3)
    expect run("order e: 3:0 += 1") == mismatch(3)

    write_file(path, latest)
    expect run_command("dump db") == printed("3:0 = 5")
  })
}

test "a page whose write the disk lost is reported" with scenarios {
  with_store(() => {
    blank = contents("db/pages.db")
    _ = run("order a: 0:0 = 1; 1:0 = 2")
    _ = run("order b: 2:0 = 3")
    write_file("db/pages.db", concat([blank[..4096], contents("db/pages.db")[4096..]]))
    expect run_command("dump db") == CommandResult { ..mismatch(0), stdout: "1:0 = 2\n2:0 = 3\n" }
  })
}

test "a damaged log is reported, and left as it is" with scenarios {
  with_store(() => {
    flip_bit("db/pages.log", 20)
    damaged = contents("db/pages.log")
    expect run("order a: 0:0 = 1") == failure("the log is damaged")
    expect contents("db/pages.log") == damaged
  })
}
