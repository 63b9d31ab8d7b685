// Dumps stores that have bad pages, through the real main.
import server/scenarios { CommandResult, run_command, write_file }
import ./machine { contents, failure, flip_bit, mismatch, run, with_machine, with_store }

fn damaged(page: Int) -> Text {
  failure("the data file is damaged: page {page} fails its audit").stderr
}

test "dump goes on past damaged pages, and names each" with scenarios {
  with_machine(() => {
    _ = run_command("create db")
    _ = run("order a: 0:0 = 10; 1:0 = 11; 2:0 = 12; 3:0 = 13; 4:0 = 14")
    for page in [1, 3] { flip_bit("db/pages.db", page * 4096 + 100) }

    expect run_command("dump db") == CommandResult {
      exit_code: 1,
      stdout: "0:0 = 10\n2:0 = 12\n4:0 = 14\n",
      stderr: damaged(1) + damaged(3),
    }
  })
}

type Fate = good | flipped(at: u16) | older | blank | misplaced

test "whatever has become of each page, dump prints just the good ones and names the rest" (
  fates: [Fate; 4],
) with scenarios {
  with_store(() => {
    blank = contents("db/pages.db")
    _ = run("order a: 0:0 = 1; 1:0 = 1; 2:0 = 1; 3:0 = 1")
    older = contents("db/pages.db")
    _ = run("order b: 0:3832 = 2; 1:3832 = 2; 2:3832 = 2; 3:3832 = 2")
    saved = contents("db/pages.db")

    var file = List<u8>(), expected = CommandResult {}
    for page, fate in fates {
      (source, from, error) = match fate {
        :good => (saved, page, "")
        :flipped(_) => (saved, page, damaged(page))
        :older => (older, page, mismatch(page).stderr)
        :blank => (blank, page, mismatch(page).stderr)
        :misplaced => (saved, page ^ 1, damaged(page))
      }

      file.extend(source[from * 4096..(from + 1) * 4096])
      if fate is :flipped(at) { file[page * 4096 + at % 4096] ^= 1 }
      if fate is :good {
        expected.stdout.add("{page}:0 = 1\n{page}:3832 = 2\n")
      } else {
        expected.exit_code = 1
      }

      expected.stderr.add(error)
    }

    write_file("db/pages.db", file)
    expect run_command("dump db") == expected
  })
}

test "a read that fails costs dump only that page" with scenarios {
  with_store(() => {
    _ = run("order a: 0:0 = 1; 1:0 = 1; 3:0 = 1")
    expect simulate(replay: "error(Disk.read_at, 2, failed(other))", () => run_command("dump db"))
      == CommandResult {
        ..failure(`page 1 can't be read: "db/pages.db": the system reported an error`),
        stdout: "0:0 = 1\n3:0 = 1\n",
      }
  })
}
