// These tests run the real main on a simulated machine.
import server/scenarios { CommandResult, read_file_bytes, run_command, write_file }

// Runs a test's commands on a machine that has a store of four pages in the folder db.
fn with_store(scene: fn()) {
  scenarios.run(main, autostart: false, () => {
    expect run_command("create db --pages 4") == CommandResult {}
    scene()
  })
}

fn failure(message: Str) -> CommandResult {
  CommandResult { exit_code: 1, stderr: "stray: {message}\n" }
}

fn contents(path: Str) -> List<u8> { read_file_bytes(path) else panic("the file is missing") }

fn flip_bit(path: Str, at: Int) {
  var bytes = contents(path)
  bytes[at] ^= 1
  write_file(path, bytes)
}

test "a new store is empty, and isn't made twice" with scenarios {
  with_store(() => {
    expect run_command("dump db") == CommandResult {}
    expect contents("db/pages.db").size == 4 * 4096
    expect run_command("create db") == failure("that folder already has a store")
    expect run_command("dump elsewhere") == failure("there's no store in that folder")
    expect run_command("create other --pages 0").exit_code == 2
  })
}

test "damage to the data file is reported" with scenarios {
  with_store(() => {
    flip_bit("db/pages.db", 2 * 4096 + 100)
    expect run_command("dump db") == failure("the data file is damaged: page 2 fails its audit")

    write_file("db/pages.db", contents("db/pages.db")[..5000])
    expect run_command("dump db")
      == failure("the data file is damaged: it isn't a whole number of pages")
  })
}
