// `create` makes a whole store or none, and never writes over one.
import server/scenarios { CommandResult, remove_file, run_command, write_file }
import ./machine {
  check_survives_faults, contents, failure, printed, run, with_machine, with_store,
}
import ./shop { shop_drops, shop_pages, shop_script }

test "a new store is empty, and isn't made twice" with scenarios {
  with_store(() => {
    expect run_command("dump db") == CommandResult {}
    expect contents("db/pages.db").size == 4 * 4096
    expect run_command("create db") == failure("that folder already has a store")
    expect run_command("dump elsewhere") == failure("there's no store in that folder")
    expect run_command("create other --pages 0").exit_code == 2
  })
}

test "a store has 256 pages by default" with scenarios {
  with_machine(() => {
    expect run_command("create db") == CommandResult {}
    expect contents("db/pages.db").size == 256 * 4096
  })
}

test "a store whose data file is away isn't made again over its log" with scenarios {
  with_store(() => {
    _ = run("{shop_script}crash")
    away = contents("db/pages.db")
    remove_file("db/pages.db")
    expect run_command("create db") == failure("that folder already has a store")
    expect run_command("dump db") == failure("\"db/pages.db\": no such file or folder")

    write_file("db/pages.db", away)
    expect run_command("dump db").stdout == shop_pages
    expect run_command("dropped db") == printed(shop_drops)
  })
}

test "a file that only has the log's name isn't written over" with scenarios {
  with_machine(() => {
    write_file("db/pages.log", "someone else's")
    expect run_command("create db") == failure("that folder already has a store")
    expect contents("db/pages.log") == "someone else's".bytes
  })
}

test "whatever fails, a store is made whole or not at all" with scenarios {
  with_machine(() => check_survives_faults("create db --pages 2"))
}
