// A store has one process at a time, and `run` only takes it once its input starts or ends.
import sim
import server/scenarios { check_concurrent, run_command, write_file }
import ./machine { failure, feed, finish, printed, run, start_run, with_store }
import ./shop { shop_drops, shop_script }

table Concurrent | arguments: Str | input: Str {
  sell           | "run db"       | "order sell: 1:0 -= 1; show 1:0\n"
  reenter        | "run db"       | "reenter 3\n"
  list           | "dropped db"   | ""
}

test "two commands at once act as if one ran after the other" (
  first: Concurrent,
  second: Concurrent,
) with scenarios {
  with_store(() => {
    _ = run(shop_script)
    check_concurrent(
      first.arguments,
      second.arguments,
      reads: ["dump db", "dropped db"],
      busy: ["the store is in use"],
      first_input: first.input,
      second_input: second.input,
    )
  })
}

test "a run that's waiting for its first input keeps no command out, whenever it starts"
    with scenarios {
  with_store(() => {
    _ = run("{shop_script}{each("", "crash")}")
    operation = each(1..=100)
    (listed, started) =
      sim.pause_at_file_operation(operation, 1m, () => run_command("dropped db"), _ => start_run())

    if operation == 100 { expect started is none }  // So none was left out.
    process = started else start_run()
    expect listed == printed(shop_drops) and run_command("dropped db") == listed

    // It has the store to itself from its first byte on.
    feed(process, "re")
    expect run_command(each("dropped db", "run db")) == failure("the store is in use")

    expect finish(process, "enter 3\nreenter 5\n") == 0
    expect process.stdout() == "committed 6 bo: 750\ncommitted 7 till: 1250\n"
  })
}

test "a run reports a missing store without waiting for input" with scenarios {
  with_store(() => {
    write_file("empty/notes", "")
    process = scenarios.start_command("run {each("nowhere", "empty", "empty/notes")}")
    expect process.wait_for_exit(1s) == 1
    expect process.stderr() == "stray: there's no store in that folder\n"
  })
}
