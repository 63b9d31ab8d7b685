// Moves a store, or one of its files, while the real main is using it.
import file_details
import io
import server/scenarios { CommandResult, HostProcess, main_host, run_command }
import ./machine {
  contents, create, feed, finish, printed, run, run_disturbed, start_run, with_machine, with_store,
}

fn move(from: Path, to: Path) { main_host().run_function(() => io.rename(from, to)) }

fn point_link(link: Path, target: Path) {
  main_host().run_function(() => {
    io.remove(link)
    file_details.make_symlink(target, link)
  })
}

// Starts a run that has committed Monday's order, and is waiting for more.
fn start_monday(folder: Str) -> HostProcess {
  process = start_run(folder)
  feed(process, "order mon: 0:0 = 100\n", reply: "committed 1 mon\n")
  process
}

fn run_tuesday(folder: Str) {
  create(folder)
  expect run("order tue: 1:0 = 7", folder) == printed("committed 1 tue")
}

test "a store that's put away during a run keeps its orders, and so does its successor"
    with scenarios {
  with_store(() => {
    process = start_monday("db")
    move("db", "monday")
    run_tuesday("db")

    expect finish(process, each("", "scribble 3:0 01\naudit\n")) == 0
    expect run_command("dump monday") == printed("0:0 = 100")
    expect run_command("dump db") == printed("1:0 = 7")
  })
}

test "a run stays with its store when the link to it is pointed at another" with scenarios {
  with_store(() => {
    point_link("today", "db")
    process = start_monday("today")
    run_tuesday("tuesday")
    point_link("today", "tuesday")

    expect finish(process) == 0
    expect run_command("dump db") == printed("0:0 = 100")
    expect run_command("dump tuesday") == printed("1:0 = 7")
  })
}

test "a run whose store is deleted leaves the next one of that name alone" with scenarios {
  with_store(() => {
    process = start_monday("db")
    main_host().run_function(() => io.remove_tree("db"))
    run_tuesday("db")

    expect finish(process) == 1
    expect run_command("dump db") == printed("1:0 = 7")
  })
}

// Each order counts itself in 2:0. There's a checkpoint after the first, and a repair after the
// next.
const busy_day = """
  order a: 2:0 += 1
  checkpoint
  order b: 2:0 += 1
  scribble 3:0 01
  audit
  order c: 2:0 += 1

  """

// The store has to have what it had before, and each order of the busy day that was reported.
fn check_has_orders(folder: Str, before: Str, result: CommandResult) {
  reported = result.stdout.count("committed")
  found = run_command("dump {folder}")
  expect any count in reported..4 {
    found == printed(if count == 0 { "{before}" } else { "{before}\n2:0 = {count}" })
  }
}

fn files_in(folder: Str) -> (List<u8>, List<u8>) {
  (contents("{folder}/pages.db"), contents("{folder}/pages.log"))
}

fn put_db_away() {
  move("db", "monday")
  move("tuesday", "db")
}

test "whenever another store takes the name, a command changes just one, and loses no order"
    with scenarios {
  with_store(() => {
    create("tuesday")
    _ = run("order mon: 0:0 = 100\ncrash")
    _ = run("order tue: 1:0 = 7\ncrash", "tuesday")
    (monday, tuesday) = (files_in("db"), files_in("tuesday"))

    result = run_disturbed(each("run db", "dump db"), busy_day, put_db_away)
    if files_in("db") == tuesday {
      check_has_orders("monday", "0:0 = 100", result)
    } else {
      // The names changed before it opened either.
      expect files_in("monday") == monday
      check_has_orders("db", "1:0 = 7", result)
    }
  })
}

test "whenever another store takes the name, create doesn't write over it" with scenarios {
  with_machine(() => {
    main_host().run_function(() => io.make_folders("db"))
    run_tuesday("tuesday")
    tuesday = files_in("tuesday")

    result = run_disturbed("create db --pages 4", "", put_db_away)
    expect files_in("db") == tuesday
    if result.exit_code == 0 { expect run_command("dump monday") == CommandResult {} }
  })
}

test "a store's files may be links to others in its folder" with scenarios {
  with_store(() => {
    move("db/pages.db", "db/data")
    move("db/pages.log", "db/log")
    point_link("db/pages.db", "data")
    point_link("db/pages.log", "../db/log")

    expect run("order a: 0:0 = 1\ncheckpoint\norder b: 1:0 = 2\ncrash").exit_code == 0
    expect run_command("dump db") == printed("0:0 = 1\n1:0 = 2")

    move("db/data", "db/pages.db")
    move("db/log", "db/pages.log")
    expect run_command("dump db") == printed("0:0 = 1\n1:0 = 2")
  })
}

// Moves a file aside, and gives its name to a copy, as `cp --backup` does.
fn swap_for_copy(path: Path) {
  move(path, "kept")
  main_host().run_function(() => io.copy_file("kept", path))
}

fn moved(path: Str) -> Text {
  "stray: \"{path}\" was moved or replaced while it was in use\n"
}

test "an order isn't reported once the log has been swapped for a copy" with scenarios {
  with_store(() => {
    process = start_monday("db")
    swap_for_copy("db/pages.log")

    expect finish(process, "order b: 1:0 = 2\ncrash\n") == 1
    expect process.stdout() == "committed 1 mon\n" and process.stderr() == moved("db/pages.log")
    expect run_command("dump db") == printed("0:0 = 100")
  })
}

test "orders stay in the log once the data file has been swapped for a copy" with scenarios {
  with_store(() => {
    process = start_monday("db")
    swap_for_copy("db/pages.db")

    expect finish(process, "order b: 1:0 = 2\n") == 1
    expect process.stdout().ends_with("committed 2 b\n")
      and process.stderr() == moved("db/pages.db")
    expect run_command("dump db") == printed("0:0 = 100\n1:0 = 2")
  })
}

test "whenever a file is swapped for a copy, the store has each reported order" with scenarios {
  with_store(() => {
    _ = run("order mon: 0:0 = 100\ncrash")
    path: Path = if each(false, true) { "db/pages.db" } else { "db/pages.log" }

    result = run_disturbed("run db", busy_day + each("", "crash\n"), () => swap_for_copy(path))
    check_has_orders("db", "0:0 = 100", result)
  })
}

test "whenever a file is moved aside, the copy that follows it has each reported order"
    with scenarios {
  with_store(() => {
    _ = run("order mon: 0:0 = 100\ncrash")
    path: Path = if each(false, true) { "db/pages.db" } else { "db/pages.log" }

    // The copy is slow. It may have made an empty file, but has no bytes until the run is over.
    has_begun = each(false, true)
    result = run_disturbed("run db", busy_day, () => {
      move(path, "kept")
      if has_begun { scenarios.write_file(path.display(), "") }
    })

    scenarios.write_file(path.display(), contents("kept"))
    check_has_orders("db", "0:0 = 100", result)
  })
}

test "whatever a run does next, it changes neither store once their files have changed places"
    with scenarios {
  with_store(() => {
    run_tuesday("tuesday")
    process = start_monday("db")
    process.type_text(each("", "checkpoint\n"))
    expect process.wait_for_exit(1s) is none

    main_host().run_function(() => io.make_folders("monday"))
    for name in ["pages.db", "pages.log"] {
      move("db/{name}", "monday/{name}")
      move("tuesday/{name}", "db/{name}")
    }

    before = (files_in("monday"), files_in("db"))
    _ = finish(
      process,
      each("", "order b: 2:0 = 1\n", "scribble 3:0 01\naudit\norder b: 2:0 = 1\n"),
    )
    expect process.stdout() == "committed 1 mon\n"
    expect (files_in("monday"), files_in("db")) == before
  })
}

test "a log that's out of its folder at a checkpoint costs no order, whether or not it comes back"
    with scenarios {
  with_store(() => {
    process = start_monday("db")
    comes_back = each(false, true)
    if comes_back { move("db/pages.log", "kept") } else { scenarios.remove_file("db/pages.log") }

    exit_code = finish(process)
    if comes_back { move("kept", "db/pages.log") }
    expect run_command("dump db") == printed("0:0 = 100")
    expect exit_code == if comes_back { 1 } else { 0 }
  })
}
