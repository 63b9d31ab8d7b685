// Moves a store, or one of its files, while the real main is using it.
import file_details
import io
import server/scenarios { CommandResult, HostProcess, main_host, run_command, start_command }
import ./main { printed, run, with_store }

fn move(from: Path, to: Path) { main_host().run_function(() => io.rename(from, to)) }

fn point_link(link: Path, target: Path) {
  main_host().run_function(() => {
    io.remove(link)
    file_details.make_symlink(target, link)
  })
}

// Starts a run that has committed Monday's order, and is waiting for more.
fn start_monday(folder: Str) -> HostProcess {
  process = start_command("run {folder}")
  process.type_text("order mon: 0:0 = 100\n")
  expect scenarios.becomes_true(1s, () => process.stdout() == "committed 1 mon\n")
  process
}

fn finish(process: HostProcess, lines: Str = "") -> Int? {
  process.type_text(lines)
  process.close_input()
  process.wait_for_exit(1s)
}

fn run_tuesday(folder: Str) {
  expect run_command("create {folder} --pages 4") == CommandResult {}
  expect run("order tue: 1:0 = 7", folder) == printed("committed 1 tue")
}

test "a store that's put away during a run keeps its orders, and so does its successor"
    with scenarios {
  with_store(() => {
    process = start_monday("db")
    move("db", "monday")
    run_tuesday("db")

    expect finish(process, each("", "scribble 3:0 01\naudit\n")) == 0
    expect run_command("dump monday") == printed("0:0 = 100")
    expect run_command("dump db") == printed("1:0 = 7")
  })
}

test "a run stays with its store when the link to it is pointed at another" with scenarios {
  with_store(() => {
    point_link("today", "db")
    process = start_monday("today")
    run_tuesday("tuesday")
    point_link("today", "tuesday")

    expect finish(process) == 0
    expect run_command("dump db") == printed("0:0 = 100")
    expect run_command("dump tuesday") == printed("1:0 = 7")
  })
}

test "a run whose store is deleted leaves the next one of that name alone" with scenarios {
  with_store(() => {
    process = start_monday("db")
    main_host().run_function(() => io.remove_tree("db"))
    run_tuesday("db")

    expect finish(process) == 1
    expect run_command("dump db") == printed("1:0 = 7")
  })
}
