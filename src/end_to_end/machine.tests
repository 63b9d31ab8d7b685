// Helpers for the tests that run the real main on a simulated machine.
import sim
import server/scenarios {
  CommandResult, HostProcess, check_all_or_nothing, main_host, read_file_bytes, run_command,
  write_file,
}
import /src/main

// Runs a test's commands on a machine that has no store yet.
pub fn with_machine(scene: fn()) { scenarios.run(main.main, autostart: false, scene) }

pub fn create(folder: Str, pages: Int = 4) {
  expect run_command("create {folder} --pages {pages}") == CommandResult {}
}

// Runs a test's commands on a machine that has a new store in the folder db.
pub fn with_store(pages: Int = 4, scene: fn()) {
  with_machine(() => {
    create("db", pages)
    scene()
  })
}

// Runs a script, with a newline after its last line.
pub fn run(script: Str, folder: Str = "db") -> CommandResult {
  run_command("run {folder}", input: "{script}\n")
}

// The result of a command that prints these lines, and reminds its user of any listed orders.
pub fn printed(lines: Str, to_reenter: Int = 0) -> CommandResult {
  CommandResult { stdout: "{lines}\n", stderr: reminder(to_reenter) }
}

pub fn reminder(to_reenter: Int) -> Text {
  match to_reenter {
    0 => ""
    1 => "stray: 1 order to reenter, which `stray dropped` lists\n"
    else => "stray: {to_reenter} orders to reenter, which `stray dropped` lists\n"
  }
}

pub fn failure(message: Str) -> CommandResult {
  CommandResult { exit_code: 1, stderr: "stray: {message}\n" }
}

pub fn mismatch(page: Int) -> CommandResult {
  failure("the data file doesn't match the log: page {page} isn't as it was last saved")
}

pub fn contents(path: Str) -> List<u8> { read_file_bytes(path) else panic("the file is missing") }

pub fn flip_bit(path: Str, at: Int) {
  var bytes = contents(path)
  bytes[at] ^= 1
  write_file(path, bytes)
}

// Commits an order that writes page 3, and fails to copy that page to the data file.
pub fn interrupt_checkpoint(folder: Str, steps: Str = "3:0 = 100") {
  main_host().edit_disk(disk => { disk.max_file_size = 3 * 4096 })
  expect run("order mon: {steps}", folder).exit_code == 1
  main_host().edit_disk(disk => { disk.max_file_size = 1 << 30 })
}

// Starts a run, and returns once it's waiting for its first input.
pub fn start_run(folder: Str = "db") -> HostProcess {
  process = scenarios.start_command("run {folder}")
  expect process.wait_for_exit(1s) is none
  process
}

// Gives a waiting run some input. It has to print just this reply, and then wait for more.
pub fn feed(process: HostProcess, input: Str, reply: Str = "") {
  earlier = process.stdout()
  process.type_text(input)
  expect process.wait_for_exit(1s) is none
  expect process.stdout() == "{earlier}{reply}"
}

// Gives a waiting run the last of its input, and returns its exit code.
pub fn finish(process: HostProcess, lines: Str = "") -> Int? {
  process.type_text(lines)
  process.close_input()
  process.wait_for_exit(1s)
}

// Runs a command, and calls `disturb` just before one of its file operations. Each is tried.
pub fn run_disturbed(command: Str, input: Str, disturb: concurrent fn()) -> CommandResult {
  operation = each(1..=400)
  (result, disturbed) =
    sim.pause_at_file_operation(operation, 1m, () => run_command(command, input), _ => disturb())
  if operation == 400 { expect disturbed is none }  // So none was left out.
  if disturbed is none { disturb() }

  expect result.exit_code == 0 or (result.exit_code == 1 and result.stderr.starts_with("stray: "))
  result
}

// The log is left out of comparisons, since each one has a random generation.
pub fn check_survives_faults(command: Str, input: Str = "") {
  check_all_or_nothing(command, input: input, reads: ["dump db", "dropped db"], ignored_files: [
    "db/pages.log",
  ])
}
