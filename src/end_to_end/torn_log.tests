// A recovery discards the log's unreadable end, but never without a warning.
import codec
import server/scenarios { CommandResult, run_command, write_file }
import /src/frames
import /src/log
import ./machine { contents, create, feed, printed, run, start_run, with_store }

fn loss_warning(number: Int) -> Text {
  "stray: discarded the unreadable end of the log; "
    + "any order reported as number {number} or later is lost\n"
}

test "a recovery that discards reported orders says so, once" with scenarios {
  with_store(() => {
    expect run("order a: 1:0 = 10\norder b: 2:0 = 5\ncrash")
      == printed("committed 1 a\ncommitted 2 b")
    whole = contents("db/pages.log")
    write_file("db/pages.log", whole[..whole.size - 1])

    expect run_command(each("dump db", "dropped db", "run db"))
      == CommandResult { stderr: loss_warning(1) }
    expect run("order c: show 1:0") == printed("committed 1 c: 0")
  })
}

// Starts a run that commits orders 2 to 4, each in its own batch, and waits for more. Returns it
// and where each batch begins. Each order adds 1 to 0:0.
fn run_with_batches() -> (scenarios.HostProcess, List<Size>) {
  _ = run("order a: 0:0 += 1")
  process = start_run()
  var starts = List<Size>()
  for number in 2..=4 {
    starts.push(contents("db/pages.log").size)
    feed(process, "order a: 0:0 += 1\n", reply: "committed {number} a\n")
  }

  (process, starts)
}

type BatchIndex = Int where 0 <= it <= 2
type Recovering = run | dump | dropped
type Ruin = cut(at: u8) | flipped(at: u8) | filled(byte: u8, size: u8)

fn Ruin.applied_to(self, batch: [u8]) -> List<u8> {
  var ruined = copy batch
  match self {
    :cut(at) => ruined.truncate(1 + at % (batch.size - 1))
    :flipped(at) => ruined[at % batch.size] ^= 1
    :filled(byte, size) => ruined = List.filled(1 + Int(size), byte)
  }

  ruined
}

test "whatever fails in a recovery, the log's unreadable end stays until there's been a warning" (
  last: BatchIndex,
  ruin: Ruin,
  command: Recovering,
) with scenarios {
  with_store(() => {
    (process, starts) = run_with_batches()
    process.type_text("crash\n")
    expect process.wait_for_exit(1s) == 0

    whole = contents("db/pages.log")
    batch = whole[starts[last]..starts.get(last + 1) else whole.size]
    damaged = concat([whole[..starts[last]], ruin.applied_to(batch)])
    write_file("db/pages.log", damaged)

    warning = loss_warning(last + 2)
    result = simulate(() => run_command("{command.name} db"))
    if result.exit_code == 0 { expect result.stderr == warning }

    is_discarded = contents("db/pages.log") != damaged
    if is_discarded { expect result.stderr.starts_with(warning) }
    if result.exit_code == 0 { expect is_discarded }

    pages = printed("0:0 = {last + 1}")
    expect run_command("dump db")
      == CommandResult { ..pages, stderr: if is_discarded { "" } else { warning } }
    expect run_command("dump db") == pages
  })
}

test "a repair warns too, if it finds bytes after the log's last batch" with scenarios {
  with_store(() => {
    (process, _) = run_with_batches()
    write_file("db/pages.log", concat([contents("db/pages.log"), "x"]))
    process.type_text("scribble 1:0 ff\naudit\ncrash\n")
    expect process.wait_for_exit(1s) == 0
    expect process.stderr() == loss_warning(5)
  })
}

test "a log that ends with a whole batch gets no warning, even if it was cut there" with scenarios {
  with_store(() => {
    (process, starts) = run_with_batches()
    process.type_text("crash\n")
    expect process.wait_for_exit(1s) == 0

    kept = each(0..=3)
    if starts.get(kept) is some(end) { write_file("db/pages.log", contents("db/pages.log")[..end]) }
    expect run_command("dump db") == printed("0:0 = {1 + kept}")
  })
}

test "an order whose bytes look like a frame of the log can be torn like any other" with scenarios {
  with_store(() => {
    // A rehearsal on another store shows where the bytes will lie, and what a frame there needs.
    create("twin")
    _ = run("order a: 0:0 = 5", "twin")
    _ = run("order b: write 2:0 {"ab".repeat(17)}; 3:0 = 1\ncrash", "twin")
    rehearsed = contents("twin/pages.log")
    offset = rehearsed.find_bytes([u8(0xab); 17]) else panic("the write is logged")
    forged = frames.wrap("x", log.parse(rehearsed).head.generation, offset)

    _ = run("order a: 0:0 = 5")
    _ = run("order b: write 2:0 {codec.hex(forged)}; 3:0 = 1\ncrash")
    write_file("db/pages.log", contents("db/pages.log")[..offset + forged.size])
    expect run_command("dump db") == CommandResult { ..printed("0:0 = 5"), stderr: loss_warning(2) }
  })
}

// After a power cut, some file systems show what a deleted file had in a block that wasn't written.
test "the orders of a deleted store aren't replayed from a block that it left" with scenarios {
  with_store(() => {
    create("deleted")
    _ = run("order theirs: 0:0 = 5\ncrash", "deleted")
    bare = contents("db/pages.log")
    write_file("db/pages.log", concat([bare, contents("deleted/pages.log")[bare.size..]]))
    expect run_command("dump db") == CommandResult { stderr: loss_warning(1) }
  })
}
