// These tests run the real main on a simulated machine.
import codec
import server/scenarios { CommandResult, run_command, write_file }
import ./frames
import ./end_to_end/machine {
  check_survives_faults, contents, create, feed, mismatch, printed, run, start_run, with_store,
}

fn loss_warning(number: Int) -> Text {
  "stray: discarded the unreadable end of the log; "
    + "any order reported as number {number} or later is lost\n"
}

test "a recovery that discards reported orders says so, once" with scenarios {
  with_store(() => {
    expect run("order a: 1:0 = 10\norder b: 2:0 = 5\ncrash")
      == printed("committed 1 a\ncommitted 2 b")
    whole = contents("db/pages.log")
    write_file("db/pages.log", whole[..whole.size - 1])

    expect run_command(each("dump db", "dropped db", "run db"))
      == CommandResult { stderr: loss_warning(1) }
    expect run("order c: show 1:0") == printed("committed 1 c: 0")
  })
}

// Starts a run that commits orders 2 to 4, each in its own batch, and waits for more. Returns it
// and where each batch begins. Each order adds 1 to 0:0.
fn run_with_batches() -> (scenarios.HostProcess, List<Size>) {
  _ = run("order a: 0:0 += 1")
  process = start_run()
  var starts = List<Size>()
  for number in 2..=4 {
    starts.push(contents("db/pages.log").size)
    feed(process, "order a: 0:0 += 1\n", reply: "committed {number} a\n")
  }

  (process, starts)
}

type BatchIndex = Int where 0 <= it <= 2
type Ruin = cut(at: u8) | flipped(at: u8) | filled(byte: u8, size: u8)

fn Ruin.applied_to(self, batch: [u8]) -> List<u8> {
  var ruined = copy batch
  match self {
    :cut(at) => ruined.truncate(1 + at % (batch.size - 1))
    :flipped(at) => ruined[at % batch.size] ^= 1
    :filled(byte, size) => ruined = List.filled(1 + Int(size), byte)
  }

  ruined
}

test "whatever fails in a recovery, the log's unreadable end stays until there's been a warning" (
  last: BatchIndex,
  ruin: Ruin,
  command: Recovering,
) with scenarios {
  with_store(() => {
    (process, starts) = run_with_batches()
    process.type_text("crash\n")
    expect process.wait_for_exit(1s) == 0

    whole = contents("db/pages.log")
    batch = whole[starts[last]..starts.get(last + 1) else whole.size]
    damaged = concat([whole[..starts[last]], ruin.applied_to(batch)])
    write_file("db/pages.log", damaged)

    warning = loss_warning(last + 2)
    result = simulate(() => run_command("{command.name} db"))
    if result.exit_code == 0 { expect result.stderr == warning }

    is_discarded = contents("db/pages.log") != damaged
    if is_discarded { expect result.stderr.starts_with(warning) }
    if result.exit_code == 0 { expect is_discarded }

    pages = printed("0:0 = {last + 1}")
    expect run_command("dump db")
      == CommandResult { ..pages, stderr: if is_discarded { "" } else { warning } }
    expect run_command("dump db") == pages
  })
}

type Recovering = run | dump | dropped

test "a repair warns too, if it finds bytes after the log's last batch" with scenarios {
  with_store(() => {
    (process, _) = run_with_batches()
    write_file("db/pages.log", concat([contents("db/pages.log"), "x"]))
    process.type_text("scribble 1:0 ff\naudit\ncrash\n")
    expect process.wait_for_exit(1s) == 0
    expect process.stderr() == loss_warning(5)
  })
}

test "a log that ends with a whole batch gets no warning, even if it was cut there" with scenarios {
  with_store(() => {
    (process, starts) = run_with_batches()
    process.type_text("crash\n")
    expect process.wait_for_exit(1s) == 0

    kept = each(0..=3)
    if starts.get(kept) is some(end) { write_file("db/pages.log", contents("db/pages.log")[..end]) }
    expect run_command("dump db") == printed("0:0 = {1 + kept}")
  })
}

test "an order whose bytes look like a frame of the log can be torn like any other" with scenarios {
  with_store(() => {
    // A rehearsal on another store shows where the bytes will lie, and what a frame there needs.
    create("twin")
    _ = run("order a: 0:0 = 5", "twin")
    _ = run("order b: write 2:0 {"ab".repeat(17)}; 3:0 = 1\ncrash", "twin")
    rehearsed = contents("twin/pages.log")
    offset = rehearsed.find_bytes([u8(0xab); 17]) else panic("the write is logged")
    forged = frames.wrap("x", log.parse(rehearsed).head.generation, offset)

    _ = run("order a: 0:0 = 5")
    _ = run("order b: write 2:0 {codec.hex(forged)}; 3:0 = 1\ncrash")
    write_file("db/pages.log", contents("db/pages.log")[..offset + forged.size])
    expect run_command("dump db") == CommandResult { ..printed("0:0 = 5"), stderr: loss_warning(2) }
  })
}

// After a power cut, some file systems show what a deleted file had in a block that wasn't written.
test "the orders of a deleted store aren't replayed from a block that it left" with scenarios {
  with_store(() => {
    create("deleted")
    _ = run("order theirs: 0:0 = 5\ncrash", "deleted")
    bare = contents("db/pages.log")
    write_file("db/pages.log", concat([bare, contents("deleted/pages.log")[bare.size..]]))
    expect run_command("dump db") == CommandResult { stderr: loss_warning(1) }
  })
}

// A log from before there were manifests. Order 2 was dropped, and 3 is yet to be replayed.
const first_release_log = """
  2c000000000000005e5ac29dfc421430843604ca815d885fe90340a104bb63a766766b67fd4c623a20313a30
  203d20303a30e002822b7ba1a00000034d00000000000000f33511a893a561ed853113d72dbb63766b8cd7a1
  03f461b5b567fd00480500000000000000822b7ba1a00101e04d633a20313a3634203d20303a3003a103f461
  b5b567fd00480500000000000000822b7ba1a00000
  """

test "a store from the first release still opens, and is checked from then on" with scenarios {
  with_store(() => {
    _ = run("order a: 0:0 = 5")
    older = contents("db/pages.db")
    write_file(
      "db/pages.log",
      codec.from_hex(first_release_log.replace("\n", "")) else panic("bad hex"),
    )

    check_survives_faults("run db")
    expect run_command("dump db").stdout == "0:0 = 5\n1:64 = 5\n"
    expect run_command("dropped db")
      == printed("dropped 2 b: 1:0 = 0:0  # read stray bytes in 0:0-63")

    write_file("db/pages.db", older)
    expect run("order d: show 1:64") == mismatch(1)
  })
}

// A log from before orders were adjusted. Order 2 showed a stray 0:0 and was dropped. Then 3 added
// a stray 0:0 to 1:0 and showed that, and 4 added 2 to it. Those two are yet to be replayed.
const unadjusted_log = """
  41000000000000002739dc473ee3f21d853604b30aca815d885fe91f5a9a2cb9ea3c9d5082522b5e99ea0122
  c9cbd00440a104bb63a766766b67fd4b623a2073686f7720303a30e002822b7ba1a0000003b3000000000000
  00a3eefc5988e81ae5853113d72dbb63766b8cd7a103f461b5b567fd00480100000000000000822b7ba1a001
  00e057633a20313a30202b3d20303a303b2073686f7720313a3003a203f461b5b567fd004801000000000000
  00822b7ba1a0000000480000000000000000822b7ba1a00100853113d72dbb63766b8cd7a103f461b5b567fd
  00480300000000000000822b7ba1a00100e04b643a20313a30202b3d203204a103f461b5b567fd0048010000
  0000000000822b7ba1a00100
  """

test "an older store's list keeps its lines, and the orders in its log are adjusted"
    with scenarios {
  with_store(() => {
    _ = run("order a: 0:0 = 5")
    whole = codec.from_hex(unadjusted_log.replace("\n", "")) else panic("bad hex")
    listed = "dropped 2 b: show 0:0  # read stray bytes in 0:0-63"

    // A clean stop leaves just the head.
    head = frames.payload_at(whole, 0, 0) else panic("a log has a head")
    write_file("db/pages.log", whole[..frames.header_size + head.size])
    expect run_command("dropped db") == printed(listed)

    write_file("db/pages.log", whole)
    added = "dropped 3 c: 1:0 += 0:0; show 1:0  # read stray bytes in 0:0-63; showed 1"
    expect run("").stdout == "{added}\nrepaired: 0 replayed, 1 adjusted, 1 dropped\n"
    expect run_command("dropped db") == printed("{listed}\n{added}")
    expect run_command("dump db").stdout == "0:0 = 5\n1:0 = 2\n"
  })
}
