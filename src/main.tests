// These tests run the real main on a simulated machine.
import codec
import server/scenarios { CommandResult, power_loss, run_command, write_file }
import ./frames
import ./end_to_end/machine {
  check_survives_faults, contents, create, feed, mismatch, printed, reminder, run, start_run,
  with_store,
}
import ./end_to_end/shop { shop_commits, shop_drops, shop_pages, shop_repair, shop_script }

test "after a crash, the next run traces the scribble" with scenarios {
  with_store(() => {
    expect run("{shop_script}crash\norder never: 0:0 = 1") == printed(shop_commits)
    expect run("").stdout == "{shop_repair}\n"
    expect run_command("dump db").stdout == shop_pages
  })
}

test "a dropped order is listed until it's reentered or dismissed, which happens once"
    with scenarios {
  with_store(() => {
    expect run(shop_script).stderr == reminder(2)
    expect run_command("dropped db") == printed(shop_drops)

    ending = each("crash", "")
    expect run("reenter 3\nreenter 3\ndismiss 5\n{ending}")
      == printed("committed 6 bo: 750\n{skipped(3)}\ndismissed 5")
    expect run_command("dropped db") == CommandResult {}
    expect run("reenter 5\ndismiss 3\norder look: show 1:0; show 2:64; show 3:0")
      == printed("{skipped(5)}\n{skipped(3)}\ncommitted 8 look: 5 750 0")
  })
}

fn skipped(number: Int) -> Text { "skipped {number}: it isn't on the list of dropped orders" }

test "a reentry that's refused stays listed, and one that's dropped is listed once" with scenarios {
  with_store(() => {
    _ = run("scribble 0:0 01\norder a: need 0:0 >= 1; 1:0 += 1")
    expect run("reenter 1").stdout == "refused a: 0 is less than 1\n"
    expect run_command("dropped db").stdout.starts_with("dropped 1 a:")

    _ = run("scribble 0:0 01\nreenter 1")
    expect run_command("dropped db")
      == printed("dropped 2 a: need 0:0 >= 1; 1:0 += 1  # read stray bytes in 0:0-63")
  })
}

// Order 2 reads a stray 5, and is dropped. So 1:0 and 1:60 are 10 in the end, and not 15.
const overstocked = """
  order open: 1:0 = 10; 1:60 = 10; 2:0 = 9223372036854775797; 2:8 = 3
  scribble 0:0 05
  order van: 1:0 += 0:0; 1:56 += 0:0 * 4294967296; 2:0 -= 0:0

  """

test "an order is adjusted if each of its steps passes on the repaired pages" with scenarios {
  with_store(() => {
    (steps, look, shown) = each(
      ("need 1:0 >= 10; 1:0 -= 10", "1:0", 0),
      ("1:0 += 2:8 * 2; show 2:8", "1:0", 16),
      ("1:56 += 1", "1:56", (10 << 32) + 1),
      ("2:0 += 10", "2:0", Int.max_value()),
      ("3:0 = 1:0 * 0; 3:0 += 4; show 3:0", "3:0", 4),
      ("1:0 += 1; read 1:1 7", "1:0", 11),
      ("1:0 += 1; write 1:0 07; show 1:0", "1:0", 7),
      ("need 0:0 >= 0; 3:60 += 1", "3:60", 1),
      ("if 1:0 >= 10; 1:0 -= 10", "1:0", 0),
      ("1:0 -= 1; if 1:0 >= 15; 1:0 -= 5; show 1:0", "1:0", 9),
      ("1:0 -= 1; if 0 >= 1; need 0 >= 1; 3:0 = 0:0; 9:0 = 1", "1:0", 9),
      ("1:0 -= 1; if 1:0 >= 10", "1:0", 9),
      ("1:0 -= 1; if 9 >= 1:0", "1:0", 9),
    )

    expect run("{overstocked}order sale: {steps}\naudit\norder look: show {look}").stdout
      .ends_with("repaired: 1 replayed, 1 adjusted, 1 dropped\ncommitted 4 look: {shown}\n")
  })
}

const stray_price = "read stray bytes in 0:0-63"
const changed_stock = "read 1:0-63 after 2 wrote there"
const changed_takings = "read 2:0-63 after 2 wrote there"

test "an order is dropped whole for its first step that doesn't pass" with scenarios {
  with_store(() => {
    (failing, cause) = each(
      ("need 1:0 >= 11", changed_stock),
      ("need 0:0 >= 1", stray_price),
      ("need 1:0 >= 11; need 0:0 >= 1", changed_stock),
      ("2:0 += 11", changed_takings),
      ("show 1:0", "{changed_stock}; showed 14"),
      ("read 1:0 1; show 0:0", "{changed_stock}; showed 0e 5"),
      ("3:8 = 0:0 * 1:0", stray_price),
      ("3:8 = 1:0 * 0:0", changed_stock),
      ("1:0 += 0:0", stray_price),
      ("1:0 -= 2:8 * 0:0", stray_price),
      ("3:8 -= 1:0", changed_stock),
      ("1:60 += 1", changed_stock),
      ("if 1:0 >= 10", changed_stock),
      ("if 0:0 >= 1; show 2:8", "{stray_price}; showed 3"),
      ("if 0 >= 0:0; show 2:8; 9:0 = 1", stray_price),
      ("if 0:0 >= 0; 3:8 = 1:0", changed_stock),
      ("show 1:0; if 0 >= 1; show 0:0; need 0 >= 1", "{changed_stock}; showed 14"),
    )

    steps = "3:0 += 1; 1:0 -= 1; {failing}; 3:0 += 1"
    expect run("{overstocked}order sale: {steps}\naudit\norder look: show 3:0").stdout.ends_with(
      "dropped 3 sale: {steps}  # {cause}\nrepaired: 1 replayed, 2 dropped\ncommitted 4 look: 0\n"
    )
  })
}

test "a recovery that only adjusts an order says so, and later orders are judged by the new try"
    with scenarios {
  with_store(() => {
    _ = run(
      "{overstocked}order a: 1:0 -= 1\norder b: need 1:0 >= 10\norder c: need 1:0 >= 9\ncrash"
    )
    expect run("scribble 0:0 05\norder d: need 0:0 >= 0; 1:0 -= 1\ncrash").stdout.ends_with(
      "after 2 wrote there\nrepaired: 1 replayed, 2 adjusted, 2 dropped\ncommitted 6 d\n"
    )

    expect run("order e: show 1:0").stdout
      == "repaired: 0 replayed, 1 adjusted, 0 dropped\ncommitted 7 e: 8\n"
  })
}

test "a dropped order's line gives all that it showed, even if a recovery dropped it"
    with scenarios {
  with_store(() => {
    steps = "show 0:0; write 1:63 abcd; read 1:62 4; 2:0 -= 0:0; show 2:0"
    result = run("scribble 0:0 07\norder a: {steps}\n{each("", "crash")}")
    expect result.stdout.starts_with("committed 1 a: 7 00abcd00 -7\n")

    listed = printed("dropped 1 a: {steps}  # read stray bytes in 0:0-63; showed 7 00abcd00 -7")
    expect run_command("dropped db") == listed
    _ = run("order b: 0:0 = 9")
    expect run_command("dropped db") == listed
  })
}

test "whatever fails, a repair after a crash ends the same way" with scenarios {
  with_store(() => {
    _ = run("{shop_script}crash")
    check_survives_faults("run db")
  })
}

test "whatever fails, a recovery adjusts each order once" with scenarios {
  with_store(() => {
    _ = run("{overstocked}order a: 1:0 -= 1\norder b: need 1:0 >= 9; 1:0 -= 2\ncrash")
    check_survives_faults("run db")
    expect run("order look: show 1:0").stdout.ends_with("committed 5 look: 7\n")
  })
}

test "whatever fails, a dropped order is reentered exactly once" with scenarios {
  with_store(() => {
    _ = run(shop_script)
    check_survives_faults("run db", input: "reenter 3\n")
  })
}

// The pages and the dropped orders that each number of the shop's orders comes to.
fn shop_after(order_count: Int) -> (Text, Text) {
  bo_dropped = "{shop_drops.lines()[0]}\n"
  match order_count {
    0 => ("", "")
    1 => ("0:0 = 250\n0:64 = 400\n1:0 = 10\n", "")
    2 => (shop_pages.trim_suffix("2:128 = 400\n"), "")
    3 => (shop_pages.trim_suffix("2:128 = 400\n"), bo_dropped)
    4 => (shop_pages, bo_dropped)
    else => (shop_pages, "{shop_drops}\n")
  }
}

test "whatever fails in a run with a repair, each reported order survives or is listed"
    with scenarios {
  with_store(() => {
    script = each(shop_script[..], shop_script.replace("scribble", "checkpoint\nscribble")[..])
    result = simulate(() => run(script))
    reported = result.stdout.count("committed")
    if result.exit_code == 0 { expect reported == 5 }

    state = (run_command("dump db").stdout, run_command("dropped db").stdout)
    expect any count in reported..6 { state == shop_after(count) }
    power_loss()
    expect (run_command("dump db").stdout, run_command("dropped db").stdout) == state
  })
}

fn loss_warning(number: Int) -> Text {
  "stray: discarded the unreadable end of the log; "
    + "any order reported as number {number} or later is lost\n"
}

test "a recovery that discards reported orders says so, once" with scenarios {
  with_store(() => {
    expect run("order a: 1:0 = 10\norder b: 2:0 = 5\ncrash")
      == printed("committed 1 a\ncommitted 2 b")
    whole = contents("db/pages.log")
    write_file("db/pages.log", whole[..whole.size - 1])

    expect run_command(each("dump db", "dropped db", "run db"))
      == CommandResult { stderr: loss_warning(1) }
    expect run("order c: show 1:0") == printed("committed 1 c: 0")
  })
}

// Starts a run that commits orders 2 to 4, each in its own batch, and waits for more. Returns it
// and where each batch begins. Each order adds 1 to 0:0.
fn run_with_batches() -> (scenarios.HostProcess, List<Size>) {
  _ = run("order a: 0:0 += 1")
  process = start_run()
  var starts = List<Size>()
  for number in 2..=4 {
    starts.push(contents("db/pages.log").size)
    feed(process, "order a: 0:0 += 1\n", reply: "committed {number} a\n")
  }

  (process, starts)
}

type BatchIndex = Int where 0 <= it <= 2
type Ruin = cut(at: u8) | flipped(at: u8) | filled(byte: u8, size: u8)

fn Ruin.applied_to(self, batch: [u8]) -> List<u8> {
  var ruined = copy batch
  match self {
    :cut(at) => ruined.truncate(1 + at % (batch.size - 1))
    :flipped(at) => ruined[at % batch.size] ^= 1
    :filled(byte, size) => ruined = List.filled(1 + Int(size), byte)
  }

  ruined
}

test "whatever fails in a recovery, the log's unreadable end stays until there's been a warning" (
  last: BatchIndex,
  ruin: Ruin,
  command: Recovering,
) with scenarios {
  with_store(() => {
    (process, starts) = run_with_batches()
    process.type_text("crash\n")
    expect process.wait_for_exit(1s) == 0

    whole = contents("db/pages.log")
    batch = whole[starts[last]..starts.get(last + 1) else whole.size]
    damaged = concat([whole[..starts[last]], ruin.applied_to(batch)])
    write_file("db/pages.log", damaged)

    warning = loss_warning(last + 2)
    result = simulate(() => run_command("{command.name} db"))
    if result.exit_code == 0 { expect result.stderr == warning }

    is_discarded = contents("db/pages.log") != damaged
    if is_discarded { expect result.stderr.starts_with(warning) }
    if result.exit_code == 0 { expect is_discarded }

    pages = printed("0:0 = {last + 1}")
    expect run_command("dump db")
      == CommandResult { ..pages, stderr: if is_discarded { "" } else { warning } }
    expect run_command("dump db") == pages
  })
}

type Recovering = run | dump | dropped

test "a repair warns too, if it finds bytes after the log's last batch" with scenarios {
  with_store(() => {
    (process, _) = run_with_batches()
    write_file("db/pages.log", concat([contents("db/pages.log"), "x"]))
    process.type_text("scribble 1:0 ff\naudit\ncrash\n")
    expect process.wait_for_exit(1s) == 0
    expect process.stderr() == loss_warning(5)
  })
}

test "a log that ends with a whole batch gets no warning, even if it was cut there" with scenarios {
  with_store(() => {
    (process, starts) = run_with_batches()
    process.type_text("crash\n")
    expect process.wait_for_exit(1s) == 0

    kept = each(0..=3)
    if starts.get(kept) is some(end) { write_file("db/pages.log", contents("db/pages.log")[..end]) }
    expect run_command("dump db") == printed("0:0 = {1 + kept}")
  })
}

test "an order whose bytes look like a frame of the log can be torn like any other" with scenarios {
  with_store(() => {
    // A rehearsal on another store shows where the bytes will lie, and what a frame there needs.
    create("twin")
    _ = run("order a: 0:0 = 5", "twin")
    _ = run("order b: write 2:0 {"ab".repeat(17)}; 3:0 = 1\ncrash", "twin")
    rehearsed = contents("twin/pages.log")
    offset = rehearsed.find_bytes([u8(0xab); 17]) else panic("the write is logged")
    forged = frames.wrap("x", log.parse(rehearsed).head.generation, offset)

    _ = run("order a: 0:0 = 5")
    _ = run("order b: write 2:0 {codec.hex(forged)}; 3:0 = 1\ncrash")
    write_file("db/pages.log", contents("db/pages.log")[..offset + forged.size])
    expect run_command("dump db") == CommandResult { ..printed("0:0 = 5"), stderr: loss_warning(2) }
  })
}

// After a power cut, some file systems show what a deleted file had in a block that wasn't written.
test "the orders of a deleted store aren't replayed from a block that it left" with scenarios {
  with_store(() => {
    create("deleted")
    _ = run("order theirs: 0:0 = 5\ncrash", "deleted")
    bare = contents("db/pages.log")
    write_file("db/pages.log", concat([bare, contents("deleted/pages.log")[bare.size..]]))
    expect run_command("dump db") == CommandResult { stderr: loss_warning(1) }
  })
}

// A log from before there were manifests. Order 2 was dropped, and 3 is yet to be replayed.
const first_release_log = """
  2c000000000000005e5ac29dfc421430843604ca815d885fe90340a104bb63a766766b67fd4c623a20313a30
  203d20303a30e002822b7ba1a00000034d00000000000000f33511a893a561ed853113d72dbb63766b8cd7a1
  03f461b5b567fd00480500000000000000822b7ba1a00101e04d633a20313a3634203d20303a3003a103f461
  b5b567fd00480500000000000000822b7ba1a00000
  """

test "a store from the first release still opens, and is checked from then on" with scenarios {
  with_store(() => {
    _ = run("order a: 0:0 = 5")
    older = contents("db/pages.db")
    write_file(
      "db/pages.log",
      codec.from_hex(first_release_log.replace("\n", "")) else panic("bad hex"),
    )

    check_survives_faults("run db")
    expect run_command("dump db").stdout == "0:0 = 5\n1:64 = 5\n"
    expect run_command("dropped db")
      == printed("dropped 2 b: 1:0 = 0:0  # read stray bytes in 0:0-63")

    write_file("db/pages.db", older)
    expect run("order d: show 1:64") == mismatch(1)
  })
}

// A log from before orders were adjusted. Order 2 showed a stray 0:0 and was dropped. Then 3 added
// a stray 0:0 to 1:0 and showed that, and 4 added 2 to it. Those two are yet to be replayed.
const unadjusted_log = """
  41000000000000002739dc473ee3f21d853604b30aca815d885fe91f5a9a2cb9ea3c9d5082522b5e99ea0122
  c9cbd00440a104bb63a766766b67fd4b623a2073686f7720303a30e002822b7ba1a0000003b3000000000000
  00a3eefc5988e81ae5853113d72dbb63766b8cd7a103f461b5b567fd00480100000000000000822b7ba1a001
  00e057633a20313a30202b3d20303a303b2073686f7720313a3003a203f461b5b567fd004801000000000000
  00822b7ba1a0000000480000000000000000822b7ba1a00100853113d72dbb63766b8cd7a103f461b5b567fd
  00480300000000000000822b7ba1a00100e04b643a20313a30202b3d203204a103f461b5b567fd0048010000
  0000000000822b7ba1a00100
  """

test "an older store's list keeps its lines, and the orders in its log are adjusted"
    with scenarios {
  with_store(() => {
    _ = run("order a: 0:0 = 5")
    whole = codec.from_hex(unadjusted_log.replace("\n", "")) else panic("bad hex")
    listed = "dropped 2 b: show 0:0  # read stray bytes in 0:0-63"

    // A clean stop leaves just the head.
    head = frames.payload_at(whole, 0, 0) else panic("a log has a head")
    write_file("db/pages.log", whole[..frames.header_size + head.size])
    expect run_command("dropped db") == printed(listed)

    write_file("db/pages.log", whole)
    added = "dropped 3 c: 1:0 += 0:0; show 1:0  # read stray bytes in 0:0-63; showed 1"
    expect run("").stdout == "{added}\nrepaired: 0 replayed, 1 adjusted, 1 dropped\n"
    expect run_command("dropped db") == printed("{listed}\n{added}")
    expect run_command("dump db").stdout == "0:0 = 5\n1:0 = 2\n"
  })
}
