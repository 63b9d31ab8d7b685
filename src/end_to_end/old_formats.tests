// A store whose log has an old format still opens. README.md explains the formats.
import codec
import server/scenarios { main_host, run_command, write_file }
import /src/frames
import /src/log
import /src/store_folder
import ./machine {
  check_survives_faults, contents, interrupt_checkpoint, mismatch, printed, run, with_store,
}

fn from_hex(lines: Str) -> List<u8> {
  codec.from_hex(lines.replace("\n", "")) else panic("bad hex")
}

// A clean stop leaves just the head.
fn head_of(whole: [u8]) -> [u8] {
  head = frames.payload_at(whole, 0, 0) else panic("a log has a head")
  whole[..frames.header_size + head.size]
}

// Order 2 was dropped, and 3 is yet to be replayed.
const format_1_log = """
  2c000000000000005e5ac29dfc421430843604ca815d885fe90340a104bb63a766766b67fd4c623a20313a30
  203d20303a30e002822b7ba1a00000034d00000000000000f33511a893a561ed853113d72dbb63766b8cd7a1
  03f461b5b567fd00480500000000000000822b7ba1a00101e04d633a20313a3634203d20303a3003a103f461
  b5b567fd00480500000000000000822b7ba1a00000
  """

test "a format 1 store still opens, and is checked from then on" with scenarios {
  with_store(() => {
    _ = run("order a: 0:0 = 5")
    older = contents("db/pages.db")
    write_file("db/pages.log", from_hex(format_1_log))

    check_survives_faults("run db")
    expect run_command("dump db").stdout == "0:0 = 5\n1:64 = 5\n"
    expect run_command("dropped db")
      == printed("dropped 2 b: 1:0 = 0:0  # read stray bytes in 0:0-63")

    write_file("db/pages.db", older)
    expect run("order d: show 1:64") == mismatch(1)
  })
}

test "any command upgrades a format 1 store, even one that stopped cleanly" with scenarios {
  with_store(() => {
    blank = contents("db/pages.db")
    _ = run("order a: 0:0 = 5")
    write_file("db/pages.log", head_of(from_hex(format_1_log)))
    expect run_command(each("run db", "dump db", "dropped db")).exit_code == 0

    write_file("db/pages.db", blank)
    expect run("order c: show 0:0") == mismatch(0)
  })
}

// Order 2 showed a stray 0:0 and was dropped. Then 3 added a stray 0:0 to 1:0 and showed that, and
// 4 added 2 to it. Those two are yet to be replayed.
const format_2_log = """
  41000000000000002739dc473ee3f21d853604b30aca815d885fe91f5a9a2cb9ea3c9d5082522b5e99ea0122
  c9cbd00440a104bb63a766766b67fd4b623a2073686f7720303a30e002822b7ba1a0000003b3000000000000
  00a3eefc5988e81ae5853113d72dbb63766b8cd7a103f461b5b567fd00480100000000000000822b7ba1a001
  00e057633a20313a30202b3d20303a303b2073686f7720313a3003a203f461b5b567fd004801000000000000
  00822b7ba1a0000000480000000000000000822b7ba1a00100853113d72dbb63766b8cd7a103f461b5b567fd
  00480300000000000000822b7ba1a00100e04b643a20313a30202b3d203204a103f461b5b567fd0048010000
  0000000000822b7ba1a00100
  """

test "a format 2 store's list keeps its lines, and the orders in its log are adjusted"
    with scenarios {
  with_store(() => {
    _ = run("order a: 0:0 = 5")
    whole = from_hex(format_2_log)
    listed = "dropped 2 b: show 0:0  # read stray bytes in 0:0-63"

    write_file("db/pages.log", head_of(whole))
    expect run_command("dropped db") == printed(listed)

    write_file("db/pages.log", whole)
    added = "dropped 3 c: 1:0 += 0:0; show 1:0  # read stray bytes in 0:0-63; showed 1"
    expect run("").stdout == "{added}\nrepaired: 0 replayed, 1 adjusted, 1 dropped\n"
    expect run_command("dropped db") == printed("{listed}\n{added}")
    expect run_command("dump db").stdout == "0:0 = 5\n1:0 = 2\n"
  })
}

test "a format 3 log's interrupted checkpoint is taken on trust" with scenarios {
  with_store(() => {
    _ = run("order open: 3:0 = 1")
    interrupt_checkpoint("db")
    found = log.parse(contents("db/pages.log"))
    head = log.Head { ..found.head, overwritten: Map() }
    _ = main_host().run_function(() => log.replace(store_folder.open("db"), head, found.pages))

    expect run_command("dump db") == printed("3:0 = 100")
  })
}
