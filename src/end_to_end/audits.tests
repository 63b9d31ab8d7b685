// Which scribbles are found, and when.
import codec
import server/scenarios { run_command }
import ./machine { contents, printed, run, with_store }
import ./shop { shop_commits, shop_pages, shop_repair, shop_script }

test "a scribble is found by an audit, a checkpoint or the end of the input" with scenarios {
  with_store(() => {
    ending = each("audit", "checkpoint", "")
    expect run("{shop_script}{ending}").stdout == "{shop_commits}\nsuspect 0:0-63\n{shop_repair}\n"
    expect run_command("dump db").stdout == shop_pages
  })
}

test "an order that would write to a damaged region runs on the repaired one" with scenarios {
  with_store(() => {
    expect run("order a: 0:0 = 5\nscribble 0:0 ff\norder b: 0:0 += 1; show 0:0")
      == printed("committed 1 a\nsuspect 0:0-63\nrepaired: 1 replayed, 0 dropped\ncommitted 2 b: 6")
  })
}

test "a scribble on a checksum or a page's trailer is repaired, and drops nothing" with scenarios {
  with_store(() => {
    (offset, suspect) =
      each((3840, "0-63"), (4079, "3776-3839"), (4080, "4080-4095"), (4095, "4080-4095"))
    expect run("order a: 1:0 = 5\nscribble 1:{offset} ff\norder b: 1:64 = 1:0") == printed(
      "committed 1 a\ncommitted 2 b\nsuspect 1:{suspect}\nrepaired: 2 replayed, 0 dropped"
    )
    expect run_command("dump db") == printed("1:0 = 5\n1:64 = 5")
  })
}

test "a stray copy of an older page is found, though it brings checksums that match"
    with scenarios {
  with_store(() => {
    older = codec.hex(contents("db/pages.db")[..4096])
    expect run("order a: 0:0 = 5\nscribble 0:0 {older}")
      == printed("committed 1 a\nsuspect 0:0-63\nrepaired: 1 replayed, 0 dropped")
    expect run_command("dump db") == printed("0:0 = 5")
  })
}

test "a scribble that's undone before an audit leaves no suspect, so nothing is dropped"
    with scenarios {
  with_store(() => {
    expect run("scribble 0:0 07\norder a: 1:0 = 0:0\nscribble 0:0 00") == printed("committed 1 a")
    expect run_command("dump db") == printed("1:0 = 7")
  })
}
