// What an `if` step does, as its order runs and in a repair. The orders are a tea stall's: 0:0 is
// the price of tea, 1:0 its stock and 1:64 the biscuits. Page 2 has the bills, and 3:0 the takings.
import server/scenarios { CommandResult, run_command }
import ./machine { failure, printed, run, with_store }

const unknown_step = "a step is PLACE = VALUE (or += or -=), need, if, show, read or write"

test "a false if ends its order, and the steps before it stand" with scenarios {
  with_store(pages: 256, () => {
    biscuits = """
      order open: 0:0 = 250; 1:0 = 3; 1:64 = 2
      order ann: need 1:0 >= 1; 1:0 -= 1; 3:0 += 0:0; show 1:0; if 1:64 >= 1; 1:64 -= 1; show 1:64
      order bo: need 1:0 >= 1; 1:0 -= 1; 3:0 += 0:0; show 1:0; if 1:64 >= 1; 1:64 -= 1; show 1:64
      order cy: need 1:0 >= 1; 1:0 -= 1; 3:0 += 0:0; show 1:0; if 1:64 >= 1; 1:64 -= 1; show 1:64
      order dee: need 1:0 >= 1; 1:0 -= 1; 3:0 += 0:0; show 1:0; if 1:64 >= 1; 1:64 -= 1; show 1:64
      """
    after_biscuits = """
      committed 1 open
      committed 2 ann: 2 1
      committed 3 bo: 1 0
      committed 4 cy: 0
      refused dee: 0 is less than 1
      """
    expect run(biscuits) == printed(after_biscuits)

    discounts = """
      order three: 2:0 = 0:0 * 3; show 2:0; if 2:0 >= 1000; 2:0 -= 100; show 2:0; if 2:0 >= 2000; 2:0 -= 300; read 2:0 2
      order four: 2:8 = 0:0 * 4; show 2:8; if 2:8 >= 1000; 2:8 -= 100; show 2:8; if 2:8 >= 2000; 2:8 -= 300; read 2:8 2
      order eight: 2:16 = 0:0 * 8; show 2:16; if 2:16 >= 1000; 2:16 -= 100; show 2:16; if 2:16 >= 2000; 2:16 -= 300; read 2:16 2
      order ten: 2:24 = 0:0 * 10; show 2:24; if 2:24 >= 1000; 2:24 -= 100; show 2:24; if 2:24 >= 2000; 2:24 -= 300; read 2:24 2
      """
    after_discounts = """
      committed 5 three: 750
      committed 6 four: 1000 900
      committed 7 eight: 2000 1900
      committed 8 ten: 2500 2400 3408
      """
    expect run(discounts) == printed(after_discounts)

    positions = """
      order if: if -1 >= 0; 4:0 = 1; show 4:0
      order last: 4:8 = -5; if 4:8 >= 0
      order skip: 4:16 = 7; if 4:8 >= 4:16; need 0 >= 1; 4:16 += 9223372036854775807; 999:0 = 1; if 999:0 >= 0
      order away: 4:24 = 1; if 999:0 >= 0
      order short: 4:24 = 2; if 4:16 >= 4:8; need 1:0 >= 1
      order early: need 1:0 >= 1; if 0 >= 1
      """
    after_positions = """
      committed 9 if
      committed 10 last
      committed 11 skip
      refused away: there's no page 999
      refused short: 0 is less than 1
      refused early: 0 is less than 1
      """
    expect run(positions) == printed(after_positions)

    crash = """
      order van: 1:0 += 2; 1:64 += 1
      order eve: need 1:0 >= 1; 1:0 -= 1; 3:0 += 0:0; show 1:0; if 1:64 >= 1; 1:64 -= 1; show 1:64
      order fay: need 1:0 >= 1; 1:0 -= 1; 3:0 += 0:0; show 1:0; if 1:64 >= 1; 1:64 -= 1; show 1:64
      crash
      """
    after_crash = """
      committed 12 van
      committed 13 eve: 1 0
      committed 14 fay: 0
      """
    expect run(crash) == printed(after_crash)

    typo = "order tip: 3:0 += 5; show 3:0\norder typo: 3:0 += 1; if 0 >= 1; 3:0 =+ 1"
    expect run(typo)
      == CommandResult { ..failure("line 2: {unknown_step}"), stdout: "committed 15 tip: 1255\n" }

    expect run("order sign: 3:0 += 1; if 3:0 > 0") == failure("line 1: {unknown_step}")

    pages = """
      0:0 = 250
      2:0 = 750
      2:8 = 900
      2:16 = 1900
      2:24 = 2100
      3:0 = 1255
      4:8 = -5
      4:16 = 7
      """
    expect run_command("dump db") == printed(pages)
  })
}

test "a repair drops an order that would have ended elsewhere, and none that came after it"
    with scenarios {
  with_store(pages: 256, () => {
    // Ann is told that there are no biscuits. Giving her one now would change what bo counted.
    sale = "1:0 -= 1; show 1:0; if 0:64 >= 1; 1:64 -= 1; show 1:64"
    script = """
      order open: 0:64 = 1; 1:0 = 3; 1:64 = 2
      scribble 0:64 00
      order ann: {sale}
      order bo: show 1:64
      """
    committed = "committed 1 open\ncommitted 2 ann: 2\ncommitted 3 bo: 2"
    dropped = "dropped 2 ann: {sale}  # read stray bytes in 0:64-127; showed 2"
    repaired = "{dropped}\nrepaired: 2 replayed, 1 dropped"
    if each(false, true) {
      expect run("{script}\ncrash") == printed(committed)
      expect run("").stdout == "{repaired}\n"
    } else {
      expect run(script).stdout == "{committed}\nsuspect 0:64-127\n{repaired}\n"
    }

    expect run_command("dropped db") == printed(dropped)
    expect run("reenter 2") == printed("committed 4 ann: 2 1")
  })
}

test "no order is refused because stray bytes turned an if, in it or in an earlier order"
    with scenarios {
  with_store(pages: 256, () => {
    script = """
      order open: 1:64 = 2
      scribble 0:64 01
      order ann: 3:0 += 1; if 0:64 >= 1; 999:0 = 1
      scribble 1:64 00
      order van: if 1:64 >= 1; 1:0 += 5
      order bo: need 1:0 >= 1
      """
    expected = """
      committed 1 open
      suspect 0:64-127
      repaired: 1 replayed, 0 dropped
      committed 2 ann
      committed 3 van
      suspect 1:64-127
      dropped 3 van: if 1:64 >= 1; 1:0 += 5  # read stray bytes in 1:64-127
      repaired: 1 replayed, 1 dropped
      refused bo: 0 is less than 1
      """
    expect run(script).stdout == "{expected}\n"
  })
}

test "a skipped step doesn't touch a damaged region" with scenarios {
  with_store(pages: 256, () => {
    expect run("scribble 1:64 07\norder ann: 3:0 += 1; if 1:0 >= 1; 1:64 -= 1; show 1:64")
      == printed("committed 1 ann\nsuspect 1:64-127\nrepaired: 1 replayed, 0 dropped")
    expect run_command("dump db") == printed("3:0 = 1")
  })
}

test "giving back the last biscuit drops a later sale that found none" with scenarios {
  with_store(pages: 2, () => {
    script = """
      order open: 0:0 = 250; 1:0 = 10; 1:64 = 1
      scribble 0:0 01
      order ann: 1:0 -= 1; 0:64 += 0:0; if 1:64 >= 1; 1:64 -= 1
      order bo: 1:0 -= 1; if 1:64 >= 1; 1:64 -= 1
      order van: 1:0 += 5
      crash
      """
    listed = """
      dropped 2 ann: 1:0 -= 1; 0:64 += 0:0; if 1:64 >= 1; 1:64 -= 1  # read stray bytes in 0:0-63
      dropped 3 bo: 1:0 -= 1; if 1:64 >= 1; 1:64 -= 1  # read 1:64-127 after 2 wrote there
      """
    expect run(script)
      == printed("committed 1 open\ncommitted 2 ann\ncommitted 3 bo\ncommitted 4 van")
    expect run_command("run db").stdout == "{listed}\nrepaired: 1 replayed, 1 adjusted, 2 dropped\n"
    expect run_command("dropped db") == printed(listed)
    expect run("reenter 2\nreenter 3") == printed("committed 5 ann\ncommitted 6 bo")
    expect run_command("dump db") == printed("0:0 = 250\n0:64 = 250\n1:0 = 13")
  })
}
