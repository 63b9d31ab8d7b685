// Which orders a repair adjusts, and which it drops.
import server/scenarios { run_command }
import ./machine { printed, run, with_store }

// A day at a cafe. Page 0 has the prices, page 1 the stock, page 2 the bills, and 3:0 the takings.
test "the sales that only moved a running total are kept" with scenarios {
  with_store(pages: 256, () => {
    wrong_price = """
      order open: 0:0 = 250; 0:8 = 400; 1:0 = 10; 1:64 = 10
      scribble 0:0 01
      order ann: need 1:0 >= 2; 1:0 -= 2; 2:0 = 0:0 * 2; 3:0 += 2:0; show 2:0
      order bo: need 1:64 >= 1; 1:64 -= 1; 2:8 = 0:8; 3:0 += 2:8; show 2:8
      order cy: need 1:0 >= 1; 1:0 -= 1; 2:16 = 0:0; 3:0 += 2:16; show 2:16
      order spill: 1:0 -= 1; need 1:0 >= 0
      order till: 4:0 = 3:0
      order count: 1:0 += 5; show 1:0; read 0:8 2
      audit
      order look: show 1:0; show 1:64; show 3:0
      """
    after_wrong_price = """
      committed 1 open
      committed 2 ann: 2
      committed 3 bo: 400
      committed 4 cy: 1
      committed 5 spill
      committed 6 till
      committed 7 count: 11 9001
      suspect 0:0-63
      dropped 2 ann: need 1:0 >= 2; 1:0 -= 2; 2:0 = 0:0 * 2; 3:0 += 2:0; show 2:0  # read stray bytes in 0:0-63; showed 2
      dropped 4 cy: need 1:0 >= 1; 1:0 -= 1; 2:16 = 0:0; 3:0 += 2:16; show 2:16  # read stray bytes in 0:0-63; showed 1
      dropped 6 till: 4:0 = 3:0  # read 3:0-63 after 4 wrote there
      dropped 7 count: 1:0 += 5; show 1:0; read 0:8 2  # read 1:0-63 after 4 wrote there; showed 11 9001
      repaired: 1 replayed, 2 adjusted, 4 dropped
      committed 8 look: 9 9 400
      """
    expect run(wrong_price) == printed(after_wrong_price, to_reenter: 4)

    wrong_delivery = """
      scribble 0:8 0100
      order van: 1:128 += 5; 5:0 -= 0:8 * 5; 6:60 += 1; 7:0 -= 0:8
      order dee: need 1:128 >= 4; 1:128 -= 4
      order found: 1:128 += 2
      order eve: need 1:128 >= 2; 1:128 -= 2; 3:0 += 30
      order across: 6:60 += 1
      order huge: 7:0 += 9223372036854775807; 7:0 += 1
      checkpoint
      """
    after_wrong_delivery = """
      committed 9 van
      committed 10 dee
      committed 11 found
      committed 12 eve
      committed 13 across
      committed 14 huge
      suspect 0:0-63
      dropped 9 van: 1:128 += 5; 5:0 -= 0:8 * 5; 6:60 += 1; 7:0 -= 0:8  # read stray bytes in 0:0-63
      dropped 10 dee: need 1:128 >= 4; 1:128 -= 4  # read 1:128-191 after 9 wrote there
      dropped 13 across: 6:60 += 1  # read 6:0-63 after 9 wrote there
      dropped 14 huge: 7:0 += 9223372036854775807; 7:0 += 1  # read 7:0-63 after 9 wrote there
      repaired: 0 replayed, 2 adjusted, 4 dropped
      """
    expect run(wrong_delivery) == printed(after_wrong_delivery, to_reenter: 8)

    crash = """
      scribble 1:64 63
      order fay: need 1:64 >= 3; 3:0 += 7
      order tip: 8:0 += 1
      crash
      """
    after_crash = """
      committed 15 fay
      committed 16 tip
      """
    expect run(crash) == printed(after_crash)

    reentry = """
      scribble 0:8 0100
      order gus: 1:0 -= 1; 3:0 += 0:8
      reenter 2
      order hal: 1:0 -= 1
      order ida: need 1:0 >= 6; 1:0 -= 6; show 1:0
      """
    after_reentry = """
      repaired: 1 replayed, 1 adjusted, 0 dropped
      committed 17 gus
      committed 18 ann: 500
      committed 19 hal
      suspect 0:0-63
      dropped 17 gus: 1:0 -= 1; 3:0 += 0:8  # read stray bytes in 0:0-63
      repaired: 0 replayed, 2 adjusted, 1 dropped
      committed 20 ida: 0
      """
    expect run(reentry) == printed(after_reentry, to_reenter: 8)

    list = """
      dropped 4 cy: need 1:0 >= 1; 1:0 -= 1; 2:16 = 0:0; 3:0 += 2:16; show 2:16  # read stray bytes in 0:0-63; showed 1
      dropped 6 till: 4:0 = 3:0  # read 3:0-63 after 4 wrote there
      dropped 7 count: 1:0 += 5; show 1:0; read 0:8 2  # read 1:0-63 after 4 wrote there; showed 11 9001
      dropped 9 van: 1:128 += 5; 5:0 -= 0:8 * 5; 6:60 += 1; 7:0 -= 0:8  # read stray bytes in 0:0-63
      dropped 10 dee: need 1:128 >= 4; 1:128 -= 4  # read 1:128-191 after 9 wrote there
      dropped 13 across: 6:60 += 1  # read 6:0-63 after 9 wrote there
      dropped 14 huge: 7:0 += 9223372036854775807; 7:0 += 1  # read 7:0-63 after 9 wrote there
      dropped 17 gus: 1:0 -= 1; 3:0 += 0:8  # read stray bytes in 0:0-63
      """
    expect run_command("dropped db") == printed(list)

    pages = """
      0:0 = 250
      0:8 = 400
      1:64 = 9
      2:0 = 500
      2:8 = 400
      3:0 = 937
      8:0 = 1
      """
    expect run_command("dump db") == printed(pages, to_reenter: 8)
  })
}
