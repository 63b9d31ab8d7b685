// Which orders a repair adjusts, and which it drops.
import server/scenarios { run_command }
import ./machine { check_survives_faults, printed, run, with_store }

// Order 2 reads a stray 5, and is dropped. So 1:0 and 1:60 are 10 in the end, and not 15.
const overstocked = """
  order open: 1:0 = 10; 1:60 = 10; 2:0 = 9223372036854775797; 2:8 = 3
  scribble 0:0 05
  order van: 1:0 += 0:0; 1:56 += 0:0 * 4294967296; 2:0 -= 0:0

  """

test "an order is adjusted if each of its steps passes on the repaired pages" with scenarios {
  with_store(() => {
    (steps, look, shown) = each(
      ("need 1:0 >= 10; 1:0 -= 10", "1:0", 0),
      ("1:0 += 2:8 * 2; show 2:8", "1:0", 16),
      ("1:56 += 1", "1:56", (10 << 32) + 1),
      ("2:0 += 10", "2:0", Int.max_value()),
      ("3:0 = 1:0 * 0; 3:0 += 4; show 3:0", "3:0", 4),
      ("1:0 += 1; read 1:1 7", "1:0", 11),
      ("1:0 += 1; write 1:0 07; show 1:0", "1:0", 7),
      ("need 0:0 >= 0; 3:60 += 1", "3:60", 1),
      ("if 1:0 >= 10; 1:0 -= 10", "1:0", 0),
      ("1:0 -= 1; if 1:0 >= 15; 1:0 -= 5; show 1:0", "1:0", 9),
      ("1:0 -= 1; if 0 >= 1; need 0 >= 1; 3:0 = 0:0; 9:0 = 1", "1:0", 9),
      ("1:0 -= 1; if 1:0 >= 10", "1:0", 9),
      ("1:0 -= 1; if 9 >= 1:0", "1:0", 9),
    )

    expect run("{overstocked}order sale: {steps}\naudit\norder look: show {look}").stdout
      .ends_with("repaired: 1 replayed, 1 adjusted, 1 dropped\ncommitted 4 look: {shown}\n")
  })
}

const stray_price = "read stray bytes in 0:0-63"
const changed_stock = "read 1:0-63 after 2 wrote there"
const changed_takings = "read 2:0-63 after 2 wrote there"

test "an order is dropped whole for its first step that doesn't pass" with scenarios {
  with_store(() => {
    (failing, cause) = each(
      ("need 1:0 >= 11", changed_stock),
      ("need 0:0 >= 1", stray_price),
      ("need 1:0 >= 11; need 0:0 >= 1", changed_stock),
      ("2:0 += 11", changed_takings),
      ("show 1:0", "{changed_stock}; showed 14"),
      ("read 1:0 1; show 0:0", "{changed_stock}; showed 0e 5"),
      ("3:8 = 0:0 * 1:0", stray_price),
      ("3:8 = 1:0 * 0:0", changed_stock),
      ("1:0 += 0:0", stray_price),
      ("1:0 -= 2:8 * 0:0", stray_price),
      ("3:8 -= 1:0", changed_stock),
      ("1:60 += 1", changed_stock),
      ("if 1:0 >= 10", changed_stock),
      ("if 0:0 >= 1; show 2:8", "{stray_price}; showed 3"),
      ("if 0 >= 0:0; show 2:8; 9:0 = 1", stray_price),
      ("if 0:0 >= 0; 3:8 = 1:0", changed_stock),
      ("show 1:0; if 0 >= 1; show 0:0; need 0 >= 1", "{changed_stock}; showed 14"),
    )

    steps = "3:0 += 1; 1:0 -= 1; {failing}; 3:0 += 1"
    expect run("{overstocked}order sale: {steps}\naudit\norder look: show 3:0").stdout.ends_with(
      "dropped 3 sale: {steps}  # {cause}\nrepaired: 1 replayed, 2 dropped\ncommitted 4 look: 0\n"
    )
  })
}

test "a recovery that only adjusts an order says so, and later orders are judged by the new try"
    with scenarios {
  with_store(() => {
    _ = run(
      "{overstocked}order a: 1:0 -= 1\norder b: need 1:0 >= 10\norder c: need 1:0 >= 9\ncrash"
    )
    expect run("scribble 0:0 05\norder d: need 0:0 >= 0; 1:0 -= 1\ncrash").stdout.ends_with(
      "after 2 wrote there\nrepaired: 1 replayed, 2 adjusted, 2 dropped\ncommitted 6 d\n"
    )

    expect run("order e: show 1:0").stdout
      == "repaired: 0 replayed, 1 adjusted, 0 dropped\ncommitted 7 e: 8\n"
  })
}

test "whatever fails, a recovery adjusts each order once" with scenarios {
  with_store(() => {
    _ = run("{overstocked}order a: 1:0 -= 1\norder b: need 1:0 >= 9; 1:0 -= 2\ncrash")
    check_survives_faults("run db")
    expect run("order look: show 1:0").stdout.ends_with("committed 5 look: 7\n")
  })
}

// A day at a cafe. Page 0 has the prices, page 1 the stock, page 2 the bills, and 3:0 the takings.
test "the sales that only moved a running total are kept" with scenarios {
  with_store(pages: 256, () => {
    wrong_price = """
      order open: 0:0 = 250; 0:8 = 400; 1:0 = 10; 1:64 = 10
      scribble 0:0 01
      order ann: need 1:0 >= 2; 1:0 -= 2; 2:0 = 0:0 * 2; 3:0 += 2:0; show 2:0
      order bo: need 1:64 >= 1; 1:64 -= 1; 2:8 = 0:8; 3:0 += 2:8; show 2:8
      order cy: need 1:0 >= 1; 1:0 -= 1; 2:16 = 0:0; 3:0 += 2:16; show 2:16
      order spill: 1:0 -= 1; need 1:0 >= 0
      order till: 4:0 = 3:0
      order count: 1:0 += 5; show 1:0; read 0:8 2
      audit
      order look: show 1:0; show 1:64; show 3:0
      """
    after_wrong_price = """
      committed 1 open
      committed 2 ann: 2
      committed 3 bo: 400
      committed 4 cy: 1
      committed 5 spill
      committed 6 till
      committed 7 count: 11 9001
      suspect 0:0-63
      dropped 2 ann: need 1:0 >= 2; 1:0 -= 2; 2:0 = 0:0 * 2; 3:0 += 2:0; show 2:0  # read stray bytes in 0:0-63; showed 2
      dropped 4 cy: need 1:0 >= 1; 1:0 -= 1; 2:16 = 0:0; 3:0 += 2:16; show 2:16  # read stray bytes in 0:0-63; showed 1
      dropped 6 till: 4:0 = 3:0  # read 3:0-63 after 4 wrote there
      dropped 7 count: 1:0 += 5; show 1:0; read 0:8 2  # read 1:0-63 after 4 wrote there; showed 11 9001
      repaired: 1 replayed, 2 adjusted, 4 dropped
      committed 8 look: 9 9 400
      """
    expect run(wrong_price) == printed(after_wrong_price, to_reenter: 4)

    wrong_delivery = """
      scribble 0:8 0100
      order van: 1:128 += 5; 5:0 -= 0:8 * 5; 6:60 += 1; 7:0 -= 0:8
      order dee: need 1:128 >= 4; 1:128 -= 4
      order found: 1:128 += 2
      order eve: need 1:128 >= 2; 1:128 -= 2; 3:0 += 30
      order across: 6:60 += 1
      order huge: 7:0 += 9223372036854775807; 7:0 += 1
      checkpoint
      """
    after_wrong_delivery = """
      committed 9 van
      committed 10 dee
      committed 11 found
      committed 12 eve
      committed 13 across
      committed 14 huge
      suspect 0:0-63
      dropped 9 van: 1:128 += 5; 5:0 -= 0:8 * 5; 6:60 += 1; 7:0 -= 0:8  # read stray bytes in 0:0-63
      dropped 10 dee: need 1:128 >= 4; 1:128 -= 4  # read 1:128-191 after 9 wrote there
      dropped 13 across: 6:60 += 1  # read 6:0-63 after 9 wrote there
      dropped 14 huge: 7:0 += 9223372036854775807; 7:0 += 1  # read 7:0-63 after 9 wrote there
      repaired: 0 replayed, 2 adjusted, 4 dropped
      """
    expect run(wrong_delivery) == printed(after_wrong_delivery, to_reenter: 8)

    crash = """
      scribble 1:64 63
      order fay: need 1:64 >= 3; 3:0 += 7
      order tip: 8:0 += 1
      crash
      """
    after_crash = """
      committed 15 fay
      committed 16 tip
      """
    expect run(crash) == printed(after_crash)

    reentry = """
      scribble 0:8 0100
      order gus: 1:0 -= 1; 3:0 += 0:8
      reenter 2
      order hal: 1:0 -= 1
      order ida: need 1:0 >= 6; 1:0 -= 6; show 1:0
      """
    after_reentry = """
      repaired: 1 replayed, 1 adjusted, 0 dropped
      committed 17 gus
      committed 18 ann: 500
      committed 19 hal
      suspect 0:0-63
      dropped 17 gus: 1:0 -= 1; 3:0 += 0:8  # read stray bytes in 0:0-63
      repaired: 0 replayed, 2 adjusted, 1 dropped
      committed 20 ida: 0
      """
    expect run(reentry) == printed(after_reentry, to_reenter: 8)

    list = """
      dropped 4 cy: need 1:0 >= 1; 1:0 -= 1; 2:16 = 0:0; 3:0 += 2:16; show 2:16  # read stray bytes in 0:0-63; showed 1
      dropped 6 till: 4:0 = 3:0  # read 3:0-63 after 4 wrote there
      dropped 7 count: 1:0 += 5; show 1:0; read 0:8 2  # read 1:0-63 after 4 wrote there; showed 11 9001
      dropped 9 van: 1:128 += 5; 5:0 -= 0:8 * 5; 6:60 += 1; 7:0 -= 0:8  # read stray bytes in 0:0-63
      dropped 10 dee: need 1:128 >= 4; 1:128 -= 4  # read 1:128-191 after 9 wrote there
      dropped 13 across: 6:60 += 1  # read 6:0-63 after 9 wrote there
      dropped 14 huge: 7:0 += 9223372036854775807; 7:0 += 1  # read 7:0-63 after 9 wrote there
      dropped 17 gus: 1:0 -= 1; 3:0 += 0:8  # read stray bytes in 0:0-63
      """
    expect run_command("dropped db") == printed(list)

    pages = """
      0:0 = 250
      0:8 = 400
      1:64 = 9
      2:0 = 500
      2:8 = 400
      3:0 = 937
      8:0 = 1
      """
    expect run_command("dump db") == printed(pages, to_reenter: 8)
  })
}
