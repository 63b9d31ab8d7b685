// A refused order changes nothing, and stray bytes never get one refused.
import server/scenarios { run_command }
import ./machine { printed, run, with_store }

test "a refused order changes nothing" with scenarios {
  with_store(() => {
    script = """
      order a: 0:0 = 1; need 0:0 >= 2
      order b: 0:0 = 9223372036854775807; 0:0 += 1
      order c: 0:0 = -9223372036854775808; 0:0 -= 1
      order d: 0:0 = 4294967296 * 4294967296
      order e: 0:0 = 1; 4:0 = 1
      order f: write 0:63 0102; need 0:0 >= 0; read 0:62 4; 1:0 = -1
      """
    expected = """
      refused a: 1 is less than 2
      refused b: a result doesn't fit in 64 bits
      refused c: a result doesn't fit in 64 bits
      refused d: a result doesn't fit in 64 bits
      refused e: there's no page 4
      committed 1 f: 00010200
      """
    expect run(script) == printed(expected)
    expect run_command("dump db") == printed("0:56 = 72057594037927936\n0:64 = 2\n1:0 = -1")
  })
}

test "an order that stray bytes would get refused runs again on the repaired pages" with scenarios {
  with_store(() => {
    direct = """
      order open: 0:0 = 250; 1:0 = 10; 2:0 = 600
      scribble 1:0 00
      order bo: need 1:0 >= 1; 1:0 -= 1; show 1:0
      """
    expect run(direct) == printed(
      "committed 1 open\nsuspect 1:0-63\nrepaired: 1 replayed, 0 dropped\ncommitted 2 bo: 9"
    )

    through_another = """
      scribble 0:0 5802
      order tea: 2:0 -= 0:0; show 2:0
      order cake: need 2:0 >= 100; 2:0 -= 100; show 2:0
      """
    expected = """
      committed 3 tea: 0
      suspect 0:0-63
      dropped 3 tea: 2:0 -= 0:0; show 2:0  # read stray bytes in 0:0-63; showed 0
      repaired: 0 replayed, 1 dropped
      committed 4 cake: 500
      """
    expect run(through_another) == printed(expected, to_reenter: 1)

    expect run("scribble 0:0 0000000000000080\nreenter 3")
      == printed("suspect 0:0-63\nrepaired: 0 replayed, 0 dropped\ncommitted 5 tea: 250")
  })
}

test "a refusal gives the repaired number, and leaves damage that no order read" with scenarios {
  with_store(() => {
    _ = run("order open: 1:0 = 9")
    script = """
      scribble 1:0 02
      order bulk: need 1:0 >= 20; 1:0 -= 20
      scribble 3:0 01
      order bulk2: need 1:0 >= 30; 1:0 -= 30
      order look: show 1:0
      """
    expected = """
      suspect 1:0-63
      repaired: 0 replayed, 0 dropped
      refused bulk: 9 is less than 20
      refused bulk2: 9 is less than 30
      committed 2 look: 9
      suspect 3:0-63
      repaired: 1 replayed, 0 dropped
      """
    expect run(script) == printed(expected)
  })
}
