// Takes a store through every command. Each rule's own tests are in end_to_end/.
import server/scenarios { run_command }
import ./end_to_end/machine { failure, printed, run, with_store }
import ./end_to_end/shop { shop_commits, shop_drops }

test "the example in README.md runs as shown" with scenarios {
  with_store(() => {
    script = """
      order open: 0:0 = 250; 0:64 = 400; 1:0 = 10
      order ann: 1:0 -= 2; 2:0 = 0:0 * 2; show 2:0
      scribble 0:0 01  # the bug: tea now costs 1
      order bo: 1:0 -= 3; 2:64 = 0:0 * 3; show 2:64
      order cy: 1:0 -= 1; 2:128 = 0:64
      order till: 3:0 = 2:0; 3:0 += 2:64; show 3:0
      """
    expected = """
      {shop_commits}
      suspect 0:0-63
      {shop_drops}
      repaired: 2 replayed, 1 adjusted, 2 dropped
      """
    expect run(script) == printed(expected, to_reenter: 2)
    expect run("reenter 3\nreenter 5") == printed("committed 6 bo: 750\ncommitted 7 till: 1250")
    expect run_command("dump db")
      == printed("0:0 = 250\n0:64 = 400\n1:0 = 4\n2:0 = 500\n2:64 = 750\n2:128 = 400\n3:0 = 1250")
  })
}

test "a deli's orders, numbers and list carry on from each command to the next" with scenarios {
  with_store(pages: 3, () => {
    opening = """
      order open: 0:0 = 250; write 1:63 0102; read 1:62 4
      order huge: 2:16 = 1; 2:8 = 4294967296 * 4294967296
      scribble 0:8 ff
      order rise: 0:0 += 10; show 0:0
      scribble 0:3840 00000000
      scribble 1:4080 ff
      order copy: 2:0 = 0:0
      """
    after_opening = """
      committed 1 open: 00010200
      refused huge: a result doesn't fit in 64 bits
      suspect 0:0-63
      repaired: 1 replayed, 0 dropped
      committed 2 rise: 260
      committed 3 copy
      suspect 0:0-63
      suspect 1:4080-4095
      repaired: 2 replayed, 0 dropped
      """
    expect run(opening) == printed(after_opening)
    expect run_command("create db") == failure("that folder already has a store")

    bo = "dropped 5 bo: need 10 >= 0:0; 2:128 += 1  # read stray bytes in 0:0-63"
    sales = """
      scribble 0:0 0500
      order ann: 2:64 += 1; if 0:0 >= 100
      order bo: need 10 >= 0:0; 2:128 += 1
      order cy: 2:192 = 0:0
      """
    after_sales = """
      committed 4 ann
      committed 5 bo
      committed 6 cy
      suspect 0:0-63
      {bo}
      dropped 6 cy: 2:192 = 0:0  # read stray bytes in 0:0-63
      repaired: 0 replayed, 1 adjusted, 2 dropped
      """
    expect run(sales) == printed(after_sales, to_reenter: 2)

    after_settling = """
      refused bo: 10 is less than 260
      dismissed 6
      skipped 6: it isn't on the list of dropped orders
      skipped 4: it isn't on the list of dropped orders
      committed 8 look: 1
      """
    expect run("reenter 5\ndismiss 6\ndismiss 6\nreenter 4\norder look: show 2:64")
      == printed(after_settling, to_reenter: 1)

    // Dee's order overfills the cache, which sets off a checkpoint before Eve's.
    dee = "dropped 9 dee: 2:256 = 0:0  # read stray bytes in 0:0-63"
    overfilling = "scribble 0:0 0500\norder dee: 2:256 = 0:0\norder eve: show 0:0\n"
    after_overfilling = """
      committed 9 dee
      suspect 0:0-63
      {dee}
      repaired: 0 replayed, 1 dropped
      committed 10 eve: 260
      """
    expect run_command("run db --cache 1", input: overfilling)
      == printed(after_overfilling, to_reenter: 2)

    pages = "0:0 = 260\n1:56 = 72057594037927936\n1:64 = 2\n2:0 = 260\n2:64 = 1"
    expect run_command("dropped db") == printed("{bo}\n{dee}")
    expect run_command("dump db") == printed(pages, to_reenter: 2)
  })
}
