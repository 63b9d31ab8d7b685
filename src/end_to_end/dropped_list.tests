// A dropped order stays on the list until it's reentered or dismissed, which happens once.
import server/scenarios { CommandResult, run_command }
import ./machine { check_survives_faults, printed, reminder, run, with_store }
import ./shop { shop_drops, shop_script }

fn skipped(number: Int) -> Text { "skipped {number}: it isn't on the list of dropped orders" }

test "a dropped order is listed until it's reentered or dismissed, which happens once"
    with scenarios {
  with_store(() => {
    expect run(shop_script).stderr == reminder(2)
    expect run_command("dropped db") == printed(shop_drops)

    ending = each("crash", "")
    expect run("reenter 3\nreenter 3\ndismiss 5\n{ending}")
      == printed("committed 6 bo: 750\n{skipped(3)}\ndismissed 5")
    expect run_command("dropped db") == CommandResult {}
    expect run("reenter 5\ndismiss 3\norder look: show 1:0; show 2:64; show 3:0")
      == printed("{skipped(5)}\n{skipped(3)}\ncommitted 8 look: 5 750 0")
  })
}

test "a reentry that's refused stays listed, and one that's dropped is listed once" with scenarios {
  with_store(() => {
    _ = run("scribble 0:0 01\norder a: need 0:0 >= 1; 1:0 += 1")
    expect run("reenter 1").stdout == "refused a: 0 is less than 1\n"
    expect run_command("dropped db").stdout.starts_with("dropped 1 a:")

    _ = run("scribble 0:0 01\nreenter 1")
    expect run_command("dropped db")
      == printed("dropped 2 a: need 0:0 >= 1; 1:0 += 1  # read stray bytes in 0:0-63")
  })
}

test "a dropped order's line gives all that it showed, even if a recovery dropped it"
    with scenarios {
  with_store(() => {
    steps = "show 0:0; write 1:63 abcd; read 1:62 4; 2:0 -= 0:0; show 2:0"
    result = run("scribble 0:0 07\norder a: {steps}\n{each("", "crash")}")
    expect result.stdout.starts_with("committed 1 a: 7 00abcd00 -7\n")

    listed = printed("dropped 1 a: {steps}  # read stray bytes in 0:0-63; showed 7 00abcd00 -7")
    expect run_command("dropped db") == listed
    _ = run("order b: 0:0 = 9")
    expect run_command("dropped db") == listed
  })
}

test "whatever fails, a dropped order is reentered exactly once" with scenarios {
  with_store(() => {
    _ = run(shop_script)
    check_survives_faults("run db", input: "reenter 3\n")
  })
}
