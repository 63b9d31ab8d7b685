// A bad line ends the run, and no part of a line that was cut short is run.
import server/scenarios { CommandResult, run_command }
import ./machine { failure, feed, finish, printed, run, start_run, with_store }
import ./shop { shop_drops, shop_script }

test "a bad line ends the run, and the orders before it stand" with scenarios {
  with_store(() => {
    expect run("order a: 0:0 = 1\n\norder b\norder c: 0:0 = 3") == CommandResult {
      ..failure("line 3: expected order NAME: STEP; STEP; ..."),
      stdout: "committed 1 a\n",
    }

    expect run("scribble 9:0 00") == failure("line 1: there's no page 9")
    expect run_command("dump db") == printed("0:0 = 1")
  })
}

fn cut_short(line: Int) -> CommandResult { failure("line {line}: it doesn't end with a newline") }

test "half an order doesn't commit, and the orders before it stand" with scenarios {
  with_store(() => {
    expect run_command("run db", input: "order tip: 3:0 = 7\norder pay: 2:0 -= 5")
      == CommandResult { ..cut_short(2), stdout: "committed 1 tip\n" }
    expect run_command("dump db") == printed("3:0 = 7")
  })
}

test "a dismissal that's cut short leaves the list alone" with scenarios {
  with_store(() => {
    _ = run(shop_script)
    expect run_command("run db", input: "dismiss 3") == cut_short(1)
    expect run_command("dropped db") == printed(shop_drops)
  })
}

test "a missing newline is reported before any other mistake, and stops a crash" with scenarios {
  with_store(() => {
    for line in ["crash", "audit # note", "order", "scribble 9:0 00", "\u{feff}audit", "audit\r"] {
      expect run_command("run db", input: line) == cut_short(1)
    }

    expect run_command("run db", input: "order café".bytes[..10]) == cut_short(1)
  })
}

test "a last line that's blank or only a comment needs no newline" with scenarios {
  with_store(() => {
    last = each("", " \t", "\r", "# done", "  # order b: 0:0 = 2")
    expect run_command("run db", input: "\u{feff}{last}") == CommandResult {}
    expect run_command("run db", input: "\u{feff}order a: 0:0 = 1\r\n{last}")
      == printed("committed 1 a")
  })
}

test "a line that arrives in pieces waits for its newline" with scenarios {
  with_store(() => {
    process = start_run()
    feed(process, "order a: 1:0 = 9\norder pay: 1:0 -= 5", reply: "committed 1 a\n")
    expect finish(process, "; 2:0 += 5\n") == 0
    expect run_command("dump db") == printed("1:0 = 4\n2:0 = 5")
  })
}
