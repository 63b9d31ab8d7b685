// A crash, even in a repair, neither hides a scribble nor loses a reported order.
import server/scenarios { power_loss, run_command }
import ./machine { check_survives_faults, printed, run, with_store }
import ./shop { shop_commits, shop_drops, shop_pages, shop_repair, shop_script }

test "after a crash, the next run traces the scribble" with scenarios {
  with_store(() => {
    expect run("{shop_script}crash\norder never: 0:0 = 1") == printed(shop_commits)
    expect run("").stdout == "{shop_repair}\n"
    expect run_command("dump db").stdout == shop_pages
  })
}

test "whatever fails, a repair after a crash ends the same way" with scenarios {
  with_store(() => {
    _ = run("{shop_script}crash")
    check_survives_faults("run db")
  })
}

// The pages and the dropped orders that each number of the shop's orders comes to.
fn shop_after(order_count: Int) -> (Text, Text) {
  bo_dropped = "{shop_drops.lines()[0]}\n"
  match order_count {
    0 => ("", "")
    1 => ("0:0 = 250\n0:64 = 400\n1:0 = 10\n", "")
    2 => (shop_pages.trim_suffix("2:128 = 400\n"), "")
    3 => (shop_pages.trim_suffix("2:128 = 400\n"), bo_dropped)
    4 => (shop_pages, bo_dropped)
    else => (shop_pages, "{shop_drops}\n")
  }
}

test "whatever fails in a run with a repair, each reported order survives or is listed"
    with scenarios {
  with_store(() => {
    script = each(shop_script[..], shop_script.replace("scribble", "checkpoint\nscribble")[..])
    result = simulate(() => run(script))
    reported = result.stdout.count("committed")
    if result.exit_code == 0 { expect reported == 5 }

    state = (run_command("dump db").stdout, run_command("dropped db").stdout)
    expect any count in reported..6 { state == shop_after(count) }
    power_loss()
    expect (run_command("dump db").stdout, run_command("dropped db").stdout) == state
  })
}
