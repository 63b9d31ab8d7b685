// Puts back a log that isn't the store's latest, and runs the real main.
import server/scenarios { CommandResult, main_host, run_command, write_file }
import ./main { contents, mismatch, printed, run, with_store }

// Commits an order that writes page 3, and fails to copy that page to the data file.
fn interrupt_checkpoint(folder: Str, steps: Str = "3:0 = 100") {
  main_host().edit_disk(disk => { disk.max_file_size = 3 * 4096 })
  expect run("order mon: {steps}", folder).exit_code == 1
  main_host().edit_disk(disk => { disk.max_file_size = 1 << 30 })
}

test "a log from an interrupted checkpoint doesn't overwrite a newer page" with scenarios {
  with_store(() => {
    _ = run_command("create twin --pages 4")
    interrupt_checkpoint("db")
    interrupt_checkpoint("twin", "3:0 = 5")
    wrong = contents(each("db/pages.log", "twin/pages.log"))
    expect run("order tue: 3:0 += 7") == printed("committed 2 tue")
    right = contents("db/pages.log")

    write_file("db/pages.log", wrong)
    expect run_command(each("dump db", "dropped db", "run db")) == mismatch(3)
    expect contents("db/pages.log") == wrong

    write_file("db/pages.log", right)
    expect run_command("dump db") == printed("3:0 = 107")
  })
}
