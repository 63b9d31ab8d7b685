// Dumps stores that have bad pages, through the real main.
import server/scenarios { CommandResult, run_command }
import ./main { failure, flip_bit, run }

fn damaged(page: Int) -> Text {
  failure("the data file is damaged: page {page} fails its audit").stderr
}

test "dump goes on past damaged pages, and names each" with scenarios {
  scenarios.run(main.main, autostart: false, () => {
    _ = run_command("create db")
    _ = run("order a: 0:0 = 10; 1:0 = 11; 2:0 = 12; 3:0 = 13; 4:0 = 14")
    for page in [1, 3] { flip_bit("db/pages.db", page * 4096 + 100) }

    expect run_command("dump db") == CommandResult {
      exit_code: 1,
      stdout: "0:0 = 10\n2:0 = 12\n4:0 = 14\n",
      stderr: damaged(1) + damaged(3),
    }
  })
}
