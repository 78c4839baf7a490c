// Commands that hold each other up, on a simulated machine.
import server/scenarios { CommandResult, run_command, start_command }
import ./main

with scenarios

const busy = CommandResult { exit_code: 5, stderr: "slots: the table is busy\n" }

fn with_a_row(scene: fn()) {
  scenarios.run(main.main, autostart: false, () => {
    expect run_command("db create t --page-size 2048 --slot-size 512").exit_code == 0
    expect run_command("db put t k old").exit_code == 0
    scene()
  })
}

test "a put that a load is waiting for gives up after a minute, and the load goes on" {
  with_a_row(() => {
    load = start_command("db load t")
    scenarios.wait(1s)
    put = start_command("db put t x y")
    expect put.wait_for_exit(59s) is none
    expect put.wait_for_exit(2s) == busy.exit_code and put.stderr() == busy.stderr

    load.type_text("a\tb\n")
    load.close_input()
    expect load.wait_for_exit(1s) == 0
    expect run_command("db scan t").stdout == "a\tb\nk\told\n"
  })
}
