// Commands that hold each other up, on a simulated machine.
import io
import server/scenarios { CommandResult, main_host, read_file_bytes, run_command, start_command }
import ./main

with scenarios

const busy = CommandResult { exit_code: 5, stderr: "slots: the table is busy\n" }

fn with_a_row(scene: fn()) {
  scenarios.run(main.main, autostart: false, () => {
    expect run_command("db create t --page-size 2048 --slot-size 512").exit_code == 0
    expect run_command("db put t k old").exit_code == 0
    scene()
  })
}

test "a put that a load is waiting for gives up after a minute, and the load goes on" {
  with_a_row(() => {
    load = start_command("db load t")
    scenarios.wait(1s)
    put = start_command("db put t x y")
    expect put.wait_for_exit(59s) is none
    expect put.wait_for_exit(2s) == busy.exit_code and put.stderr() == busy.stderr

    load.type_text("a\tb\n")
    load.close_input()
    expect load.wait_for_exit(1s) == 0
    expect run_command("db scan t").stdout == "a\tb\nk\told\n"
  })
}

// Takes the lock that another command would, and keeps it until the result is dropped.
fn hold(path: Path, shared: Bool = false) -> io.Lock {
  main_host().run_function(() => io.lock(path, 0s, shared) catch e { panic("{e}") })
}

fn leave_a_journal() {
  main_host().edit_disk(disk => disk.free_bytes = 5 * 512 + 100)
  expect run_command("db put t long {"0123456789".repeat(300)}").exit_code == 0
  main_host().edit_disk(disk => disk.free_bytes = 100_000)
}

table Command | arguments: Str | reads: Bool | changes: Bool {
  create      | "create t"     | false       | false
  put         | "put t k new"  | false       | true
  delete      | "delete t k"   | false       | true
  load        | "load t"       | false       | true
  get         | "get t k"      | true        | false
  scan        | "scan t"       | true        | false
  stats       | "stats t"      | true        | false
  check       | "check t"      | true        | false
}

type Holder = writer | reader | committer

fn Holder.hold(self) -> io.Lock {
  if self is :writer { hold("db/t.lock") } else { hold("db/t.slots", shared: self is :reader) }
}

fn Holder.holds_up(self, command: Command) -> Bool {
  match self {
    :writer => not command.reads
    :reader => command.changes
    :committer => command.reads or command.changes
  }
}

test "whatever holds a command up, it waits as long as it may, and then changes nothing" {
  set_time_limit(120s)
  (command, holder, has_journal) = (each(Command.all), each(Holder.all), each(false, true))
  (option, limit) = each(("", 60s), ("--wait 0", 0s), ("--wait 1", 1s), ("--wait 7", 7s))
  with_a_row(() => {
    if has_journal { leave_a_journal() }
    expect has_journal == (read_file_bytes("db/t.journal") is not none)
    rows = run_command("db scan t").stdout

    held = holder.hold()
    started = Clock.monotonic()
    running = start_command("db {command.arguments} {option}", piped_input: "k\tnew\n".bytes)
    exit_code = running.wait_for_exit(limit + 500ms)
    if not holder.holds_up(command) {
      expect exit_code == if command is :create { 2 } else { 0 }
      return
    }

    expect exit_code == busy.exit_code and Clock.monotonic() - started >= limit
    expect running.stdout() == "" and running.stderr().ends_with(": the table is busy\n")
    expect read_file_bytes("db/t.draft") is none
    _ = take held
    expect run_command("db scan t").stdout == rows
  })
}
