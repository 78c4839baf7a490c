// Commands that hold each other up, on a simulated machine.
import io
import tasks
import server/scenarios { CommandResult, read_file_bytes, run_command, start_command }
import ./commands { hold, leave_a_journal, succeed, with_table }
import ./samples { noise }

with scenarios

const busy = CommandResult { exit_code: 5, stderr: "slots: the table is busy\n" }

fn with_a_row(scene: fn()) {
  with_table(() => {
    succeed("db put t k old")
    scene()
  })
}

test "a put that a load is waiting for gives up after a minute, and the load goes on" {
  with_a_row(() => {
    load = start_command("db load t")
    scenarios.wait(1s)
    put = start_command("db put t x y")
    expect put.wait_for_exit(59s) is none
    expect put.wait_for_exit(2s) == busy.exit_code and put.stderr() == busy.stderr

    load.type_text("a\tb\n")
    load.close_input()
    expect load.wait_for_exit(1s) == 0
    expect run_command("db scan t").stdout == "a\tb\nk\told\n"
  })
}

fn leave_free_slots() {
  succeed("db put t long", noise(600))
  succeed("db delete t long")
}

table Command | arguments: Str        | reads: Bool | changes: Bool {
  create      | "create t"            | false       | false
  put         | "put t k new"         | false       | true
  delete      | "delete t k"          | false       | true
  load        | "load t"              | false       | true
  raw_load    | "load t --raw"        | false       | true
  compact     | "compact t"           | false       | true
  get         | "get t k"             | true        | false
  scan        | "scan t"              | true        | false
  raw_scan    | "scan t --raw --to l" | true        | false
  stats       | "stats t"             | true        | false
  dry_run     | "compact t --dry-run" | true        | false
  check       | "check t"             | true        | false
}

type Holder = writer | reader | committer

fn Holder.hold(self) -> io.Lock {
  if self is :writer { hold("db/t.lock") } else { hold("db/t.slots", shared: self is :reader) }
}

fn Holder.holds_up(self, command: Command) -> Bool {
  match self {
    :writer => not command.reads
    :reader => command.changes
    :committer => command.reads or command.changes
  }
}

test "whatever holds a command up, it waits as long as it may, and then changes nothing" {
  set_time_limit(120s)
  (command, holder, has_journal) = (each(Command.all), each(Holder.all), each(false, true))
  (option, limit) = each(("", 60s), ("--wait 0", 0s), ("--wait 1", 1s), ("--wait 7", 7s))
  with_a_row(() => {
    if has_journal { leave_a_journal(:partly_applied) }
    if command is :compact and not has_journal { leave_free_slots() }
    rows = run_command("db scan t").stdout

    held = holder.hold()
    started = Clock.monotonic()
    running = start_command("db {command.arguments} {option}", piped_input: "k\tnew\n".bytes)
    exit_code = running.wait_for_exit(limit + 500ms)
    if not holder.holds_up(command) {
      expect exit_code == if command is :create { 2 } else { 0 }
      return
    }

    expect exit_code == busy.exit_code and Clock.monotonic() - started >= limit
    expect running.stdout() == "" and running.stderr().ends_with(": the table is busy\n")
    expect read_file_bytes("db/t.draft") is none
    _ = take held
    expect run_command("db scan t").stdout == rows
  })
}

test "a command's waits are added up, and it goes on if they're within its limit" {
  set_time_limit(120s)
  (command, limit) = (each(Command.put, Command.load), each(5s, 7s))
  has_journal = each(false, true)
  with_a_row(() => {
    if has_journal { leave_a_journal(:partly_applied) }
    (writer, reader) = (Holder.writer.hold(), Holder.reader.hold())
    running =
      start_command("db --wait {limit.seconds()} {command.arguments}", piped_input: "k\tnew".bytes)
    scenarios.wait(3s)
    _ = take writer
    scenarios.wait(3s)
    _ = take reader
    expect running.wait_for_exit(1s) == if limit > 6s { 0 } else { busy.exit_code }
    expect run_command("db get t k").stdout == if limit > 6s { "new" } else { "old" }
  })
}

test "stats has one limit for all of its tables, and still reports those that aren't busy" {
  with_a_row(() => {
    for name in ["a", "b"] { succeed("db create {name}") }
    _held = (hold("db/a.slots"), hold("db/b.slots"))
    running = start_command("db stats --wait 4")
    expect running.wait_for_exit(5s) == busy.exit_code
    expect running.stdout() == run_command("db stats t").stdout
    expect running.stderr() == "slots: a: the table is busy\nslots: b: the table is busy\n"
  })
}

test "a wait for input doesn't count, even if the load was held up before it" {
  is_held_up = each(false, true)
  with_a_row(() => {
    writer = if is_held_up { Holder.writer.hold() } else { none }
    load = start_command("db load t --wait 4")
    scenarios.wait(30s)
    _ = take writer

    reader = Holder.reader.hold()
    load.type_text("k\tnew\n")
    load.close_input()
    scenarios.wait(2s)
    _ = take reader
    expect load.wait_for_exit(1s) == 0 and run_command("db get t k").stdout == "new"
  })
}

test "of several writers at once that won't wait, just those that succeed are saved" {
  set_time_limit(120s)
  with_a_row(() => {
    commands = ["put t a v", "put t b v", "create t"]
    codes = simulate(only: [], () => {
      tasks.map(commands, command => run_command("db --wait 0 {command}").exit_code)
    })

    for i, key in ["a", "b"] {
      expect (codes[i], run_command("db get t {key}").exit_code) is (0, 0) | (5, 1)
    }

    expect codes[2] is 2 | 5 and read_file_bytes("db/t.draft") is none
  })
}

test "--wait takes a whole number from 0, before or after the command" {
  with_a_row(() => {
    for seconds in ["0", "5", "007", "9".repeat(18), "9".repeat(40)] {
      succeed("db --wait {seconds} put t k {seconds}")
      expect run_command("db get t --wait {seconds} k") == CommandResult { stdout: seconds }
    }

    for seconds in ["soon", "-1", "+1", "1.5", "1s", "1e3", "' 1'", "''", ""] {
      refused = run_command("db delete t k --wait {seconds}")
      expect refused.exit_code == 2 and refused.stderr.contains("--wait")
    }

    expect run_command("db get t k").exit_code == 0
  })
}

test "a reader that begins once a change is ready waits for it, for as long as it may" {
  (change, read) =
    (each(Command.all.filter(it => it.changes)), each(Command.all.filter(it => it.reads)))
  has_journal = each(false, true)
  set_time_limit(120s)
  with_a_row(() => {
    if has_journal { leave_a_journal(:partly_applied) } else { leave_free_slots() }
    earlier = Holder.reader.hold()
    changing = start_command("db {change.arguments}", piped_input: "k\tnew\n".bytes)
    scenarios.wait(2s)
    impatient = start_command("db --wait 2 {read.arguments}")
    patient = start_command("db {read.arguments}")
    expect impatient.wait_for_exit(1900ms) is none
    expect impatient.wait_for_exit(200ms) == busy.exit_code and patient.exit_code() is none

    _ = take earlier
    expect changing.wait_for_exit(1s) == 0 and patient.wait_for_exit(1s) is not none
    is_deleted = change is :delete and read is :get and not has_journal
    expect patient.exit_code() == Int(is_deleted)
  })
}

test "readers go on while a load takes its input, and once a change gives up or is killed" {
  is_killed = each(false, true)
  with_a_row(() => {
    _earlier = Holder.reader.hold()
    load = start_command("db --wait 5 load t")
    load.type_text("k\tnew\n")
    scenarios.wait(1s)
    expect run_command("db --wait 0 get t k") == CommandResult { stdout: "old" }

    load.close_input()
    scenarios.wait(1s)
    get = start_command("db get t k")
    expect get.wait_for_exit(1s) is none
    if is_killed { load.signal(:kill) }
    expect get.wait_for_exit(4s) == 0 and get.stdout() == "old"
  })
}

test "readers wait for a compaction that's ready, and a change behind it gets the new sizes" {
  key = "k".repeat(200)
  with_a_row(() => {
    reader = Holder.reader.hold()
    compact = start_command("db compact t --slot-size 1024")
    scenarios.wait(1s)
    put = start_command("db put t {key} new")
    scenarios.wait(1s)
    expect run_command("db --wait 0 get t k") == busy

    _ = take reader
    expect compact.wait_for_exit(1s) == 0 and put.wait_for_exit(1s) == 0
    expect run_command("db scan t").stdout == "k\told\n{key}\tnew\n"
    expect run_command("db check t").stdout == "ok\n"
  })
}
