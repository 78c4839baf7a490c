// Helpers for the tests that run the real main on a simulated machine.
import io
import server/scenarios { CommandResult, main_host, read_file_bytes, run_command }
import ./main
import ./samples { noise }

// Runs a test's commands on a machine that has no files yet.
pub fn with_machine(scene: fn()) { scenarios.run(main.main, autostart: false, scene) }

// Runs them on one that has an empty table t in the store db.
pub fn with_table(scene: fn()) {
  with_machine(() => {
    succeed("db create t --page-size 2048 --slot-size 512")
    scene()
  })
}

pub fn succeed(command: Str, input: [u8] = []) {
  expect run_command(command, input) == CommandResult {}
}

pub fn printed(command: Str) -> Text {
  outcome = run_command(command)
  expect outcome.exit_code == 0 and outcome.stderr == ""
  outcome.stdout
}

pub fn refusal(exit_code: Int, message: Str) -> CommandResult {
  CommandResult { exit_code, stderr: "slots: {message}\n" }
}

// What a compaction prints.
pub fn file_bytes(before: Int, after: Int) -> Text {
  "file bytes before: {before}\nfile bytes after: {after}\n"
}

pub fn table_file() -> List<u8> {
  read_file_bytes("db/t.slots") else panic("the table has a file")
}

pub fn by_hand(action: fn() fails io.Error) {
  main_host().run_function(() => action() catch e { panic("{e}") })
}

// This is what cp does.
pub fn write_in_place(contents: [u8]) {
  file = io.open_to_write("db/t.slots")
  file.resize(0)
  file.add(contents)
}

// Takes the lock that another command would, and keeps it until the result is dropped.
pub fn hold(path: Path, shared: Bool = false) -> io.Lock {
  main_host().run_function(() => io.lock(path, 0s, shared) catch e { panic("{e}") })
}

// Puts the row `later`, and leaves that change in the journal.
pub fn leave_a_journal(progress: samples.Progress) {
  // The limit on a file's size leaves room for the journal's six slots, but not for the table to
  // grow.
  if table_file().size <= 6 * 512 { succeed("db put t long", noise(3000)) }
  before = table_file()
  main_host().edit_disk(disk => disk.max_file_size = before.size)
  expect run_command("db put t later", noise(1200)).exit_code == 0
  main_host().edit_disk(disk => disk.max_file_size = 1 << 30)

  expect read_file_bytes("db/t.journal") is not none and table_file() != before
  if progress is :unapplied { by_hand(() => write_in_place(before)) }
}
