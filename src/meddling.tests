// A table's file is touched by hand while a change runs, on a simulated machine.
import file_details
import io
import sim
import server/scenarios { CommandResult, main_host, read_file_bytes, run_command, start_command }
import ./commands {
  by_hand, hold, leave_a_journal, succeed, with_machine, with_table, write_in_place,
}
import ./samples { noise }

with scenarios

// The table has two leaves and free slots. The backup is as long, and is from one put earlier.
fn with_a_backup(scene: fn()) {
  with_table(() => {
    for key in ["a", "z"] { succeed("db put t {key}", noise(300, key[0])) }
    succeed("db put t long", noise(600))
    succeed("db delete t long")
    by_hand(() => io.copy_file("db/t.slots", "backup"))
    succeed("db put t y newer")
    scene()
  })
}

table Meddling | reason: Str {
  overwrite    | "was overwritten"
  replace      | "was replaced"
  rename       | "was removed or renamed"
  remove       | "was removed or renamed"
  link         | "has more than one name"
  link_outside | "has more than one name"
}

fn Meddling.carry_out(self) {
  by_hand(() => match self {
    :overwrite => write_in_place(io.read("backup"))
    :replace => io.rename("backup", "db/t.slots")
    :rename => io.rename("db/t.slots", "db/u.slots")
    :remove => io.remove("db/t.slots")
    :link => file_details.make_hard_link("db/t.slots", "db/u.slots")
    :link_outside => file_details.make_hard_link("db/t.slots", "snapshot")
  })
}

// Everything that a change could save or leave behind.
fn files() -> List<List<u8>?> {
  ["t.slots", "u.slots", "t.journal", "t.draft"].map(name => read_file_bytes("db/{name}"))
}

fn Meddling.refusal(self) -> Text { "slots: the table's file {@reason}, so nothing was saved\n" }

test "a load saves nothing if its table's file is restored, renamed, removed or linked meanwhile" {
  meddling = each(Meddling.all)

  // These change a row, change nothing, and go on to read a page that the backup has another of.
  (first_line, last_line) = each(("b\tloaded\n", ""), ("y\tnewer\n", ""), ("", "y\tloaded\n"))
  with_a_backup(() => {
    load = start_command("db load t")
    load.type_text(first_line)
    scenarios.wait(1s)
    meddling.carry_out()
    expected = files()[..2] + [none, none]

    load.type_text(last_line)
    load.close_input()
    expect load.wait_for_exit(1s) == 4 and load.stderr() == meddling.refusal()
    expect files() == expected
  })
}

// A draft is whole slots until its commit adds the index.
fn is_drafting() -> Bool {
  read_file_bytes("db/t.draft") is some(draft) and draft.size % 512 == 0
}

fn put_back(original: [u8], backup: [u8]) {
  by_hand(() => {
    io.remove_tree("db")
    io.remove("snapshot")
    io.make_folders("db")
    io.save("db/t.slots", original)
    io.save("backup", backup)
  })
}

test "whenever a file is touched before a commit, the change is refused or comes after that" {
  set_time_limit(120s)
  meddling = each(Meddling.all)
  command = each("db put t y new", "db delete t z", "db load t", "db compact t")
  input = "y\tloaded\nb\tloaded\n"
  with_a_backup(() => {
    [some(original), ..] = files() else panic("there's a table")
    backup = read_file_bytes("backup") else panic("there's a backup")
    meddling.carry_out()
    refused = (CommandResult { exit_code: 4, stderr: meddling.refusal() }, files())
    came_after = (run_command(command, input), files())

    var has_begun = false, operation = 1
    loop {
      put_back(original, backup)
      (outcome, some(was_drafting)) = sim.pause_at_file_operation(
        operation,
        1m,
        () => run_command(command, input),
        _ => (is_drafting(), meddling.carry_out()).0,
      ) else panic("the commit comes before the end")

      if has_begun and not was_drafting { return }
      has_begun = was_drafting
      expect (outcome, files()) == refused or (not has_begun and (outcome, files()) == came_after)
      operation += 1
    }
  })
}

test "a change that's waiting for readers, even to finish a journal, looks again afterwards" {
  (meddling, command) = (each(Meddling.all), each("db put t y new", "db compact t"))
  has_journal = each(false, true)
  with_a_backup(() => {
    if has_journal { leave_a_journal(:unapplied) }
    reader = hold("db/t.slots", shared: true)
    running = start_command(command)
    scenarios.wait(1s)
    meddling.carry_out()
    expected = files()[..3] + [none]  // A journal that's there is another change's, and stays.

    _ = take reader
    expect running.wait_for_exit(1s) == 4 and running.stderr() == meddling.refusal()
    expect files() == expected
  })
}

test "a journal that's removed while a change waits to finish it isn't applied" {
  with_a_backup(() => {
    leave_a_journal(:unapplied)
    reader = hold("db/t.slots", shared: true)
    put = start_command("db put t y new")
    scenarios.wait(1s)
    by_hand(() => io.remove("db/t.journal"))

    _ = take reader
    expect put.wait_for_exit(1s) == 0 and run_command("db get t later").exit_code == 1
  })
}

test "a load whose whole store is swapped for a backup leaves no draft in either" {
  with_a_backup(() => {
    load = start_command("db load t")
    load.type_text("b\tloaded\n")
    scenarios.wait(1s)
    by_hand(() => {
      io.rename("db", "old")
      io.make_folders("db")
      io.rename("backup", "db/t.slots")
    })

    expected = files()
    load.close_input()
    expect load.wait_for_exit(1s) == 4 and load.stderr() == Meddling.replace.refusal()
    expect files() == expected and read_file_bytes("old/t.draft") is none
  })
}

test "a load goes on if its file is copied, given another mode or overwritten with itself" {
  with_a_backup(() => {
    load = start_command("db load t")
    load.type_text("b\tloaded\n")
    scenarios.wait(1s)
    by_hand(() => {
      io.copy_file("db/t.slots", "backup")
      file_details.chmod("db/t.slots", 0o600)
      write_in_place(io.read("backup"))
    })

    load.close_input()
    expect load.wait_for_exit(1s) == 0 and run_command("db get t b").stdout == "loaded"
  })
}

test "no change is made through either name of a file that has two, but both can be read" {
  several_names = Meddling.link.refusal()
  with_a_backup(() => {
    rows = run_command("db scan t").stdout
    load = start_command("db load t")
    load.type_text("b\t2\n")
    scenarios.wait(1s)
    Meddling.link.carry_out()
    for command in ["put u c 3", "delete u missing", "load u", "compact u", "--wait 0 put t c 3"] {
      expect run_command("db {command}") == CommandResult { exit_code: 4, stderr: several_names }
    }

    load.close_input()
    expect load.wait_for_exit(1s) == 4 and load.stderr() == several_names
    expect files()[2..] == [none, none] and read_file_bytes("db/u.lock") is none
    for name in ["t", "u"] {
      expect run_command("db scan {name}").stdout == rows
      for command in ["get {name} y", "check {name}", "stats {name}", "compact {name} --dry-run"] {
        expect run_command("db {command}").exit_code == 0
      }
    }

    by_hand(() => io.remove("db/t.slots"))
    succeed("db put u c 3")
  })
}

const every_command: List<Text> = [
  "create t",
  "put t k v",
  "delete t k",
  "load t",
  "compact t",
  "compact t --dry-run",
  "get t k",
  "scan t",
  "check t",
  "stats t",
  "stats",
]

// Every file in the store, with its contents.
fn store() -> List<(Text, List<u8>)> {
  main_host().edit_disk(disk => {
    disk.files
      .filter_map((path, contents) => {
        if path.starts_with("db/") { (copy path, copy contents) } else { none }
      })
      .sorted()
  })
}

test "where there's no table, a command leaves a folder that has a draft just as it was" {
  set_time_limit(120s)
  command = each(every_command)
  others = each("", "lock", "journal", "lock journal")
  with_machine(() => {
    for suffix in "draft {others}".words() { scenarios.write_file("db/t.{suffix}", "my {suffix}") }
    before = store()
    expect run_command("db {command}").exit_code == if command == "stats" { 0 } else { 2 }
    expect store() == before
  })
}

test "a command whose table goes while it runs or waits leaves a draft that it didn't make" {
  (command, is_waiting) =
    each(("load t", false), ("load t", true), ("compact t", true), ("create t", true))
  with_a_backup(() => {
    writer = if is_waiting { hold("db/t.lock") } else { none }
    running = start_command("db {command}")
    running.type_text("b\tloaded\n")
    scenarios.wait(500ms)
    Meddling.remove.carry_out()
    by_hand(() => io.save("db/t.draft", "my draft"))
    before = store()

    _ = take writer
    running.close_input()
    expect running.wait_for_exit(1s) == if command == "create t" { 2 } else { 4 }
    expect store() == before
  })
}

test "a change that's refused before its turn removes a leftover draft, unless a writer has it" {
  (is_linked, has_writer) = (each(false, true), each(false, true))
  with_a_backup(() => {
    if is_linked { Meddling.link.carry_out() } else { leave_a_journal(:unapplied) }
    scenarios.write_file("db/t.draft", "left by a change that was killed")
    _writer = if has_writer { hold("db/t.lock") } else { none }
    expect run_command("db compact t --slot-size 2048").exit_code == if is_linked { 4 } else { 2 }
    expect (read_file_bytes("db/t.draft") is not none) == has_writer
  })
}
