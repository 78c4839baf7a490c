// What stats reports, on a simulated machine.
import server/scenarios { CommandResult, main_host, read_file_bytes, run_command, write_file }
import ./commands { printed, refusal, succeed, table_file, with_machine, with_table }
import ./samples { noise, repetitive }

with scenarios

test "the report, worked by hand" {
  with_table(() => {
    // Four of these rows fit in the first margin, and three in each later one. The twentieth is
    // more than a page holds, so the page is split with no attempt to recompress it. The new root
    // gets an edit in its margin too.
    for i in 10..30 { succeed("db put t {i}", repetitive(100)) }
    succeed("db put t big", repetitive(8000))
    expect printed("db stats t") == """
      table: t
      rows: 21
      row bytes: 10043
      file bytes: 3072
      bytes saved: 6971 (69%)
      page size: 2048
      slot size: 512
      pages: 3
      overflow slots: 1
      free slots: 0
      ledger slots: 1
      margin edits: 17
      recompressions: 4
      failed recompressions: 0
      splits: 1
      merges: 0
      slack: 0
      max slack: 1024

      """
    expect read_file_bytes("db/t.slots")?.size == 3072
  })
}

test "the report after a split and a merge, worked by hand" {
  with_table(() => {
    // The first row goes in the margin, and the second doesn't fit even when they're recompressed.
    // The new root gets an edit in its margin, and so does the leaf that loses its row. That leaf
    // is then merged, which is a fourth edit in a margin, and the root is freed with it.
    for key in ["a", "b"] { succeed("db put t {key}", noise(300, key[0])) }
    succeed("db delete t b")
    expect printed("db stats t") == """
      table: t
      rows: 1
      row bytes: 301
      file bytes: 2560
      bytes saved: -2259
      page size: 2048
      slot size: 512
      pages: 1
      overflow slots: 0
      free slots: 2
      ledger slots: 1
      margin edits: 4
      recompressions: 0
      failed recompressions: 1
      splits: 1
      merges: 1
      slack: 0
      max slack: 1024

      """
    expect read_file_bytes("db/t.slots")?.size == 2560
  })
}

test "a wide slot's margin takes all of the rows that fit" {
  with_table(() => {
    succeed("db create wide --page-size 65536 --slot-size 32768")
    rows = ["a", "b", "c", "d", "e", "f"].map(key => "{key}\t{"x".repeat(1000)}\n")
    succeed("db --wait 0 load wide", rows.join(""))
    expect printed("db stats wide") == """
      table: wide
      rows: 6
      row bytes: 6006
      file bytes: 98304
      bytes saved: -92298
      page size: 65536
      slot size: 32768
      pages: 1
      overflow slots: 0
      free slots: 0
      ledger slots: 1
      margin edits: 6
      recompressions: 0
      failed recompressions: 0
      splits: 0
      merges: 0
      slack: 0
      max slack: 32768

      """

    succeed("db delete wide --wait 5 a b c d e")
    expect printed("db --wait 0 scan wide") == rows[5]
  })
}

test "stats doesn't report on a file that has been cut short" {
  with_table(() => {
    succeed("db put t small v")
    succeed("db put t long", noise(2000))
    write_file("db/t.slots", table_file()[..3 * 512])
    expect run_command("db stats t").exit_code == 3
  })
}

test "a damaged table doesn't hide the report of a sound one" {
  with_table(() => {
    write_file("db/broken.slots", "this is not a table's file\n")
    expect run_command("db stats") == CommandResult {
      ..refusal(3, "broken: the table is damaged: its file doesn't begin like a table's"),
      stdout: printed("db stats t"),
    }

    expect run_command("db stats nope") == refusal(2, "nope: there's no such table")
  })
}

table Condition | exit_code: Int {
  sound         | 0
  overwritten   | 3
  too_long      | 3
  unreadable    | 4
}

test "stats reports just the sound tables, names the others, and exits as the first of those does" {
  store = ["a", "b", "c"].map(name => (name, each(Condition.all)))
  with_machine(() => {
    var reports = List<Text>(), complaints = "", exit_code = 0
    for (name, condition) in store {
      succeed("db create {name} --page-size 2048 --slot-size 512")
      match condition {
        :sound => {
          reports.push(printed("db stats {name}"))
          continue
        }
        :overwritten => write_file("db/{name}.slots", noise(1024))
        :too_long => main_host().edit_disk(disk => disk.files["db/{name}.slots"].push(0))
        :unreadable => main_host().edit_disk(disk => disk.denied.push("db/{name}.slots"))
      }

      alone = run_command("db stats {name}")
      expect alone.exit_code == condition.exit_code and alone.stdout == ""
      expect alone.stderr.starts_with("slots: {name}: ")
      complaints.add(alone.stderr)
      if exit_code == 0 { exit_code = condition.exit_code }
    }

    expect run_command("db stats")
      == CommandResult { exit_code, stdout: reports.join("\n"), stderr: complaints }
  })
}

test "each table learns its own slack, and remembers it from one command to the next" {
  with_table(() => {
    succeed("db create u --page-size 2048 --slot-size 512 --max-slack 70")
    for i in 0..12 { succeed("db put u {i}", noise(300, i)) }
    succeed("db put t k v")
    [calm, failing] = printed("db stats").split_text("\n\n") else panic("there are two tables")
    expect calm.starts_with("table: t\n") and calm.contains("\nslack: 0\n")
    expect failing.starts_with("table: u\n") and failing.contains("\nslack: 70\n")
    expect failing.contains("\nbytes saved: -")
      and failing.contains("\nfailed recompressions: 11\n")
  })
}

test "a round's second failure adds 1/64 of a page of slack" {
  (page_size, step) = each((1024, 16), (2048, 32), (65_536, 1024))
  with_table(() => {
    succeed("db create u --page-size {page_size} --slot-size 512")
    succeed("db put u first", noise(300))

    // No two of these rows fit in a slot, so each is a failed recompression.
    for failures in 1..=4 {
      succeed("db put u row{failures}", noise(300, failures + 1))
      report = printed("db stats u")
      expect report.contains("\nfailed recompressions: {failures}\n")
      expect report.contains("\nslack: {failures / 2 * step}\n")
    }
  })
}
