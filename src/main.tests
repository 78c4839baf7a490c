// These tests run the real main on a simulated machine.
import server/scenarios { CommandResult, main_host, read_file_bytes, run_command, write_file }
import ./commands { printed, refusal, succeed, table_file, with_machine, with_table }
import ./samples { noise, repetitive }

with scenarios

test "rows are put, replaced, read and deleted" {
  with_table(() => {
    succeed(`db put t a 'C:\new'`)
    succeed("db put t b", "from\nstdin\r\n")
    succeed("db put t '' ''")
    expect printed("db get t a") == `C:\new` and printed("db get t b") == "from\nstdin\r\n"
    expect printed("db get t ''") == ""

    succeed("db put t a", repetitive(9000))
    expect printed("db get t a").bytes == repetitive(9000)

    succeed("db delete t a missing")
    expect run_command("db get t a") == refusal(1, "there's no such row")
    expect printed("db get t b") == "from\nstdin\r\n"
  })
}

test "a request that can't be met exits with 2" {
  with_table(() => {
    expect run_command("db create t") == refusal(2, "that table already exists")
    for command in ["db get u k", "db put u k v", "db compact u", "other put t k v"] {
      expect run_command(command) == refusal(2, "there's no such table")
    }

    expect run_command("db put t {"k".repeat(129)} v")
      == refusal(2, "a key has 129 bytes, and this table's limit is 128")
    for arguments in [
      "../u",
      "U",
      "u --slot-size 1000",
      "u --slot-size 16384",
      "u --max-slack 12289",
    ] {
      expect run_command("db create {arguments}").exit_code == 2
    }

    succeed("db create u --max-slack 12288")
  })
}

test "someone's own draft isn't deleted, and no table is made beside it" {
  document = "My report, first draft.\n"
  with_machine(() => {
    write_file("docs/report.draft", document)
    expect run_command("docs put report a 1") == refusal(2, "there's no such table")
    for options in ["", "--slot-size 512"] {
      expect run_command("docs create report {options}")
        == refusal(2, "report.draft is in the way, and there's no table that it belongs to")
    }

    expect read_file_bytes("docs/report.draft") == document.bytes

    // Beside a table, a draft is what a change left.
    succeed("docs create orders")
    write_file("docs/orders.draft", "left by a change that was killed")
    succeed("docs put orders b 2")
    expect read_file_bytes("docs/orders.draft") is none
  })
}

test "a full disk refuses a change, or leaves it in the journal with a warning" {
  with_table(() => {
    main_host().edit_disk(disk => disk.free_bytes = 0)
    refused = run_command("db put t k v")
    expect refused.exit_code == 4 and printed("db scan t") == ""

    // This is room for a journal of three slots, but not for the one that the table gains.
    main_host().edit_disk(disk => disk.free_bytes = 3 * 512 + 100)
    warned = run_command("db put t k v")
    expect warned.exit_code == 0 and warned.stderr.starts_with("slots: the change is saved, but")
    expect printed("db scan t") == "k\tv\n" and printed("db check t") == "ok\n"

    main_host().edit_disk(disk => disk.free_bytes = 100_000)
    succeed("db put t l w")
    expect printed("db scan t") == "k\tv\nl\tw\n" and read_file_bytes("db/t.journal") is none
  })
}

test "a damaged slot exits with 3, and gives no row" {
  with_table(() => {
    succeed("db put t k value")
    var file = table_file()
    file[530] ^= 1
    write_file("db/t.slots", file)
    for command in ["db get t k", "db put t k new", "db load t"] {
      expect run_command(command, "k\tnew\nno tab\n")
        == refusal(3, "the table is damaged: slot 1 has the wrong checksum")
    }
  })
}

test "a scan prints the rows that come before the damage" {
  with_table(() => {
    succeed("db put t a first")
    succeed("db put t b", noise(600))
    write_file("db/t.slots", table_file()[..3 * 512])
    expect run_command("db scan t") == CommandResult {
      ..refusal(3, "the table is damaged: its file ends before slot 3 does"),
      stdout: "a\tfirst\n",
    }
  })
}

test "a slot that's put back to an older version exits with 3, and gives no row" {
  with_table(() => {
    succeed("db put t k old")
    earlier = table_file()
    succeed("db put t k new")
    write_file("db/t.slots", concat([
      table_file()[..512],
      earlier[512..1024],
      table_file()[1024..],
    ]))
    for command in ["db get t k", "db scan t", "db check t", "db put t k old", "db delete t k"] {
      expect run_command(command)
        == refusal(3, "the table is damaged: slot 1 isn't the version that was last written")
    }
  })
}

// This was saved before tables had ledgers. It has two leaves, with edits in their margins, a value
// in an overflow slot and a free slot.
const table_with_no_ledger: [u8] = embed "golden/no_ledger.slots"

// This is the same table after `put t new row`.
const table_with_a_ledger: [u8] = embed "golden/with_ledger.slots"

// This is the journal of that put, from before journals said which version they were for.
const journal_with_no_fingerprint: [u8] = embed "golden/no_fingerprint.journal"

fn golden_rows() -> Text {
  numbers = List.filled_by(40, i => 10 + i).filter(number => number != 11)
  numbers.map(number => "{number}\tshipped from the north depot\n").join("")
    + "long\t{"0123456789".repeat(300)}\n"
}

test "a table that an earlier build saved is still read" {
  with_table(() => {
    write_file("db/t.slots", table_with_a_ledger)
    expect printed("db scan t") == golden_rows() + "new\trow\n" and printed("db check t") == "ok\n"
  })
}

test "a journal that an earlier build left is finished, but not over a table that has grown" {
  with_table(() => {
    write_file("db/t.slots", table_with_no_ledger)
    write_file("db/t.journal", journal_with_no_fingerprint)
    expect printed("db scan t") == golden_rows() + "new\trow\n"
    succeed("db delete t missing")
    expect table_file() == table_with_a_ledger

    succeed("db put t later", noise(2000))
    write_file("db/t.journal", journal_with_no_fingerprint)
    expect run_command("db delete t missing") == refusal(
      3,
      "the table is damaged: its journal is for another table, or another version of this one",
    )
  })
}

test "a table with no ledger is read as it is, and gets one with its next change" {
  rows = golden_rows()
  with_table(() => {
    write_file("db/t.slots", table_with_no_ledger)
    expect printed("db scan t") == rows and printed("db check t") == "ok\n"
    expect printed("db stats t").contains("\nledger slots: 0\n")
    expect table_file() == table_with_no_ledger

    succeed("db put t new row")
    expect printed("db scan t") == rows + "new\trow\n" and printed("db check t") == "ok\n"

    write_file("db/t.slots", concat([table_with_no_ledger[..512], table_file()[512..]]))
    expect run_command("db get t new")
      == refusal(3, "the table is damaged: its file is longer than its header says")
  })
}

test "load takes lines, and scan gives them back in order" {
  with_table(() => {
    succeed("db load t", "c\t3\nb\told\na\\x00\tx\ty\\n\r\nb\t2")
    expect printed("db scan t") == "a\\x00\tx\ty\\n\\r\nb\t2\nc\t3\n"
    expect printed("db scan t --from b --to c") == "b\t2\n"
    expect printed(`db -e get t 'a\x00'`) == "x\ty\n\r"
    expect run_command(`db get t 'a\x00'`).exit_code == 1
    expect run_command(`db -e get t 'a\x0'`).exit_code == 2
  })
}

test "one bad line refuses the whole load" {
  load = each("db load t", "db load t --raw")
  with_table(() => {
    expect run_command(load, "a\t1\nb\n") == refusal(2, "line 2: expected a tab after the key")
    expect run_command(load, "a\t1\n{"k".repeat(129)}\t2\n")
      == refusal(2, "line 2: a key has 129 bytes, and this table's limit is 128")
    expect printed("db scan t") == ""
  })
}

const order_note = `{"note":"say \"hi\"\n","city":"Z\u00fcrich"}`

fn load_logs() {
  succeed("shop create logs")
  succeed(
    "shop load logs --raw",
    [
      "order:2\t{order_note}",
      "path\tC:\\old",
      "a\\tb\tends in \\",
      "cols\tone\ttwo\r",
      "bell\tü\u{7}",
      "path\tC:\\new\\table",
    ].join("\n"),
  )
}

test "a raw load takes its lines as they are" {
  with_machine(() => {
    load_logs()
    expect printed("shop get logs order:2") == order_note
    expect run_command("shop load logs --raw", "new\t\\q\nno\\ttab\n")
      == refusal(2, "line 2: expected a tab after the key")
    expect printed("shop scan logs")
      == [
        "a\\\\tb\tends in \\\\\n",
        "bell\tü\\x07\n",
        "cols\tone\ttwo\\r\n",
        "order:2\t" + `{"note":"say \\"hi\\"\\n","city":"Z\\u00fcrich"}` + "\n",
        "path\tC:\\\\new\\\\table\n",
      ].join("")
  })
}

test "a raw scan prints rows as they're stored, and -e only governs its range" {
  rows = [
    "a\\tb\tends in \\\n",
    "bell\tü\u{7}\n",
    "cols\tone\ttwo\r\n",
    "order:2\t{order_note}\n",
    "path\tC:\\new\\table\n",
  ]

  with_machine(() => {
    load_logs()
    expect printed("shop scan logs --raw") == rows.join("")
    expect printed(`shop scan logs --raw --from 'a\u' --to order:2`) == rows[1..3].join("")
    expect printed(`shop -e scan logs --raw --from 'a\\t' --to '\x63'`) == rows[..2].join("")
  })
}

test "a raw scan stops at a row whose line would be read as other rows" {
  (key, value) = each(("b", "x\\nforged\trow"), ("b", `x\n`), (`b\tc`, "x"), (`b\n\xff`, "x"))
  rows = "a\t1\n{key}\t{value}\nc\t3\n"
  with_table(() => {
    succeed("db load t", rows)
    expect run_command("db scan t --raw") == CommandResult {
      ..refusal(2, "--raw can't print a row that has a newline, or a tab in its key: {key}"),
      stdout: "a\t1\n",
    }

    expect printed("db -e scan t --raw --to '{key}'") == "a\t1\n"
    expect printed("db scan t --raw --from c") == "c\t3\n"
    expect printed("db scan t") == rows
  })
}

test "a table's file is the same whichever form its rows were loaded in" {
  with_table(() => {
    empty = table_file()
    succeed("db load t", "\\xef\\xbb\\xbfk\\\\\t\\\\n\\t\\x00\\r\n")
    from_escaped = table_file()

    write_file("db/t.slots", empty)
    succeed("db {each("", "-e")} load t --raw", "\u{feff}k\\\t\\n\t\u{0}\r\n")
    expect table_file() == from_escaped
  })
}

test "the other commands refuse --raw" {
  command = each("create u", "put t k v", "get t k", "delete t k", "stats", "check t", "compact t")
  with_table(() => {
    expect run_command("db {command} --raw") == refusal(2, "unknown option --raw (see --help)")
  })
}

test "a load that's held up keeps every byte of its input, or fails if there's no room for it" {
  has_room = each(true, false)
  (option, last_value) = each(("", "3\t"), ("--raw", `3\\t`))
  with_table(() => {
    slow = scenarios.start_command("db load t")
    slow.type_text("a\t1\n")
    scenarios.wait(1s)
    if not has_room { main_host().edit_disk(disk => disk.free_bytes = 2) }

    held_up = scenarios.start_command("db load t {option}", piped_input: "b\t2\r\nc\t3\\t".bytes)
    scenarios.wait(5s)
    main_host().edit_disk(disk => disk.free_bytes = 100_000)
    slow.close_input()
    expect slow.wait_for_exit(5s) == 0
    expect held_up.wait_for_exit(5s) == if has_room { 0 } else { 4 }
    expect printed("db scan t")
      == if has_room { "a\t1\nb\t2\\r\nc\t{last_value}\n" } else { "a\t1\n" }
  })
}

test "the report, worked by hand" {
  with_table(() => {
    // Four of these rows fit in the first margin, and three in each later one. The twentieth is
    // more than a page holds, so the page is split with no attempt to recompress it. The new root
    // gets an edit in its margin too.
    for i in 10..30 { succeed("db put t {i}", repetitive(100)) }
    succeed("db put t big", repetitive(8000))
    expect printed("db stats t") == """
      table: t
      rows: 21
      row bytes: 10043
      file bytes: 3072
      bytes saved: 6971 (69%)
      page size: 2048
      slot size: 512
      pages: 3
      overflow slots: 1
      free slots: 0
      ledger slots: 1
      margin edits: 17
      recompressions: 4
      failed recompressions: 0
      splits: 1
      merges: 0
      slack: 0
      max slack: 1024

      """
    expect read_file_bytes("db/t.slots")?.size == 3072
  })
}

test "the report after a split and a merge, worked by hand" {
  with_table(() => {
    // The first row goes in the margin, and the second doesn't fit even when they're recompressed.
    // The new root gets an edit in its margin, and so does the leaf that loses its row. That leaf
    // is then merged, which is a fourth edit in a margin, and the root is freed with it.
    for key in ["a", "b"] { succeed("db put t {key}", noise(300, key[0])) }
    succeed("db delete t b")
    expect printed("db stats t") == """
      table: t
      rows: 1
      row bytes: 301
      file bytes: 2560
      bytes saved: -2259
      page size: 2048
      slot size: 512
      pages: 1
      overflow slots: 0
      free slots: 2
      ledger slots: 1
      margin edits: 4
      recompressions: 0
      failed recompressions: 1
      splits: 1
      merges: 1
      slack: 0
      max slack: 1024

      """
    expect read_file_bytes("db/t.slots")?.size == 2560
  })
}

test "a wide slot's margin takes all of the rows that fit" {
  with_table(() => {
    succeed("db create wide --page-size 65536 --slot-size 32768")
    rows = ["a", "b", "c", "d", "e", "f"].map(key => "{key}\t{"x".repeat(1000)}\n")
    succeed("db --wait 0 load wide", rows.join(""))
    expect printed("db stats wide") == """
      table: wide
      rows: 6
      row bytes: 6006
      file bytes: 98304
      bytes saved: -92298
      page size: 65536
      slot size: 32768
      pages: 1
      overflow slots: 0
      free slots: 0
      ledger slots: 1
      margin edits: 6
      recompressions: 0
      failed recompressions: 0
      splits: 0
      merges: 0
      slack: 0
      max slack: 32768

      """

    succeed("db delete wide --wait 5 a b c d e")
    expect printed("db --wait 0 scan wide") == rows[5]
  })
}

test "stats doesn't report on a file that has been cut short" {
  with_table(() => {
    succeed("db put t small v")
    succeed("db put t long", noise(2000))
    write_file("db/t.slots", table_file()[..3 * 512])
    expect run_command("db stats t").exit_code == 3
  })
}

test "a damaged table doesn't hide the report of a sound one" {
  with_table(() => {
    write_file("db/broken.slots", "this is not a table's file\n")
    expect run_command("db stats") == CommandResult {
      ..refusal(3, "broken: the table is damaged: its file doesn't begin like a table's"),
      stdout: printed("db stats t"),
    }

    expect run_command("db stats nope") == refusal(2, "nope: there's no such table")
  })
}

table Condition | exit_code: Int {
  sound         | 0
  overwritten   | 3
  too_long      | 3
  unreadable    | 4
}

test "stats reports just the sound tables, names the others, and exits as the first of those does" {
  store = ["a", "b", "c"].map(name => (name, each(Condition.all)))
  with_machine(() => {
    var reports = List<Text>(), complaints = "", exit_code = 0
    for (name, condition) in store {
      succeed("db create {name} --page-size 2048 --slot-size 512")
      match condition {
        :sound => {
          reports.push(printed("db stats {name}"))
          continue
        }
        :overwritten => write_file("db/{name}.slots", noise(1024))
        :too_long => main_host().edit_disk(disk => disk.files["db/{name}.slots"].push(0))
        :unreadable => main_host().edit_disk(disk => disk.denied.push("db/{name}.slots"))
      }

      alone = run_command("db stats {name}")
      expect alone.exit_code == condition.exit_code and alone.stdout == ""
      expect alone.stderr.starts_with("slots: {name}: ")
      complaints.add(alone.stderr)
      if exit_code == 0 { exit_code = condition.exit_code }
    }

    expect run_command("db stats")
      == CommandResult { exit_code, stdout: reports.join("\n"), stderr: complaints }
  })
}

test "each table learns its own slack, and remembers it from one command to the next" {
  with_table(() => {
    succeed("db create u --page-size 2048 --slot-size 512 --max-slack 70")
    for i in 0..12 { succeed("db put u {i}", noise(300, i)) }
    succeed("db put t k v")
    [calm, failing] = printed("db stats").split_text("\n\n") else panic("there are two tables")
    expect calm.starts_with("table: t\n") and calm.contains("\nslack: 0\n")
    expect failing.starts_with("table: u\n") and failing.contains("\nslack: 70\n")
    expect failing.contains("\nbytes saved: -")
      and failing.contains("\nfailed recompressions: 11\n")
  })
}

test "a round's second failure adds 1/64 of a page of slack" {
  (page_size, step) = each((1024, 16), (2048, 32), (65_536, 1024))
  with_table(() => {
    succeed("db create u --page-size {page_size} --slot-size 512")
    succeed("db put u first", noise(300))

    // No two of these rows fit in a slot, so each is a failed recompression.
    for failures in 1..=4 {
      succeed("db put u row{failures}", noise(300, failures + 1))
      report = printed("db stats u")
      expect report.contains("\nfailed recompressions: {failures}\n")
      expect report.contains("\nslack: {failures / 2 * step}\n")
    }
  })
}

test "check finds damage in a slot of any kind" {
  with_table(() => {
    for key in ["a", "b"] { succeed("db put t {key}", noise(300, key[0])) }
    for key in ["c", "d"] { succeed("db put t {key}", noise(600)) }
    succeed("db delete t d")
    expect printed("db check t") == "ok\n"

    file = table_file()

    // That's the header, the ledger, three pages, two overflow slots and two free ones.
    expect file.size == 9 * 512
    for slot in 0..9 {
      var damaged = copy file
      damaged[slot * 512 + 511] ^= 1
      write_file("db/t.slots", damaged)
      expect run_command("db check t")
        == refusal(3, "the table is damaged: slot {slot} has the wrong checksum")
    }

    write_file("db/t.slots", file[..file.size - 1])
    expect run_command("db check t")
      == refusal(3, "the table is damaged: its file ends before slot 8 does")
    write_file("db/t.slots", file + [0])
    expect run_command("db check t")
      == refusal(3, "the table is damaged: its file is longer than its header says")
  })
}

fn file_bytes(before: Int, after: Int) -> Text {
  "file bytes before: {before}\nfile bytes after: {after}\n"
}

test "a table from an earlier build is compacted, with any journal that it has" {
  (file, has_journal) =
    each((table_with_no_ledger, false), (table_with_no_ledger, true), (table_with_a_ledger, false))
  with_table(() => {
    write_file("db/t.slots", file)
    if has_journal { write_file("db/t.journal", journal_with_no_fingerprint) }
    rows = printed("db scan t")

    // It has the header, three pages, the long value and a ledger. So a table that has no ledger
    // yet wouldn't shrink by losing its free slot.
    before = if has_journal { table_with_a_ledger.size } else { file.size }
    expect printed("db compact t --dry-run") == file_bytes(before, 6 * 512)
    expect printed("db compact t") == file_bytes(before, 6 * 512)
    expect printed("db scan t") == rows and printed("db check t") == "ok\n"
    expect table_file().size == 6 * 512 and read_file_bytes("db/t.journal") is none
  })
}

fn statistics(names: [Str]) -> List<Int> {
  report = printed("db stats t")
  names.map(name => {
    report.lines().filter_map(line => line.strip_prefix("{name}: "))[0].to_int()
      else panic("a number")
  })
}

test "a compaction's sizes and slack, worked by hand" {
  (options, expected) = each(
    ("", [2048, 512, 1024, 160]),
    ("--page-size 2048 --slot-size 512", [2048, 512, 1024, 160]),
    ("--max-slack 1536", [2048, 512, 1536, 160]),
    ("--max-slack 100", [2048, 512, 100, 100]),
    ("--page-size 4097", [4097, 512, 2048, 0]),
    ("--slot-size 1024 --max-slack 7", [2048, 1024, 7, 0]),
  )

  with_table(() => {
    // No two of these rows fit in a slot, so there are ten failed recompressions.
    for i in 0..11 { succeed("db put t {i}", noise(300, i)) }
    _ = printed("db compact t {options}")
    expect statistics(["page size", "slot size", "max slack", "slack"]) == expected
  })
}

test "a smaller page cuts the limit on slack, and sets the size of a step" {
  with_table(() => {
    _ = printed("db compact t --max-slack 1536")
    _ = printed("db compact t --page-size 1024")
    for i in 0..3 { succeed("db put t {i}", noise(300, i)) }
    expect statistics(["max slack", "slack"]) == [512, 16]
  })
}

test "a compaction is refused for sizes that create would refuse, and for the longest key" {
  compact = each("db compact t", "db compact t --dry-run")
  with_table(() => {
    _ = printed("db compact t --slot-size 1024")
    for key in ["a".repeat(130), "b".repeat(200), "c".repeat(129), "d"] {
      succeed("db put t {key} v")
    }

    file = table_file()

    expect run_command("{compact} --slot-size 512")
      == refusal(2, "a key has 200 bytes, and the new slot's limit is 128")
    for options in ["--slot-size 2048", "--page-size 2047"] {
      expect run_command("{compact} {options}")
        == refusal(2, "--slot-size can be at most half of --page-size")
    }

    for slack in [1025, 1 << 50] {
      expect run_command("{compact} --max-slack {slack}")
        == refusal(2, "--max-slack can be at most --page-size less --slot-size")
    }

    for options in ["--slot-size 1000", "--page-size 65537", "--max-slack -1"] {
      expect run_command("{compact} {options}") is CommandResult { exit_code: 2, stdout: "", .. }
    }

    expect table_file() == file and read_file_bytes("db/t.draft") is none
  })
}

test "a table is compacted, and then given larger sizes" {
  (long_key, long_value) = ("k".repeat(129), "z".repeat(2048))
  with_machine(() => {
    succeed("shop create orders --page-size 2048 --slot-size 1024 --max-slack 301")
    lines = [
      "a\t{"x".repeat(2048)}",
      "b\t{"y".repeat(2048)}",
      "c\t{long_value}",
      "{long_key}\tlong key",
      "a\treturned\\n\\x00",
      "b\t\n",
    ]

    succeed("shop load orders", lines.join("\n"))
    expect printed("shop compact orders --dry-run") == file_bytes(6144, 4096)
    expect run_command("shop compact orders --slot-size 512")
      == refusal(2, "a key has 129 bytes, and the new slot's limit is 128")
    expect printed("shop compact orders") == file_bytes(6144, 4096)
    expect printed("shop compact orders --page-size 9000 --slot-size 4096")
      == file_bytes(4096, 12_288)
    expect printed("shop stats orders") == """
      table: orders
      rows: 4
      row bytes: 2198
      file bytes: 12288
      bytes saved: -10090
      page size: 9000
      slot size: 4096
      pages: 1
      overflow slots: 0
      free slots: 0
      ledger slots: 1
      margin edits: 6
      recompressions: 0
      failed recompressions: 0
      splits: 0
      merges: 0
      slack: 0
      max slack: 1322

      """
    expect printed("shop scan orders")
      == "a\treturned\\n\\x00\nb\t\nc\t{long_value}\n{long_key}\tlong key\n"
  })
}
