// What compact prints and refuses, on a simulated machine.
import server/scenarios { CommandResult, read_file_bytes, run_command }
import ./commands { file_bytes, printed, refusal, succeed, table_file, with_machine, with_table }
import ./samples { noise }

with scenarios

fn statistics(names: [Str]) -> List<Int> {
  report = printed("db stats t")
  names.map(name => {
    report.lines().filter_map(line => line.strip_prefix("{name}: "))[0].to_int()
      else panic("a number")
  })
}

test "a compaction's sizes and slack, worked by hand" {
  (options, expected) = each(
    ("", [2048, 512, 1024, 160]),
    ("--page-size 2048 --slot-size 512", [2048, 512, 1024, 160]),
    ("--max-slack 1536", [2048, 512, 1536, 160]),
    ("--max-slack 100", [2048, 512, 100, 100]),
    ("--page-size 4097", [4097, 512, 2048, 0]),
    ("--slot-size 1024 --max-slack 7", [2048, 1024, 7, 0]),
  )

  with_table(() => {
    // No two of these rows fit in a slot, so there are ten failed recompressions.
    for i in 0..11 { succeed("db put t {i}", noise(300, i)) }
    _ = printed("db compact t {options}")
    expect statistics(["page size", "slot size", "max slack", "slack"]) == expected
  })
}

test "a smaller page cuts the limit on slack, and sets the size of a step" {
  with_table(() => {
    _ = printed("db compact t --max-slack 1536")
    _ = printed("db compact t --page-size 1024")
    for i in 0..3 { succeed("db put t {i}", noise(300, i)) }
    expect statistics(["max slack", "slack"]) == [512, 16]
  })
}

test "a compaction is refused for sizes that create would refuse, and for the longest key" {
  compact = each("db compact t", "db compact t --dry-run")
  with_table(() => {
    _ = printed("db compact t --slot-size 1024")
    for key in ["a".repeat(130), "b".repeat(200), "c".repeat(129), "d"] {
      succeed("db put t {key} v")
    }

    file = table_file()

    expect run_command("{compact} --slot-size 512")
      == refusal(2, "a key has 200 bytes, and the new slot's limit is 128")
    for options in ["--slot-size 2048", "--page-size 2047"] {
      expect run_command("{compact} {options}")
        == refusal(2, "--slot-size can be at most half of --page-size")
    }

    for slack in [1025, 1 << 50] {
      expect run_command("{compact} --max-slack {slack}")
        == refusal(2, "--max-slack can be at most --page-size less --slot-size")
    }

    for options in ["--slot-size 1000", "--page-size 65537", "--max-slack -1"] {
      expect run_command("{compact} {options}") is CommandResult { exit_code: 2, stdout: "", .. }
    }

    expect table_file() == file and read_file_bytes("db/t.draft") is none
  })
}

test "a table is compacted, and then given larger sizes" {
  (long_key, long_value) = ("k".repeat(129), "z".repeat(2048))
  with_machine(() => {
    succeed("shop create orders --page-size 2048 --slot-size 1024 --max-slack 301")
    lines = [
      "a\t{"x".repeat(2048)}",
      "b\t{"y".repeat(2048)}",
      "c\t{long_value}",
      "{long_key}\tlong key",
      "a\treturned\\n\\x00",
      "b\t\n",
    ]

    succeed("shop load orders", lines.join("\n"))
    expect printed("shop compact orders --dry-run") == file_bytes(6144, 4096)
    expect run_command("shop compact orders --slot-size 512")
      == refusal(2, "a key has 129 bytes, and the new slot's limit is 128")
    expect printed("shop compact orders") == file_bytes(6144, 4096)
    expect printed("shop compact orders --page-size 9000 --slot-size 4096")
      == file_bytes(4096, 12_288)
    expect printed("shop stats orders") == """
      table: orders
      rows: 4
      row bytes: 2198
      file bytes: 12288
      bytes saved: -10090
      page size: 9000
      slot size: 4096
      pages: 1
      overflow slots: 0
      free slots: 0
      ledger slots: 1
      margin edits: 6
      recompressions: 0
      failed recompressions: 0
      splits: 0
      merges: 0
      slack: 0
      max slack: 1322

      """
    expect printed("shop scan orders")
      == "a\treturned\\n\\x00\nb\t\nc\t{long_value}\n{long_key}\tlong key\n"
  })
}
