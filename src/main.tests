// The everyday commands, run by the real main on a simulated machine.
import server/scenarios { main_host, read_file_bytes, run_command, write_file }
import ./commands { printed, refusal, succeed, with_machine, with_table }
import ./samples { repetitive }

with scenarios

test "rows are put, replaced, read and deleted" {
  with_table(() => {
    succeed(`db put t a 'C:\new'`)
    succeed("db put t b", "from\nstdin\r\n")
    succeed("db put t '' ''")
    expect printed("db get t a") == `C:\new` and printed("db get t b") == "from\nstdin\r\n"
    expect printed("db get t ''") == ""

    succeed("db put t a", repetitive(9000))
    expect printed("db get t a").bytes == repetitive(9000)

    succeed("db delete t a missing")
    expect run_command("db get t a") == refusal(1, "there's no such row")
    expect printed("db get t b") == "from\nstdin\r\n"
  })
}

test "a request that can't be met exits with 2" {
  with_table(() => {
    expect run_command("db create t") == refusal(2, "that table already exists")
    for command in ["db get u k", "db put u k v", "db compact u", "other put t k v"] {
      expect run_command(command) == refusal(2, "there's no such table")
    }

    expect run_command("db put t {"k".repeat(129)} v")
      == refusal(2, "a key has 129 bytes, and this table's limit is 128")
    for arguments in [
      "../u",
      "U",
      "u --slot-size 1000",
      "u --slot-size 16384",
      "u --max-slack 12289",
    ] {
      expect run_command("db create {arguments}").exit_code == 2
    }

    succeed("db create u --max-slack 12288")
  })
}

test "a table has the most slack that its sizes allow, and refusals leave its rows alone" {
  (create, value) = ("shop create notes --page-size 1024", "two\\n\tlines\r\n\n")
  with_machine(() => {
    expect run_command("{create} --slot-size 512 --max-slack 513")
      == refusal(2, "--max-slack can be at most --page-size less --slot-size (see --help)")
    expect run_command("{create} --slot-size 1024 --max-slack 513")
      == refusal(2, "--slot-size can be at most half of --page-size (see --help)")
    succeed("{create} --slot-size 512 --max-slack 512")
    succeed("shop put notes -- -k", value)

    expect run_command("shop load notes", "k\tsaved?\n-k\tbad \\q\n")
      == refusal(2, `line 2: a backslash has to start \\, \t, \n, \r or \xHH`)
    expect run_command("shop get notes k") == refusal(1, "there's no such row")
    expect run_command("shop compact notes --slot-size 1024")
      == refusal(2, "--slot-size can be at most half of --page-size")
    expect printed("shop get notes -- -k") == value and printed("shop check notes") == "ok\n"
  })
}

test "someone's own draft isn't deleted, and no table is made beside it" {
  document = "My report, first draft.\n"
  with_machine(() => {
    write_file("docs/report.draft", document)
    expect run_command("docs put report a 1") == refusal(2, "there's no such table")
    for options in ["", "--slot-size 512"] {
      expect run_command("docs create report {options}")
        == refusal(2, "report.draft is in the way, and there's no table that it belongs to")
    }

    expect read_file_bytes("docs/report.draft") == document.bytes

    // Beside a table, a draft is what a change left.
    succeed("docs create orders")
    write_file("docs/orders.draft", "left by a change that was killed")
    succeed("docs put orders b 2")
    expect read_file_bytes("docs/orders.draft") is none
  })
}

test "a full disk refuses a change, or leaves it in the journal with a warning" {
  with_table(() => {
    main_host().edit_disk(disk => disk.free_bytes = 0)
    refused = run_command("db put t k v")
    expect refused.exit_code == 4 and printed("db scan t") == ""

    // This is room for a journal of three slots, but not for the one that the table gains.
    main_host().edit_disk(disk => disk.free_bytes = 3 * 512 + 100)
    warned = run_command("db put t k v")
    expect warned.exit_code == 0 and warned.stderr.starts_with("slots: the change is saved, but")
    expect printed("db scan t") == "k\tv\n" and printed("db check t") == "ok\n"

    main_host().edit_disk(disk => disk.free_bytes = 100_000)
    succeed("db put t l w")
    expect printed("db scan t") == "k\tv\nl\tw\n" and read_file_bytes("db/t.journal") is none
  })
}

test "load takes lines, and scan gives them back in order" {
  with_table(() => {
    succeed("db load t", "c\t3\nb\told\na\\x00\tx\ty\\n\r\nb\t2")
    expect printed("db scan t") == "a\\x00\tx\ty\\n\\r\nb\t2\nc\t3\n"
    expect printed("db scan t --from b --to c") == "b\t2\n"
    expect printed(`db -e get t 'a\x00'`) == "x\ty\n\r"
    expect run_command(`db get t 'a\x00'`).exit_code == 1
    expect run_command(`db -e get t 'a\x0'`).exit_code == 2
  })
}

test "one bad line refuses the whole load" {
  load = each("db load t", "db load t --raw")
  with_table(() => {
    expect run_command(load, "a\t1\nb\n") == refusal(2, "line 2: expected a tab after the key")
    expect run_command(load, "a\t1\n{"k".repeat(129)}\t2\n")
      == refusal(2, "line 2: a key has 129 bytes, and this table's limit is 128")
    expect printed("db scan t") == ""
  })
}

test "a load that's held up keeps every byte of its input, or fails if there's no room for it" {
  has_room = each(true, false)
  (option, last_value) = each(("", "3\t"), ("--raw", `3\\t`))
  with_table(() => {
    slow = scenarios.start_command("db load t")
    slow.type_text("a\t1\n")
    scenarios.wait(1s)
    if not has_room { main_host().edit_disk(disk => disk.free_bytes = 2) }

    held_up = scenarios.start_command("db load t {option}", piped_input: "b\t2\r\nc\t3\\t".bytes)
    scenarios.wait(5s)
    main_host().edit_disk(disk => disk.free_bytes = 100_000)
    slow.close_input()
    expect slow.wait_for_exit(5s) == 0
    expect held_up.wait_for_exit(5s) == if has_room { 0 } else { 4 }
    expect printed("db scan t")
      == if has_room { "a\t1\nb\t2\\r\nc\t{last_value}\n" } else { "a\t1\n" }
  })
}
