// Loads and scans with --raw, on a simulated machine.
import server/scenarios { CommandResult, run_command, write_file }
import ./commands { printed, refusal, succeed, table_file, with_machine, with_table }

with scenarios

const order_note = `{"note":"say \"hi\"\n","city":"Z\u00fcrich"}`

fn load_logs() {
  succeed("shop create logs")
  succeed(
    "shop load logs --raw",
    [
      "order:2\t{order_note}",
      "path\tC:\\old",
      "a\\tb\tends in \\",
      "cols\tone\ttwo\r",
      "bell\tü\u{7}",
      "path\tC:\\new\\table",
    ].join("\n"),
  )
}

test "a raw load takes its lines as they are" {
  with_machine(() => {
    load_logs()
    expect printed("shop get logs order:2") == order_note
    expect run_command("shop load logs --raw", "new\t\\q\nno\\ttab\n")
      == refusal(2, "line 2: expected a tab after the key")
    expect printed("shop scan logs")
      == [
        "a\\\\tb\tends in \\\\\n",
        "bell\tü\\x07\n",
        "cols\tone\ttwo\\r\n",
        "order:2\t" + `{"note":"say \\"hi\\"\\n","city":"Z\\u00fcrich"}` + "\n",
        "path\tC:\\\\new\\\\table\n",
      ].join("")
  })
}

test "a raw scan prints rows as they're stored, and -e only governs its range" {
  rows = [
    "a\\tb\tends in \\\n",
    "bell\tü\u{7}\n",
    "cols\tone\ttwo\r\n",
    "order:2\t{order_note}\n",
    "path\tC:\\new\\table\n",
  ]

  with_machine(() => {
    load_logs()
    expect printed("shop scan logs --raw") == rows.join("")
    expect printed(`shop scan logs --raw --from 'a\u' --to order:2`) == rows[1..3].join("")
    expect printed(`shop -e scan logs --raw --from 'a\\t' --to '\x63'`) == rows[..2].join("")
  })
}

test "a raw scan stops at a row whose line would be read as other rows" {
  (key, value) = each(("b", "x\\nforged\trow"), ("b", `x\n`), (`b\tc`, "x"), (`b\n\xff`, "x"))
  rows = "a\t1\n{key}\t{value}\nc\t3\n"
  with_table(() => {
    succeed("db load t", rows)
    expect run_command("db scan t --raw") == CommandResult {
      ..refusal(2, "--raw can't print a row that has a newline, or a tab in its key: {key}"),
      stdout: "a\t1\n",
    }

    expect printed("db -e scan t --raw --to '{key}'") == "a\t1\n"
    expect printed("db scan t --raw --from c") == "c\t3\n"
    expect printed("db scan t") == rows
  })
}

test "a small load gives the same file whichever form its rows are in" {
  with_table(() => {
    empty = table_file()
    succeed("db load t", "\\xef\\xbb\\xbfk\\\\\t\\\\n\\t\\x00\\r\n")
    from_escaped = table_file()

    write_file("db/t.slots", empty)
    succeed("db {each("", "-e")} load t --raw", "\u{feff}k\\\t\\n\t\u{0}\r\n")
    expect table_file() == from_escaped
  })
}

test "the other commands refuse --raw" {
  command = each("create u", "put t k v", "get t k", "delete t k", "stats", "check t", "compact t")
  with_table(() => {
    expect run_command("db {command} --raw") == refusal(2, "unknown option --raw (see --help)")
  })
}
