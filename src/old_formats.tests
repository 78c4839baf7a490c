// Files that earlier builds saved, on a simulated machine.
import server/scenarios { read_file_bytes, run_command, write_file }
import ./commands { file_bytes, printed, refusal, succeed, table_file, with_table }
import ./samples { noise }

with scenarios

// This was saved before tables had ledgers. It has two leaves, with edits in their margins, a value
// in an overflow slot and a free slot.
const table_with_no_ledger: [u8] = embed "golden/no_ledger.slots"

// This is the same table after `put t new row`.
const table_with_a_ledger: [u8] = embed "golden/with_ledger.slots"

// This is the journal of that put, from before journals said which version they were for.
const journal_with_no_fingerprint: [u8] = embed "golden/no_fingerprint.journal"

fn golden_rows() -> Text {
  numbers = List.filled_by(40, i => 10 + i).filter(number => number != 11)
  numbers.map(number => "{number}\tshipped from the north depot\n").join("")
    + "long\t{"0123456789".repeat(300)}\n"
}

test "a table that an earlier build saved is still read" {
  with_table(() => {
    write_file("db/t.slots", table_with_a_ledger)
    expect printed("db scan t") == golden_rows() + "new\trow\n" and printed("db check t") == "ok\n"
  })
}

test "a journal that an earlier build left is finished, but not over a table that has grown" {
  with_table(() => {
    write_file("db/t.slots", table_with_no_ledger)
    write_file("db/t.journal", journal_with_no_fingerprint)
    expect printed("db scan t") == golden_rows() + "new\trow\n"
    succeed("db delete t missing")
    expect table_file() == table_with_a_ledger

    succeed("db put t later", noise(2000))
    write_file("db/t.journal", journal_with_no_fingerprint)
    expect run_command("db delete t missing") == refusal(
      3,
      "the table is damaged: its journal is for another table, or another version of this one",
    )
  })
}

test "a table with no ledger is read as it is, and gets one with its next change" {
  rows = golden_rows()
  with_table(() => {
    write_file("db/t.slots", table_with_no_ledger)
    expect printed("db scan t") == rows and printed("db check t") == "ok\n"
    expect printed("db stats t").contains("\nledger slots: 0\n")
    expect table_file() == table_with_no_ledger

    succeed("db put t new row")
    expect printed("db scan t") == rows + "new\trow\n" and printed("db check t") == "ok\n"

    write_file("db/t.slots", concat([table_with_no_ledger[..512], table_file()[512..]]))
    expect run_command("db get t new")
      == refusal(3, "the table is damaged: its file is longer than its header says")
  })
}

test "a table from an earlier build is compacted, with any journal that it has" {
  (file, has_journal) =
    each((table_with_no_ledger, false), (table_with_no_ledger, true), (table_with_a_ledger, false))
  with_table(() => {
    write_file("db/t.slots", file)
    if has_journal { write_file("db/t.journal", journal_with_no_fingerprint) }
    rows = printed("db scan t")

    // It has the header, three pages, the long value and a ledger. So a table that has no ledger
    // yet wouldn't shrink by losing its free slot.
    before = if has_journal { table_with_a_ledger.size } else { file.size }
    expect printed("db compact t --dry-run") == file_bytes(before, 6 * 512)
    expect printed("db compact t") == file_bytes(before, 6 * 512)
    expect printed("db scan t") == rows and printed("db check t") == "ok\n"
    expect table_file().size == 6 * 512 and read_file_bytes("db/t.journal") is none
  })
}
