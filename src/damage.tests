// Commands on a damaged table, on a simulated machine.
import server/scenarios { CommandResult, run_command, write_file }
import ./commands { printed, refusal, succeed, table_file, with_table }
import ./samples { noise }

with scenarios

test "a damaged slot exits with 3, and gives no row" {
  with_table(() => {
    succeed("db put t k value")
    var file = table_file()
    file[530] ^= 1
    write_file("db/t.slots", file)
    for command in ["db get t k", "db put t k new", "db load t"] {
      expect run_command(command, "k\tnew\nno tab\n")
        == refusal(3, "the table is damaged: slot 1 has the wrong checksum")
    }
  })
}

test "a scan prints the rows that come before the damage" {
  with_table(() => {
    succeed("db put t a first")
    succeed("db put t b", noise(600))
    write_file("db/t.slots", table_file()[..3 * 512])
    expect run_command("db scan t") == CommandResult {
      ..refusal(3, "the table is damaged: its file ends before slot 3 does"),
      stdout: "a\tfirst\n",
    }
  })
}

test "a slot that's put back to an older version exits with 3, and gives no row" {
  with_table(() => {
    succeed("db put t k old")
    earlier = table_file()
    succeed("db put t k new")
    write_file("db/t.slots", concat([
      table_file()[..512],
      earlier[512..1024],
      table_file()[1024..],
    ]))
    for command in ["db get t k", "db scan t", "db check t", "db put t k old", "db delete t k"] {
      expect run_command(command)
        == refusal(3, "the table is damaged: slot 1 isn't the version that was last written")
    }
  })
}

test "check finds damage in a slot of any kind" {
  with_table(() => {
    for key in ["a", "b"] { succeed("db put t {key}", noise(300, key[0])) }
    for key in ["c", "d"] { succeed("db put t {key}", noise(600)) }
    succeed("db delete t d")
    expect printed("db check t") == "ok\n"

    file = table_file()

    // That's the header, the ledger, three pages, two overflow slots and two free ones.
    expect file.size == 9 * 512
    for slot in 0..9 {
      var damaged = copy file
      damaged[slot * 512 + 511] ^= 1
      write_file("db/t.slots", damaged)
      expect run_command("db check t")
        == refusal(3, "the table is damaged: slot {slot} has the wrong checksum")
    }

    write_file("db/t.slots", file[..file.size - 1])
    expect run_command("db check t")
      == refusal(3, "the table is damaged: its file ends before slot 8 does")
    write_file("db/t.slots", file + [0])
    expect run_command("db check t")
      == refusal(3, "the table is damaged: its file is longer than its header says")
  })
}
