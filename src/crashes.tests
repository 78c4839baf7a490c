// Kills, power cuts, failing disks and commands that overlap, on a simulated machine.
import tasks
import server/scenarios { check_all_or_nothing, check_concurrent, run_command }
import ./commands { succeed, with_machine, with_table }
import ./lines
import ./samples { noise, repetitive }

with scenarios

const reads: List<Text> = ["db scan t", "db stats t", "db check t"]

fn rows(keys: [Str], size: Size) -> List<u8> {
  var text = List<u8>()
  for key in keys { lines.put_row(edit text, key, noise(size, key[0]), :escaped) }
  text
}

// The table has two leaves under a root, and a value in overflow slots.
fn with_rows(scene: fn()) {
  with_table(() => {
    succeed("db load t", rows(["a", "b", "c"], 200) + rows(["d"], 700))
    scene()
  })
}

test "whatever fails, an edit in a margin is made or isn't" {
  set_time_limit(120s)
  with_rows(() => check_all_or_nothing("db put t e small", reads: reads))
}

test "whatever fails, a recompression is made or isn't" {
  set_time_limit(120s)
  with_rows(() => check_all_or_nothing("db put t c", repetitive(900), reads: reads))
}

test "whatever fails, a load that splits pages and grows the file is whole or absent" {
  set_time_limit(120s)
  with_rows(
    () => check_all_or_nothing("db load t", rows(["aa", "bb", "e", "f"], 400), reads: reads)
  )
}

test "whatever fails, a delete that merges pages is whole or absent" {
  set_time_limit(120s)
  with_rows(() => check_all_or_nothing("db delete t a c d", reads: reads))
}

test "whatever fails, a table is made whole or not at all" {
  set_time_limit(120s)
  with_machine(() => check_all_or_nothing("db create t", reads: reads))
}

test "whatever fails, the change that starts a table's ledger is made or isn't" {
  set_time_limit(120s)
  with_table(() => { check_all_or_nothing("db put t a first", reads: reads) })
}

table Command | arguments: Str {
  put         | "db put t a new"
  delete      | "db delete t a c d"
  scan        | "db scan t"
  create      | "db create u"
}

test "two commands at once act as if one ran after the other" {
  set_time_limit(120s)
  (first, second) = (each(Command.all), each(Command.all))
  with_rows(() => check_concurrent(first.arguments, second.arguments, reads: reads))
}

test "no row is lost when several writers run at once" {
  keys = ["x", "y", "z"]
  with_rows(() => {
    simulate(only: [], () => {
      _ = tasks.map_index(3, i => { succeed("db load t", rows([keys[i]], 400)) })
    })

    expect run_command("db scan t --from x").stdout.bytes == rows(keys, 400)
    expect run_command("db check t").stdout == "ok\n"
  })
}

// The table has free slots too.
fn with_room_to_spare(scene: fn()) {
  with_rows(() => {
    succeed("db load t", rows(["e", "f"], 700))
    succeed("db delete t e f")
    scene()
  })
}

test "whatever fails, a compaction is made or isn't" {
  set_time_limit(120s)
  with_room_to_spare(() => check_all_or_nothing("db compact t", reads: reads))
}

test "a compaction and another command at once act as if one ran after the other" {
  set_time_limit(120s)
  (compact, other) = (
    "db compact t",
    each(
      "db compact t",
      "db put t a new",
      "db delete t a c d",
      "db scan t",
      "db compact t --dry-run",
    ),
  )
  (first, second) = each((compact, other), (other, compact))
  with_room_to_spare(() => check_concurrent(first, second, reads: reads))
}

test "no row is lost when several writers and compactions run at once" {
  set_time_limit(120s)
  keys = ["x", "y"]
  with_room_to_spare(() => {
    before = run_command("db scan t").stdout
    simulate(only: [], () => {
      _ = tasks.map_index(4, i => {
        outcome = if i % 2 == 0 {
          run_command("db compact t")
        } else {
          run_command("db load t", rows([keys[i / 2]], 400))
        }

        expect outcome.exit_code == 0
      })
    })

    expect run_command("db scan t --to x").stdout == before
    expect run_command("db scan t --from x").stdout.bytes == rows(keys, 400)
    expect run_command("db check t").stdout == "ok\n"
  })
}

test "whatever fails, a table gets all of its new sizes or none" {
  set_time_limit(120s)
  with_room_to_spare(() => check_all_or_nothing("db compact t --slot-size 1024", reads: reads))
}

test "whatever fails, a table with no rows is compacted or isn't" {
  set_time_limit(120s)
  with_rows(() => {
    succeed("db delete t a b c d")
    check_all_or_nothing("db compact t", reads: reads)
  })
}
