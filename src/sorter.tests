import random
import system { FakeDisk }
import ./samples { Rows, noise }

with Fs, Disk, FileInfo, FileControl = FakeDisk.new()

// Makes a run of each list, and returns the merged rows.
fn merged(batches: [Rows]) -> Rows {
  var runs = Runs("."), batch = Batch(), rows: Rows = []
  for added in batches {
    for (key, value) in added { batch.add(key, value) }
    runs.add(edit batch)
  }

  runs.merge((key, value) => rows.push((copy key, copy value)))
  rows
}

fn stably_sorted(batches: [Rows]) -> Rows { batches.flatten().sorted_by(row => row.0[..]) }

test "a batch gives its rows back as they were added" (added: Rows) {
  var batch = Batch(), rows: Rows = []
  for (key, value) in added { batch.add(key, value) }
  batch.drain((key, value) => rows.push((copy key, copy value)))
  expect rows == added and batch.starts.is_empty() and batch.memory_size() == 0
}

test "merged runs are a stable sort of their rows" (batches: List<Rows>) {
  expect merged(batches) == stably_sorted(batches)
}

test "so are more runs than memory is shared among, with rows longer than a read" {
  set_time_limit(120s)
  var rng = random.new(1)
  batches = List.filled_by(merge_memory / min_read_size + 1, run => {
    List.filled_by(if run % 100 == 0 { 60 } else { rng.below(2) }, _ => {
      key = noise([0, 1, 127, 128, 1500][rng.below(5)], rng.below(4))
      (key, noise(rng.below([3, 200, 3000][rng.below(3)]), rng.below(1000)))
    })
  })

  expect merged(batches) == stably_sorted(batches)
}

test "runs take about the room of their rows, have no name, and give the room back" {
  room = 3000 * 110
  Fs.free_bytes = room
  var runs = Runs("."), batch = Batch()
  for i in 0..3000 { batch.add(noise(8, i), noise(100, i)) }
  runs.add(edit batch)
  expect Fs.free_bytes == 0 and io.list_names(".") == []

  _ = take runs
  io.save("other", noise(room))
}
