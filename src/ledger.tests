import crc
import system { FakeDisk }
import ./creation
import ./samples { noise }
import ./stores { open_to_read, open_to_write }

with Fs, Disk, FileInfo, FileControl = FakeDisk.new()

// What a table's header would hold. With slots of 512 bytes, a leaf covers 124 slots, and a branch
// has 41 children.
data Saved { top: Link? = none, slot_count: SlotId = 2 }

fn Saved.new() -> Saved {
  creation.create("db", "t", 512, "", "first")
  Saved {}
}

fn Saved.open(self, take file: SlotFile) -> Ledger {
  if @top is some(link) { open(file, link) } else { start(file, @slot_count) }
}

fn Saved.reader(self) -> Ledger { @open(open_to_read()) }

// Writes the payload to these slots and to `added` new ones, and returns the ids of them all.
fn Saved.change(edit self, payload: [u8], ids: [SlotId] = [], added: Size = 0) -> List<SlotId> {
  (writer, draft) = open_to_write()
  var slots = @open(draft)
  written = ids + List.filled_by(added, i => SlotId(@slot_count + i))
  @slot_count += added
  for id in written { slots.write(id, payload) }
  @top = slots.save(edit @slot_count)
  expect slots.commit(writer, "") is none
  open_to_read().view().check_file_size(@slot_count)
  written
}

fn put_back(earlier: [u8], id: SlotId) {
  io.open_to_write("db/t.slots").write_at(id * 512, earlier[id * 512..(id + 1) * 512])
}

test "the first change starts a ledger, from the slots that are there" {
  var saved = Saved()
  expect saved.reader().read(1).starts_with("first")
  expect saved.reader().ledger_slots(2) == []

  _ = saved.change("added", added: 1)
  expect saved.reader().ledger_slots(saved.slot_count) == [3] and saved.slot_count == 4
  expect saved.reader().read(1).starts_with("first")
  expect saved.reader().read(2).starts_with("added")
}

test "the format, worked by hand" {
  var saved = Saved()
  _ = saved.change("x", added: 123)
  reader = open_to_read()
  file = reader.view()
  (first_leaf, second_leaf, top) = (file.read(125), file.read(126), file.read(127))

  change = u64(1).le_bytes()
  expect second_leaf.starts_with(concat([['L', 0], change, fingerprint(file.read(124)).le_bytes()]))
  expect top.starts_with(concat([
    ['L', 1],
    change,
    u64(125).le_bytes(),
    fingerprint(first_leaf).le_bytes(),
    u64(126).le_bytes(),
    fingerprint(second_leaf).le_bytes(),
  ]))
}

test "slots read back as the ledger grows, by a level at a time or by two at once" {
  // The last slot of the first leaf is 123, and the last under the first branch is 5083.
  steps = each([121, 1, 1, 4956, 1], [122, 1], [1, 5300])
  var saved = Saved(), model = Map<SlotId, Text>()
  for step, added in steps {
    for id in saved.change("step {step}", added: added) { model[id] = "step {step}" }
    var reader = saved.reader()
    own = reader.ledger_slots(saved.slot_count)
    expect (own + model.keys()).sorted() == List.filled_by(saved.slot_count - 2, i => i + 2)
    for id, payload in model { expect reader.read(id).starts_with(payload) }
  }
}

test "a slot that's put back is refused, with or without the ledger's slots above it" {
  var saved = Saved()
  _ = saved.change("old", added: 5200)
  earlier = io.read("db/t.slots")
  _ = saved.change("new", [200])

  later = io.read("db/t.slots")
  changed = List
    .filled_by(saved.slot_count, id => id)
    .filter(id => earlier[id * 512..(id + 1) * 512] != later[id * 512..(id + 1) * 512])
  [slot, leaf, branch, top] = changed else panic("a change writes one path of the ledger")

  for id in [slot, leaf, branch] {
    put_back(earlier, id)
    expect saved.reader().read(200) fails Damaged {
      problem: "slot {id} isn't the version that was last written",
    }

    expect saved.reader().read(5190).starts_with("old")
  }

  put_back(earlier, top)
  expect saved.reader() fails Damaged {
    problem: "its header and slot {top} are from different versions of it",
  }
}

test "an older header is refused, even if every other slot is as it was then" {
  var saved = Saved()
  _ = saved.change("same", [1])
  older = copy saved
  _ = saved.change("same", [1])
  expect older.reader() fails Damaged { .. }
}

test "two versions of a slot are told apart, even if they have the same checksum" {
  [was, now] = [1, 2].map(seed => noise(99, seed) + crc.crc32c(0, noise(99, seed)).le_bytes())
    else panic("there are two")
  expect layout.seal(1, was, 512)[..4] == layout.seal(1, now, 512)[..4]

  var saved = Saved()
  _ = saved.change(was, [1])
  earlier = io.read("db/t.slots")
  _ = saved.change(now, [1])
  put_back(earlier, 1)
  expect saved.reader().read(1) fails Damaged { .. }
}

test "a reader keeps few nodes however many slots it reads, and still checks each" {
  set_time_limit(120s)
  var saved = Saved()
  ids = saved.change("old", added: 9000)
  earlier = io.read("db/t.slots")
  _ = saved.change("new", ids: [ids[0]])
  put_back(earlier, ids[0])

  var reader = saved.reader()
  for i in reverse 50..ids.size by 50 {
    expect reader.read(ids[i]).starts_with("old") and reader.nodes.size <= 64 + 1
  }

  expect reader.read(ids[0]) fails Damaged { .. }
  expect reader.ledger_slots(saved.slot_count).size == saved.slot_count - 2 - ids.size
}
