import system { FakeDisk }

with Fs, Disk, FileInfo, FileControl = FakeDisk.new()

const small = Layout { page_size: 1024, slot_size: 512 }

test "changed pages are saved, even those that left the cache" {
  create("db", "t", small, Slack(0, 1))
  var writer = Pager(slot_file.open_to_write("db", "t"), cache_size: each(0, 2048, 1 << 20))
  empty = copy writer.page(1)
  for _ in 0..4 { _ = writer.add_page(empty) }
  for key in ["a", "b"] {
    for id in 1..=5 {
      expect writer.edit_in_margin(id, Edit { key, value: "{key}{id}".bytes })
    }
  }

  expect writer.commit() is none

  var reader = Pager(slot_file.open_to_read("db", "t"))
  expect reader.header.slot_count == 7 and reader.header.counts.pages == 5
  for key in ["a", "b"] {
    for id in 1..=5 { expect reader.page(id).entries.get(key) == "{key}{id}".bytes }
  }

  expect reader.page(each(0, 6, 7)) fails Damaged { .. }
}
