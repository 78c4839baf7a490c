import system { FakeDisk }
import ./stores { open_to_read, open_to_write }

with Fs, Disk, FileInfo, FileControl = FakeDisk.new()

const small = Layout { page_size: 1024, slot_size: 512 }

test "changed pages are saved, even those that left the cache" {
  create("db", "t", small, Slack(0, 1))
  (writer, draft) = open_to_write()
  var pages = Pager(draft, cache_size: each(0, 2048, 1 << 20))
  empty = copy pages.page(1)
  for _ in 0..4 { _ = pages.add_page(empty) }
  for key in ["a", "b"] {
    for id in 1..=5 {
      expect pages.edit_in_margin(id, Edit { key, value: "{key}{id}".bytes })
    }
  }

  expect pages.commit(writer) is none

  var reader = Pager(open_to_read())
  expect reader.header.slot_count == 7 and reader.header.counts.pages == 5
  for key in ["a", "b"] {
    for id in 1..=5 { expect reader.page(id).entries.get(key) == "{key}{id}".bytes }
  }

  expect reader.page(each(0, 6, 7)) fails Damaged { .. }
}

test "a header with impossible sizes is damage" {
  (slot_size, slack_limit) = each((1024, 0), (512, 513))
  header = Header { page_size: 1024, slack: Slack(slack_limit, 1) }
  creation.create("db", "t", slot_size, bytes.encode(header), [])
  expect Pager(open_to_read()) fails Damaged { problem: "its header has impossible sizes" }
}
