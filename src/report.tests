import ./pager
import ./slack { Slack }

test "each number is printed under its own name" {
  var slack = Slack(700, 32)
  for _ in 0..2 { slack.record(has_failed: true) }
  counts = pager.Counts {
    rows: 101,
    row_bytes: 40_000,
    pages: 11,
    overflow_slots: 5,
    free_slots: 2,
    margin_edits: 90,
    recompressions: 23,
    failed_recompressions: 7,
    splits: 12,
    merges: 3,
  }

  header = Header { page_size: 2048, slot_count: 20, slack, counts }
  expect text(Layout { page_size: 2048, slot_size: 512 }, header) == """
    rows: 101
    row bytes: 40000
    file bytes: 10240
    bytes saved: 29760 (74%)
    page size: 2048
    slot size: 512
    pages: 11
    overflow slots: 5
    free slots: 2
    ledger slots: 1
    margin edits: 90
    recompressions: 23
    failed recompressions: 7
    splits: 12
    merges: 3
    slack: 32
    max slack: 700
    """
}
