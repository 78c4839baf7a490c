// What the stats command prints about a table.
import ./layout { Layout }
import ./pager { Header }

pub fn text(sizes: Layout, header: Header) -> Text {
  counts = header.counts
  file_bytes = header.slot_count * sizes.slot_size
  saved = counts.row_bytes - file_bytes
  share = if saved > 0 { " ({saved * 100 / counts.row_bytes}%)" } else { "" }

  // The header takes one slot, and the ledger takes all of those that it doesn't count.
  ledger_slots = header.slot_count - 1 - counts.pages - counts.overflow_slots - counts.free_slots
  """
    rows: {counts.rows}
    row bytes: {counts.row_bytes}
    file bytes: {file_bytes}
    bytes saved: {saved}{share}
    page size: {sizes.page_size}
    slot size: {sizes.slot_size}
    pages: {counts.pages}
    overflow slots: {counts.overflow_slots}
    free slots: {counts.free_slots}
    ledger slots: {ledger_slots}
    margin edits: {counts.margin_edits}
    recompressions: {counts.recompressions}
    failed recompressions: {counts.failed_recompressions}
    splits: {counts.splits}
    merges: {counts.merges}
    slack: {header.slack.size}
    max slack: {header.slack.limit}
    """
}
