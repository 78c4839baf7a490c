// The sizes and the slack that a compaction gives a table.
import ./layout { Layout, PageSize, SlotSize }
import ./slack { Slack }

// The sizes that were asked for.
pub data Request {
  page_size: PageSize? = none,
  slot_size: SlotSize? = none,
  max_slack: Size? = none,
}

pub fn Request.apply(self, sizes: Layout, learned: Slack) -> (Layout, Slack) {
  spec page = @page_size else sizes.page_size
  spec slot = @slot_size else sizes.slot_size

  // It refuses just what `create` would.
  claim fails == (slot * 2 > page or (@max_slack else 0) > page - slot)
  claim if succeeds { result.0.page_size == page and result.0.slot_size == slot }

  // A limit that isn't given keeps its share of the page, as far as the slot leaves room for it.
  claim if succeeds {
    result.1.limit == (@max_slack else min(learned.limit * page / sizes.page_size, page - slot))
  }

  // What has been learned only holds for the same page and slot.
  claim if succeeds {
    result.1.size == if result.0 == sizes { min(learned.size, result.1.limit) } else { 0 }
  }

  // No table gets a header that would be taken for damage.
  claim if succeeds { result.1.limit <= result.0.page_size - result.0.slot_size }

  // Asking for nothing changes nothing.
  claim if self == Request {} and learned.limit <= page - slot {
    succeeds and result.0 == sizes and result.1 == learned
  }

  (page_size, slot_size) = (@page_size else sizes.page_size, @slot_size else sizes.slot_size)
  if layout.mismatch(page_size, slot_size, @max_slack else 0) is some(mismatch) { fail mismatch }

  new_sizes = Layout { page_size, slot_size }
  same_share = learned.limit * page_size / sizes.page_size
  limit = @max_slack else min(same_share, new_sizes.highest_slack_limit())
  (
    new_sizes,
    if new_sizes == sizes { learned.with_limit(limit) } else { slack.initial(new_sizes, limit) },
  )
}
