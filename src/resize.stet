// The sizes and the slack that a compaction gives a table.
import ./layout { Layout, PageSize, SlotSize }
import ./slack { Slack }
import ./tables

// The sizes that were asked for.
pub data Request {
  page_size: PageSize? = none,
  slot_size: SlotSize? = none,
  max_slack: Size? = none,
}

pub table Problem | message: Str {
  slot_too_large  | "--slot-size can be at most half of --page-size"
  too_much_slack  | "--max-slack can be at most --page-size less --slot-size"
}

pub fn Request.apply(self, sizes: Layout, slack: Slack) -> (Layout, Slack) {
  spec page = @page_size else sizes.page_size
  spec slot = @slot_size else sizes.slot_size

  // It refuses just what `create` would.
  claim fails == (slot * 2 > page or (@max_slack else 0) > page - slot)
  claim if succeeds { result.0.page_size == page and result.0.slot_size == slot }

  // A limit that isn't given keeps its share of the page, as far as the slot leaves room for it.
  claim if succeeds {
    result.1.limit == (@max_slack else min(slack.limit * page / sizes.page_size, page - slot))
  }

  // What has been learned only holds for the same page and slot.
  claim if succeeds {
    result.1.size == if result.0 == sizes { min(slack.size, result.1.limit) } else { 0 }
  }

  // No table gets a header that would be taken for damage.
  claim if succeeds { result.1.limit <= result.0.page_size - result.0.slot_size }

  // Asking for nothing changes nothing.
  claim if self == Request {} and slack.limit <= page - slot {
    succeeds and result.0 == sizes and result.1 == slack
  }

  (page_size, slot_size) = (@page_size else sizes.page_size, @slot_size else sizes.slot_size)
  if slot_size * 2 > page_size { fail Problem.slot_too_large }
  new_sizes = Layout { page_size, slot_size }

  highest = tables.highest_slack_limit(new_sizes)
  limit = @max_slack else min(slack.limit * page_size / sizes.page_size, highest)
  if limit > highest { fail Problem.too_much_slack }
  (
    new_sizes,
    if new_sizes == sizes { slack.with_limit(limit) } else { tables.new_slack(new_sizes, limit) },
  )
}
