// Why no row of an unflipped picture lands on a later one's source, in `scroll_within`'s order.
part of layer_blend

spec fn moves_back(plan: Plan, row: Int) -> Bool {
  plan.destination.position(row) <= plan.source.position(row)
}

// Of the rows that move back, those above `above` have been blended. Of the rest, those from
// `below` down have.
spec fn Progress.has_moved(self, plan: Plan, above: Int, below: Int) -> Bool {
  every row in 0..plan.height {
    every x in 0..plan.width {
      @has(x, row) == if moves_back(plan, row) { row < above } else { row >= below }
    }
  }
}

// Just the rows that come before this one have been blended.
spec fn Progress.is_at_row(self, plan: Plan, row: Int) -> Bool {
  if moves_back(plan, row) {
    @has_moved(plan, row, plan.height)
  } else {
    @has_moved(plan, plan.height, row + 1)
  }
}

// None of those has landed on this row's source.
proof fn source_is_intact(progress: Progress, plan: Plan, row: Size, now: [u8], rect: Rect) {
  spec paste = progress.paste
  spec from = plan.source.position(row)

  require progress.shows(plan, now, rect), paste.source == paste.before
  require row < plan.height, progress.is_at_row(plan, row)

  claim 0 <= from <= now.size - 4 * plan.width and now.size == paste.source.size
  claim now[from..from + 4 * plan.width] == paste.source[from..from + 4 * plan.width]
}
