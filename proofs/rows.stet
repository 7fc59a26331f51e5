// Why blending a plan's rows one at a time, in any order that spares their sources, keeps the
// rules.
part of layer_blend

spec fn moves_back(plan: Plan, row: Int) -> Bool {
  plan.destination.position(row) <= plan.source.position(row)
}

spec fn will_change(paste: Paste, x: Int, y: Int) -> Bool {
  paste.wanted(x, y) != paste.pixel(paste.before, x, y)
}

spec fn is_planned(paste: Paste, plan: Plan) -> Bool {
  is_sound(paste.request.destination, 4, paste.before.size)
    and not erases_opaque(paste.request.recipe)
    and plan.is_for(paste.request, paste.mask, paste.before.size, paste.source.size)
}

// The row has its new pixels, and `rect` holds those that changed.
spec fn is_row_done(paste: Paste, plan: Plan, row: Int, now: [u8], rect: Rect) -> Bool {
  y = plan.y + row
  every x in plan.x..plan.x + plan.width {
    paste.pixel(now, x, y) == paste.wanted(x, y)
      and (holds(rect, x, y) or not will_change(paste, x, y))
  }
}

spec fn is_in_row(plan: Plan, row: Int, i: Int) -> Bool {
  0 <= i - plan.destination.position(row) < 4 * plan.width
}

// Only the bytes of the rows that are done have changed.
spec fn keeps_rest(paste: Paste, plan: Plan, done: [Bool], now: [u8]) -> Bool {
  now.size == paste.before.size and every i in 0..now.size {
    now[i] == paste.before[i] or any row in 0..done.size { done[row] and is_in_row(plan, row, i) }
  }
}

spec fn is_within(rect: Rect, plan: Plan) -> Bool {
  plan.x <= rect.x < rect.x + rect.width <= plan.x + plan.width
    and plan.y <= rect.y < rect.y + rect.height <= plan.y + plan.height
}

spec fn column_changes(paste: Paste, plan: Plan, x: Int) -> Bool {
  any y in plan.y..plan.y + plan.height { will_change(paste, x, y) }
}

spec fn row_changes(paste: Paste, plan: Plan, y: Int) -> Bool {
  any x in plan.x..plan.x + plan.width { will_change(paste, x, y) }
}

spec fn is_tight(paste: Paste, plan: Plan, rect: Rect) -> Bool {
  if rect == nothing { return true }
  is_within(rect, plan)
    and column_changes(paste, plan, rect.x)
    and column_changes(paste, plan, rect.x + rect.width - 1)
    and row_changes(paste, plan, rect.y)
    and row_changes(paste, plan, rect.y + rect.height - 1)
}

// What holds between one row and the next. `done` has an item for each row.
spec fn is_under_way(paste: Paste, plan: Plan, done: [Bool], now: [u8], rect: Rect) -> Bool {
  opaque

  claim if result { rect == nothing or is_within(rect, plan) }

  is_planned(paste, plan)
    and done.size == plan.height
    and keeps_rest(paste, plan, done, now)
    and is_tight(paste, plan, rect)
    and every row in 0..done.size {
      if done[row] { is_row_done(paste, plan, row, now, rect) }
    }
}

spec fn is_finished(paste: Paste, after: [u8], rect: Rect) -> Bool {
  paste.is_drawn(after)
    and paste.is_contained(after)
    and paste.ignores_transparent(after)
    and paste.follows_formula(after)
    and paste.keeps_formats(after)
    and paste.does_no_harm(after)
    and paste.is_smallest(rect, after)
}

proof fn begins(paste: Paste, plan: Plan, done: [Bool], destination_end: Int, source_end: Int) {
  require destination_end <= paste.before.size, source_end <= paste.source.size
  require is_sound(paste.request.destination, 4, destination_end),
    not erases_opaque(paste.request.recipe)
  require plan.is_for(paste.request, paste.mask, destination_end, source_end)
  require done.size == plan.height, every row in 0..done.size { not done[row] }
  claim is_under_way(paste, plan, done, paste.before, nothing)
}

// No row that's done has landed on this row's source, if they went in `blend_within`'s order.
proof fn source_is_intact(paste: Paste, plan: Plan, done: [Bool], row: Int, now: [u8], rect: Rect) {
  spec from = plan.source.position(row)

  require is_under_way(paste, plan, done, now, rect), paste.source == paste.before
  require 0 <= row < plan.height, done.size == plan.height
  require every r in 0..plan.height {
    done[r]
      == if moves_back(plan, row) {
        r < row and moves_back(plan, r)
      } else {
        r > row or moves_back(plan, r)
      }
  }

  claim 0 <= from <= now.size - 4 * plan.width and now.size == paste.source.size
  claim now[from..from + 4 * plan.width] == paste.source[from..from + 4 * plan.width]
}

// Blending one more row, from the source as it was at first, keeps the work under way.
proof fn advances(
  paste: Paste,
  plan: Plan,
  done: [Bool],
  row: Size,
  was: [u8],
  now: [u8],
  source: Source,
  levels: [u8]?,
  span: Span?,
  rect: Rect,
) {
  spec to = plan.destination.position(row)
  spec size = 4 * plan.width
  spec y = plan.y + row

  require is_under_way(paste, plan, done, was, rect), row < done.size, not done[row]
  require now.size == was.size, 0 <= to <= now.size - size, y <= 1 << 56
  require every x in 0..plan.width { level_of(levels, x) == paste.level(plan.x + x, y) }
  require every x in 0..plan.width { source.pixel(x) == paste.top(plan.x + x, y) }
  require is_blended(
    now[to..to + size],
    was[to..to + size],
    source,
    levels,
    paste.request.recipe,
    paste.request.opacity,
  )
  require is_change(span, now[to..to + size], was[to..to + size], plan.width)
  require every i in 0..now.size { to <= i < to + size or now[i] == was[i] }

  claim is_under_way(paste, plan, done.with_item_at(row, true), now, grown(rect, span, plan.x, y))

  spec larger = grown(rect, span, plan.x, y)
  prove every x in plan.x..plan.x + plan.width {
    pixel_at(was[to..to + size], 4 * (x - plan.x)) == paste.pixel(paste.before, x, y)
      and pixel_at(now[to..to + size], 4 * (x - plan.x)) == paste.pixel(now, x, y)
  }

  prove every x in plan.x..plan.x + plan.width { paste.top(x, y) == source.pixel(x - plan.x) }
  prove is_row_done(paste, plan, row, now, larger)

  prove every r in 0..done.size {
    if done[r] { is_row_done(paste, plan, r, now, larger) }
  } by {
    prove every x in plan.x..plan.x + plan.width {
      paste.pixel(now, x, plan.y + r) == paste.pixel(was, x, plan.y + r)
    }
  }
}

proof fn rows_are_apart(layout: Layout) {
  require layout.stride >= 4 * layout.width >= 0
  claim every a in 0..layout.height {
    every b in a + 1..layout.height {
      row_start(layout, a) + 4 * layout.width <= row_start(layout, b)
    }
  }
}

proof fn finishes(paste: Paste, plan: Plan, done: [Bool], now: [u8], rect: Rect) {
  spec layout = paste.request.destination

  require is_under_way(paste, plan, done, now, rect), every row in 0..done.size { done[row] }

  claim is_finished(paste, now, rect)

  prove every y in 0..layout.height {
    every x in 0..layout.width { is_right(paste, now, rect, x, y) }
  } by {
    pixel_is_right(paste, plan, done, now, rect, x, y)
  }

  prove every i in 0..now.size { now[i] == paste.before[i] or paste.is_reached(i) } by {
    if range_list(0, done.size).find_where(row => is_in_row(plan, row, i)) is some(row) {
      spec x = plan.x + (i - plan.destination.position(row)) / 4
      prove reaches(paste.request, paste.mask, x, plan.y + row)
    }
  }

  prove paste.is_smallest(rect, now)
  has_colors(paste, now)
}

// What's proved of `Recipe.blend` holds for each pixel that was drawn.
proof fn has_colors(paste: Paste, now: [u8]) {
  spec layout = paste.request.destination
  spec recipe = paste.request.recipe

  require paste.is_drawn(now), not erases_opaque(recipe)

  claim paste.follows_formula(now) and paste.keeps_formats(now) and paste.does_no_harm(now)

  prove every y in 0..layout.height {
    every x in 0..layout.width {
      paste.gives(x, y, paste.pixel(now, x, y))
        and keeps_format(
          recipe.destination,
          paste.pixel(paste.before, x, y),
          paste.pixel(now, x, y),
        )
        and is_harmless(recipe, paste.pixel(paste.before, x, y), paste.pixel(now, x, y))
    }
  } by {
    spec coverage = coverage_of(paste.level(x, y), paste.request.opacity)
    blend_follows_formula(recipe, paste.top(x, y), paste.pixel(paste.before, x, y), coverage)
    blend_is_harmless(recipe, paste.top(x, y), paste.pixel(paste.before, x, y), coverage)
    blend_keeps_format(recipe, paste.top(x, y), paste.pixel(paste.before, x, y), coverage)
  }
}

spec fn is_right(paste: Paste, now: [u8], rect: Rect, x: Int, y: Int) -> Bool {
  paste.pixel(now, x, y) == paste.wanted(x, y)
    and (holds(rect, x, y) or not will_change(paste, x, y))
    and (not is_transparent(paste.request.recipe.source, paste.top(x, y))
      or not will_change(paste, x, y))
}

proof fn pixel_is_right(
  paste: Paste,
  plan: Plan,
  done: [Bool],
  now: [u8],
  rect: Rect,
  x: Int,
  y: Int,
) {
  spec layout = paste.request.destination

  require is_under_way(paste, plan, done, now, rect), every row in 0..done.size { done[row] }
  require has_pixel(layout, x, y)

  claim is_right(paste, now, rect, x, y)

  // A pixel that the request doesn't reach shares no byte with a row that it does.
  rows_are_apart(layout)
}
