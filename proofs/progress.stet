// Why blending a plan's pixels a piece at a time, in any order, from their sources as they were at
// first, keeps the rules. A piece may be a whole row.
part of layer_blend

// A paste, with the pieces of it that have been blended.
spec data Progress { paste: Paste, pieces: [Piece] }

spec fn Piece.has(self, x: Int, row: Int) -> Bool { row == @row and @x <= x < @x + @width }

spec fn Progress.has(self, x: Int, row: Int) -> Bool {
  opaque
  any piece in @pieces { piece.has(x, row) }
}

spec fn Progress.plus(self, piece: Piece) -> Progress {
  opaque

  claim identical(result.paste, @paste)
  claim every row: Int {
    every x: Int { result.has(x, row) == (@has(x, row) or piece.has(x, row)) }
  }

  Progress { paste: @paste, pieces: @pieces + [piece] }
}

// The piece is in the plan, and none of it has been blended.
spec fn Progress.lacks(self, plan: Plan, piece: Piece) -> Bool {
  piece.row < plan.height
    and piece.x + piece.width <= plan.width
    and every x in piece.x..piece.x + piece.width { not @has(x, piece.row) }
}

spec fn whole_row(plan: Plan, row: Size) -> Piece { Piece { x: 0, row, width: plan.width } }

// The rows above `row` have been blended, and no others.
spec fn Progress.has_rows_above(self, plan: Plan, row: Int) -> Bool {
  every r in 0..plan.height {
    every x in 0..plan.width { @has(x, r) == (r < row) }
  }
}

spec fn will_change(paste: Paste, x: Int, y: Int) -> Bool {
  paste.wanted(x, y) != paste.pixel(paste.before, x, y)
}

spec fn is_planned(paste: Paste, plan: Plan) -> Bool {
  is_sound(paste.request.destination, 4, paste.before.size)
    and not erases_opaque(paste.request.recipe)
    and plan.is_for(paste.request, paste.mask, paste.before.size, paste.source.size)
}

// A pixel that has been blended is new, and `rect` holds it if it changed. Any other is as it was.
spec fn Progress.shows_at(self, plan: Plan, now: [u8], rect: Rect, x: Int, row: Int) -> Bool {
  (column, y) = (plan.x + x, plan.y + row)
  if not @has(x, row) {
    return @paste.pixel(now, column, y) == @paste.pixel(@paste.before, column, y)
  }

  @paste.pixel(now, column, y) == @paste.wanted(column, y)
    and (holds(rect, column, y) or not will_change(@paste, column, y))
}

spec fn is_in_row(plan: Plan, row: Int, i: Int) -> Bool {
  0 <= i - plan.destination.position(row) < 4 * plan.width
}

// Only the bytes of the pixels that have been blended have changed.
spec fn Progress.keeps_rest(self, plan: Plan, now: [u8]) -> Bool {
  now.size == @paste.before.size and every i in 0..now.size {
    now[i] == @paste.before[i] or any row in 0..plan.height {
      is_in_row(plan, row, i) and @has((i - plan.destination.position(row)) / 4, row)
    }
  }
}

spec fn is_within(rect: Rect, plan: Plan) -> Bool {
  plan.x <= rect.x < rect.x + rect.width <= plan.x + plan.width
    and plan.y <= rect.y < rect.y + rect.height <= plan.y + plan.height
}

spec fn column_changes(paste: Paste, plan: Plan, x: Int) -> Bool {
  any y in plan.y..plan.y + plan.height { will_change(paste, x, y) }
}

spec fn row_changes(paste: Paste, plan: Plan, y: Int) -> Bool {
  any x in plan.x..plan.x + plan.width { will_change(paste, x, y) }
}

spec fn is_tight(paste: Paste, plan: Plan, rect: Rect) -> Bool {
  if rect == nothing { return true }
  is_within(rect, plan)
    and column_changes(paste, plan, rect.x)
    and column_changes(paste, plan, rect.x + rect.width - 1)
    and row_changes(paste, plan, rect.y)
    and row_changes(paste, plan, rect.y + rect.height - 1)
}

// What holds between one piece and the next.
spec fn Progress.shows(self, plan: Plan, now: [u8], rect: Rect) -> Bool {
  opaque

  claim if result { rect == nothing or is_within(rect, plan) }

  is_planned(@paste, plan)
    and @keeps_rest(plan, now)
    and is_tight(@paste, plan, rect)
    and every row in 0..plan.height {
      every x in 0..plan.width { @shows_at(plan, now, rect, x, row) }
    }
}

spec fn Progress.is_complete(self, plan: Plan) -> Bool { @has_rows_above(plan, plan.height) }

spec fn is_finished(paste: Paste, after: [u8], rect: Rect) -> Bool {
  paste.is_drawn(after)
    and paste.is_contained(after)
    and paste.ignores_transparent(after)
    and paste.follows_formula(after)
    and paste.keeps_formats(after)
    and paste.does_no_harm(after)
    and paste.is_smallest(rect, after)
}

// `top` has the source pixels that land on the piece, as they were before the call.
spec fn is_source_of(top: Source, paste: Paste, plan: Plan, piece: Piece) -> Bool {
  opaque
  every i in 0..piece.width {
    top.pixel(i) == paste.top(plan.x + piece.x + i, plan.y + piece.row)
  }
}

proof fn begins(paste: Paste, plan: Plan, destination_end: Int, source_end: Int) {
  require destination_end <= paste.before.size, source_end <= paste.source.size
  require is_sound(paste.request.destination, 4, destination_end),
    not erases_opaque(paste.request.recipe)
  require plan.is_for(paste.request, paste.mask, destination_end, source_end)
  claim Progress { paste, pieces: [] }.shows(plan, paste.before, nothing)
}

// Blending one more piece, from the source as it was at first, is progress.
proof fn advances(
  progress: Progress,
  plan: Plan,
  piece: Piece,
  was: [u8],
  now: [u8],
  top: Source,
  levels: [u8]?,
  span: Span?,
  rect: Rect,
) {
  spec paste = progress.paste
  spec to = plan.destination.position(piece.row) + 4 * piece.x
  spec end = to + 4 * piece.width
  spec left = plan.x + piece.x
  spec y = plan.y + piece.row

  require progress.shows(plan, was, rect),
    progress.lacks(plan, piece),
    is_source_of(top, paste, plan, piece)
  require now.size == was.size,
    0 <= to,
    end <= now.size,
    left + piece.width <= largest_size,
    y < largest_size
  require every i in 0..piece.width { level_of(levels, i) == paste.level(left + i, y) }
  require is_blended(
    now[to..end],
    was[to..end],
    top,
    levels,
    paste.request.recipe,
    paste.request.opacity,
  )
  require is_change(span, now[to..end], was[to..end], piece.width)
  require every i in 0..now.size { to <= i < end or now[i] == was[i] }

  claim progress.plus(piece).shows(plan, now, grown(rect, span, left, y))

  spec larger = grown(rect, span, left, y)
  prove every x in left..left + piece.width {
    pixel_at(was[to..end], 4 * (x - left)) == paste.pixel(paste.before, x, y)
      and pixel_at(now[to..end], 4 * (x - left)) == paste.pixel(now, x, y)
      and paste.pixel(now, x, y) == paste.wanted(x, y)
  } by {
    prove progress.shows_at(plan, was, rect, x - plan.x, piece.row)
    prove top.pixel(x - left) == paste.top(x, y)
  }

  prove every row in 0..plan.height {
    every x in 0..plan.width { progress.plus(piece).shows_at(plan, now, larger, x, row) }
  } by {
    prove progress.shows_at(plan, was, rect, x, row)
    if not piece.has(x, row) {
      prove paste.pixel(now, plan.x + x, plan.y + row) == paste.pixel(was, plan.x + x, plan.y + row)
    }
  }
}

proof fn rows_are_apart(layout: Layout) {
  require layout.stride >= 4 * layout.width >= 0
  claim every a in 0..layout.height {
    every b in a + 1..layout.height {
      row_start(layout, a) + 4 * layout.width <= row_start(layout, b)
    }
  }
}

proof fn finishes(progress: Progress, plan: Plan, now: [u8], rect: Rect) {
  spec paste = progress.paste
  spec layout = paste.request.destination

  require progress.shows(plan, now, rect), progress.is_complete(plan)

  claim is_finished(paste, now, rect)

  prove every y in 0..layout.height {
    every x in 0..layout.width { is_right(paste, now, rect, x, y) }
  } by {
    pixel_is_right(progress, plan, now, rect, x, y)
  }

  prove every i in 0..now.size { now[i] == paste.before[i] or paste.is_reached(i) } by {
    if range_list(0, plan.height).find_where(row => is_in_row(plan, row, i)) is some(row) {
      spec x = plan.x + (i - plan.destination.position(row)) / 4
      prove reaches(paste.request, paste.mask, x, plan.y + row)
    }
  }

  prove paste.is_smallest(rect, now)
  has_colors(paste, now)
}

// What's proved of `Recipe.blend` holds for each pixel that was drawn.
proof fn has_colors(paste: Paste, now: [u8]) {
  spec layout = paste.request.destination
  spec recipe = paste.request.recipe

  require paste.is_drawn(now), not erases_opaque(recipe)

  claim paste.follows_formula(now) and paste.keeps_formats(now) and paste.does_no_harm(now)

  prove every y in 0..layout.height {
    every x in 0..layout.width {
      paste.gives(x, y, paste.pixel(now, x, y))
        and keeps_format(
          recipe.destination,
          paste.pixel(paste.before, x, y),
          paste.pixel(now, x, y),
        )
        and is_harmless(recipe, paste.pixel(paste.before, x, y), paste.pixel(now, x, y))
    }
  } by {
    spec coverage = coverage_of(paste.level(x, y), paste.request.opacity)
    blend_follows_formula(recipe, paste.top(x, y), paste.pixel(paste.before, x, y), coverage)
    blend_is_harmless(recipe, paste.top(x, y), paste.pixel(paste.before, x, y), coverage)
    blend_keeps_format(recipe, paste.top(x, y), paste.pixel(paste.before, x, y), coverage)
  }
}

spec fn is_right(paste: Paste, now: [u8], rect: Rect, x: Int, y: Int) -> Bool {
  paste.pixel(now, x, y) == paste.wanted(x, y)
    and (holds(rect, x, y) or not will_change(paste, x, y))
    and (not is_transparent(paste.request.recipe.source, paste.top(x, y))
      or not will_change(paste, x, y))
}

proof fn pixel_is_right(progress: Progress, plan: Plan, now: [u8], rect: Rect, x: Int, y: Int) {
  spec paste = progress.paste
  spec layout = paste.request.destination

  require progress.shows(plan, now, rect), progress.is_complete(plan)
  require has_pixel(layout, x, y)

  claim is_right(paste, now, rect, x, y)

  // A pixel that the request doesn't reach shares no byte with a row that it does.
  rows_are_apart(layout)
}
