// Why blending a plan's pixels a piece at a time, from their sources as they were, keeps the rules.
part of layer_blend

// A paste, with the pieces of it that have been blended.
spec data Progress { paste: Paste, pieces: [Piece] }

spec fn Piece.has(self, x: Int, row: Int) -> Bool { row == @row and @x <= x < @x + @width }

spec fn Progress.has(self, x: Int, row: Int) -> Bool {
  opaque
  any piece in @pieces { piece.has(x, row) }
}

spec fn Progress.plus(self, piece: Piece) -> Progress {
  opaque

  claim identical(result.paste, @paste)
  claim every row: Int {
    every x: Int { result.has(x, row) == (@has(x, row) or piece.has(x, row)) }
  }

  Progress { paste: @paste, pieces: @pieces + [piece] }
}

spec fn Progress.is_at(self, columns: Axis, rows: Axis, turn: Int, done: Int) -> Bool {
  every row in 0..rows.size {
    every x in 0..columns.size { @has(x, row) == is_past(columns, rows, turn, done, x, row) }
  }
}

// The piece is in the plan, and none of it has been blended.
spec fn Progress.lacks(self, plan: Plan, piece: Piece) -> Bool {
  piece.row < plan.height
    and piece.x + piece.width <= plan.width
    and every x in piece.x..piece.x + piece.width { not @has(x, piece.row) }
}

// A pixel that has been blended is new, and `rect` holds it if it changed. Any other is as it was.
spec fn Progress.shows_at(self, plan: Plan, now: [u8], rect: Rect, x: Int, row: Int) -> Bool {
  (column, y) = (plan.x + x, plan.y + row)
  if not @has(x, row) {
    return @paste.pixel(now, column, y) == @paste.pixel(@paste.before, column, y)
  }

  @paste.pixel(now, column, y) == @paste.wanted(column, y)
    and (holds(rect, column, y) or not will_change(@paste, column, y))
}

spec fn all_rows(plan: Plan) -> [Bool] {
  opaque

  claim result.size == plan.height and every row in 0..plan.height { result[row] }

  range_list(0, plan.height).map(_ => true)
}

// What holds between one piece and the next.
spec fn Progress.shows(self, plan: Plan, now: [u8], rect: Rect) -> Bool {
  opaque

  is_planned(@paste, plan)
    and @paste.source == @paste.before
    and @paste.color is none
    and keeps_rest(@paste, plan, all_rows(plan), now)
    and is_tight(@paste, plan, rect)
    and every row in 0..plan.height {
      every x in 0..plan.width { @shows_at(plan, now, rect, x, row) }
    }
}

// `top` has the source pixels that land on the piece, as they were before the call.
spec fn is_source_of(top: [u8], paste: Paste, plan: Plan, piece: Piece) -> Bool {
  opaque
  top.size == 4 * piece.width and every i in 0..piece.width {
    pixel_at(top, 4 * i) == paste.top(plan.x + piece.x + i, plan.y + piece.row)
  }
}

// The same, as they are in `now`.
spec fn is_copied(top: [u8], now: [u8], plan: Plan, piece: Piece) -> Bool {
  opaque
  from = plan.source.position(mirrored(piece.row, plan.height, plan.flip.top_bottom))
  top.size == 4 * piece.width and every i in 0..piece.width {
    pixel_at(top, 4 * i)
      == pixel_at(now, from + 4 * mirrored(piece.x + i, plan.width, plan.flip.left_right))
  }
}

// No pixel that has been blended lies on the piece's source.
spec fn Progress.spares(self, plan: Plan, shift: Point, piece: Piece) -> Bool {
  row = shift.y + mirrored(piece.row, plan.height, plan.flip.top_bottom)
  every i in piece.x..piece.x + piece.width {
    x = shift.x + mirrored(i, plan.width, plan.flip.left_right)
    not (0 <= x < plan.width and 0 <= row < plan.height and @has(x, row))
  }
}

// The source's pixel `x` of row `from` is either a pixel of the plan, or shares no byte with any.
proof fn pixel_is_intact(
  progress: Progress,
  plan: Plan,
  shift: Point,
  now: [u8],
  rect: Rect,
  x: Int,
  from: Int,
) {
  spec at = plan.source.position(from) + 4 * x
  spec is_in_plan = 0 <= x + shift.x < plan.width and 0 <= from + shift.y < plan.height

  require progress.shows(plan, now, rect), rows_line_up(plan, shift.x, shift.y)
  require 0 <= x < plan.width, 0 <= from < plan.height
  require not (is_in_plan and progress.has(x + shift.x, from + shift.y))

  claim pixel_at(now, at) == pixel_at(progress.paste.before, at)

  if range_list(0, plan.height)
        .find_where(row => -4 < at - plan.destination.position(row) < 4 * plan.width)
      is some(row) {
    prove row == from + shift.y and at == plan.destination.position(row) + 4 * (x + shift.x)
  }
}

proof fn piece_is_intact(
  progress: Progress,
  plan: Plan,
  shift: Point,
  piece: Piece,
  now: [u8],
  rect: Rect,
  top: [u8],
) {
  require progress.shows(plan, now, rect), rows_line_up(plan, shift.x, shift.y)
  require progress.lacks(plan, piece),
    progress.spares(plan, shift, piece),
    is_copied(top, now, plan, piece)
  claim is_source_of(top, progress.paste, plan, piece)

  spec from = mirrored(piece.row, plan.height, plan.flip.top_bottom)
  prove every i in 0..piece.width {
    pixel_at(top, 4 * i) == progress.paste.top(plan.x + piece.x + i, plan.y + piece.row)
  } by {
    spec x = mirrored(piece.x + i, plan.width, plan.flip.left_right)
    pixel_is_intact(progress, plan, shift, now, rect, x, from)
  }
}

// Blending one more piece, from the source as it was at first, is progress.
proof fn piece_advances(
  progress: Progress,
  plan: Plan,
  piece: Piece,
  was: [u8],
  now: [u8],
  top: [u8],
  levels: [u8]?,
  span: Span?,
  rect: Rect,
) {
  spec paste = progress.paste
  spec to = plan.destination.position(piece.row) + 4 * piece.x
  spec end = to + 4 * piece.width
  spec left = plan.x + piece.x
  spec y = plan.y + piece.row

  require progress.shows(plan, was, rect),
    progress.lacks(plan, piece),
    is_source_of(top, paste, plan, piece)
  require now.size == was.size, 0 <= to, end <= now.size, left + piece.width <= 1 << 56, y < 1 << 56
  require rect == nothing or is_within(rect, plan)
  require every i in 0..piece.width { level_of(levels, i) == paste.level(left + i, y) }
  require is_blended(
    now[to..end],
    was[to..end],
    :forward(top),
    levels,
    paste.request.recipe,
    paste.request.opacity,
  )
  require is_change(span, now[to..end], was[to..end], piece.width)
  require every i in 0..now.size { to <= i < end or now[i] == was[i] }

  claim progress.plus(piece).shows(plan, now, grown(rect, span, left, y))

  spec larger = grown(rect, span, left, y)
  prove every x in left..left + piece.width {
    pixel_at(was[to..end], 4 * (x - left)) == paste.pixel(paste.before, x, y)
      and pixel_at(now[to..end], 4 * (x - left)) == paste.pixel(now, x, y)
      and paste.pixel(now, x, y) == paste.wanted(x, y)
  } by {
    prove progress.shows_at(plan, was, rect, x - plan.x, piece.row)
    prove reaches(paste.request, paste.mask, x, y)
    prove pixel_at(top, 4 * (x - left)) == paste.top(x, y)
  }

  prove every row in 0..plan.height {
    every x in 0..plan.width { progress.plus(piece).shows_at(plan, now, larger, x, row) }
  } by {
    prove progress.shows_at(plan, was, rect, x, row)
    if piece.has(x, row) {
      prove paste.pixel(now, plan.x + x, y) == paste.wanted(plan.x + x, y)
    } else {
      prove paste.pixel(now, plan.x + x, plan.y + row) == paste.pixel(was, plan.x + x, plan.y + row)
    }
  }
}

proof fn pieces_finish(progress: Progress, plan: Plan, now: [u8], rect: Rect) {
  require progress.shows(plan, now, rect)
  require every row in 0..plan.height {
    every x in 0..plan.width { progress.has(x, row) }
  }

  claim is_finished(progress.paste, now, rect)

  finishes(progress.paste, plan, all_rows(plan), now, rect)
}
