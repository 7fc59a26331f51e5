// Why a flipped picture's pieces, in the order that `flip_within` takes, spare each other's source.
part of layer_blend

spec fn Progress.is_at(self, columns: Axis, rows: Axis, turn: Int, done: Int) -> Bool {
  every row in 0..rows.size {
    every x in 0..columns.size { @has(x, row) == is_past(columns, rows, turn, done, x, row) }
  }
}

// `top` has the source pixels that land on the piece, as they are in `now`.
spec fn is_copied(top: [u8], now: [u8], plan: Plan, piece: Piece) -> Bool {
  opaque
  from = plan.source.position(mirrored(piece.row, plan.height, plan.flip.top_bottom))
  top.size == 4 * piece.width and every i in 0..piece.width {
    pixel_at(top, 4 * i)
      == pixel_at(now, from + 4 * mirrored(piece.x + i, plan.width, plan.flip.left_right))
  }
}

// No pixel that has been blended lies on the piece's source.
spec fn Progress.spares(self, plan: Plan, shift: Point, piece: Piece) -> Bool {
  row = shift.y + mirrored(piece.row, plan.height, plan.flip.top_bottom)
  every i in piece.x..piece.x + piece.width {
    x = shift.x + mirrored(i, plan.width, plan.flip.left_right)
    not (0 <= x < plan.width and 0 <= row < plan.height and @has(x, row))
  }
}

// The source's pixel `x` of row `from` is either a pixel of the plan, or shares no byte with any.
proof fn pixel_is_intact(
  progress: Progress,
  plan: Plan,
  shift: Point,
  now: [u8],
  rect: Rect,
  x: Int,
  from: Int,
) {
  spec at = plan.source.position(from) + 4 * x
  spec is_in_plan = 0 <= x + shift.x < plan.width and 0 <= from + shift.y < plan.height

  require progress.shows(plan, now, rect), rows_line_up(plan, shift.x, shift.y)
  require 0 <= x < plan.width, 0 <= from < plan.height
  require not (is_in_plan and progress.has(x + shift.x, from + shift.y))

  claim pixel_at(now, at) == pixel_at(progress.paste.before, at)

  // The rows line up, so a row that it shares a byte with has it as a whole pixel.
  if range_list(0, plan.height)
        .find_where(row => -4 < at - plan.destination.position(row) < 4 * plan.width)
      is some(row) {
    prove row == from + shift.y and at == plan.destination.position(row) + 4 * (x + shift.x)
  }
}

proof fn piece_is_intact(
  progress: Progress,
  plan: Plan,
  shift: Point,
  piece: Piece,
  now: [u8],
  rect: Rect,
  top: [u8],
) {
  require progress.shows(plan, now, rect), rows_line_up(plan, shift.x, shift.y)
  require progress.lacks(plan, piece),
    progress.spares(plan, shift, piece),
    is_copied(top, now, plan, piece)
  require progress.paste.source == progress.paste.before, progress.paste.color is none
  require top.size <= 4 * piece_width
  claim is_source_of(:forward(top), progress.paste, plan, piece)

  spec from = mirrored(piece.row, plan.height, plan.flip.top_bottom)
  prove every i in 0..piece.width {
    pixel_at(top, 4 * i) == progress.paste.top(plan.x + piece.x + i, plan.y + piece.row)
  } by {
    spec x = mirrored(piece.x + i, plan.width, plan.flip.left_right)
    pixel_is_intact(progress, plan, shift, now, rect, x, from)
  }
}
