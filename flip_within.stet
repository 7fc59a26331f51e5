// Blends a flipped picture that may overlap its own source, in the order that pairing.stet gives.
part of layer_blend

// Some pixels that are side by side, counted from the plan's corner.
data Piece { x: Size, row: Size, width: Size }

// Returns the smallest rectangle that holds every pixel that it changed.
fn flip_within(edit memory: [u8], plan: Plan, shift: Point, request: Request, mask: Mask?) -> Rect {
  columns = Axis { size: plan.width, shift: shift.x, is_flipped: plan.flip.left_right }
  rows = Axis { size: plan.height, shift: shift.y, is_flipped: plan.flip.top_bottom }
  var top = [u8(0); 4 * piece_width], mate_top = [u8(0); 4 * piece_width], changed = nothing
  for turn in 0..plan.height {
    row = rows.next(turn, 1)
    mate_row = rows.mate(row, 1)
    if mate_row < row { continue }  // It was blended with its mate.

    var done: Size = 0
    while done < plan.width {
      width = columns.count(done, mate_row == row)
      piece = Piece { x: columns.next(done, width), row, width }
      mate = Piece { x: columns.mate(piece.x, width), row: mate_row, width }
      done += width
      if mate_row == row and mate.x < piece.x { continue }  // So was this.

      size = 4 * width
      copy_source(edit top[..size], memory, plan, piece)
      copy_source(edit mate_top[..size], memory, plan, mate)
      changed = blend_piece(edit memory, top[..size], plan, piece, request, mask, changed)
      if mate != piece {
        changed = blend_piece(edit memory, mate_top[..size], plan, mate, request, mask, changed)
      }
    }
  }

  changed
}

// Copies the source pixels that land on a piece, in the order in which they land.
fn copy_source(edit top: [u8], memory: [u8], plan: Plan, piece: Piece) {
  x = if plan.flip.left_right { plan.width - piece.x - piece.width } else { piece.x }
  from = plan.source.at(plan.source_row(piece.row)) + 4 * x
  source = memory[from..from + top.size]
  if plan.flip.left_right { copy_reversed(edit top, source) } else { top.copy_from(source) }
}

// Blends `top` onto a piece, and returns `changed`, grown to hold the pixels that this changes.
fn blend_piece(
  edit memory: [u8],
  top: [u8],
  plan: Plan,
  piece: Piece,
  request: Request,
  mask: Mask?,
  changed: Rect,
) -> Rect {
  Piece { x, row, width } = piece
  to = plan.destination.at(row) + 4 * x
  levels: [u8]? = if plan.levels(mask, row) is some(all) { all[x..x + width] } else { none }
  span = blend_run(edit memory[to..to + top.size], top, levels, request.recipe, request.opacity)
  grown(changed, span, plan.x + x, plan.y + row)
}
