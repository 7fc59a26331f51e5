// Blends a flipped picture that may overlap its own source, in the order that pairing.stet gives.
part of layer_blend

// Returns the smallest rectangle that holds every pixel that it changed.
fn flip_within(edit memory: [u8], plan: Plan, shift: Point, request: Request, mask: Mask?) -> Rect {
  spec paste = Paste { before: old memory, source: old memory, request, mask }
  proved require is_planned(paste, plan), rows_line_up(plan, shift.x, shift.y)
  proved require -plan.width < shift.x < plan.width, -plan.height < shift.y < plan.height
  claim is_finished(paste, memory, result)

  columns = Axis { size: plan.width, shift: shift.x, is_flipped: plan.flip.left_right }
  rows = Axis { size: plan.height, shift: shift.y, is_flipped: plan.flip.top_bottom }
  var top = [u8(0); 4 * piece_width], mate_top = [u8(0); 4 * piece_width], changed = nothing
  spec var progress = Progress { paste, pieces: [] }
  for turn in 0..plan.height {
    invariant identical(progress.paste, paste) and progress.shows(plan, memory, changed)

    // The pixels that are blended are those that have had their turn, and their mates.
    invariant progress.is_at(columns, rows, turn, 0)

    row = rows.next(turn, 1)
    mate_row = rows.mate(row, 1)
    if mate_row < row { continue }  // It was blended with its mate.

    var done: Size = 0
    while done < plan.width {
      invariant identical(progress.paste, paste) and progress.shows(plan, memory, changed)
      invariant done <= plan.width and progress.is_at(columns, rows, turn, done)

      width = columns.count(done, mate_row == row)
      piece = Piece { x: columns.next(done, width), row, width }
      mate = Piece { x: columns.mate(piece.x, width), row: mate_row, width }
      done += width
      if mate_row == row and mate.x < piece.x { continue }  // So was this.

      // Neither piece has been blended, and nothing has landed on either's source.
      prove progress.lacks(plan, piece) and progress.lacks(plan, mate)
      prove progress.spares(plan, shift, piece) and progress.spares(plan, shift, mate)

      size = 4 * width
      copy_source(edit top[..size], memory, plan, piece)
      copy_source(edit mate_top[..size], memory, plan, mate)
      proof piece_is_intact(progress, plan, shift, piece, memory, changed, top[..size])
      proof piece_is_intact(progress, plan, shift, mate, memory, changed, mate_top[..size])

      changed = blend_piece(
        edit memory,
        top[..size],
        plan,
        piece,
        request,
        mask,
        changed,
        proof_only(progress),
      )
      spec progress = progress.plus(piece)
      if mate != piece {
        changed = blend_piece(
          edit memory,
          mate_top[..size],
          plan,
          mate,
          request,
          mask,
          changed,
          proof_only(progress),
        )
        spec progress = progress.plus(mate)
      }
    }
  }

  proof finishes(progress, plan, memory, changed)
  changed
}

// Copies the source pixels that land on a piece, in the order in which they land.
fn copy_source(edit top: [u8], memory: [u8], plan: Plan, piece: Piece) {
  proved require piece.row < plan.height,
    piece.x + piece.width <= plan.width,
    top.size == 4 * piece.width
  proved require 0
    <= plan.source.position(plan.source_row(piece.row))
    <= memory.size - 4 * plan.width
  claim is_copied(top, memory, plan, piece)

  x = if plan.flip.left_right { plan.width - piece.x - piece.width } else { piece.x }
  from = plan.source.at(plan.source_row(piece.row)) + 4 * x
  source = memory[from..from + top.size]
  if plan.flip.left_right { copy_reversed(edit top, source) } else { top.copy_from(source) }
}

// Blends `top` onto a piece, and returns `changed`, grown to hold the pixels that this changes.
fn blend_piece(
  edit memory: [u8],
  top: [u8],
  plan: Plan,
  piece: Piece,
  request: Request,
  mask: Mask?,
  changed: Rect,
  progress: ProofOnly<Progress>,
) -> Rect {
  proved require progress.paste.request == request, identical(progress.paste.mask, mask)
  proved require progress.shows(plan, memory, changed), progress.lacks(plan, piece)
  proved require top.size == 4 * piece.width,
    is_source_of(:forward(top), progress.paste, plan, piece)
  claim progress.plus(piece).shows(plan, memory, result)

  Piece { x, row, width } = piece
  to = plan.destination.at(row) + 4 * x
  levels = mask_part(plan.levels(mask, row), x, width)
  span = blend_run(edit memory[to..to + top.size], top, levels, request.recipe, request.opacity)
  proof advances(progress, plan, piece, old memory, memory, :forward(top), levels, span, changed)
  grown(changed, span, plan.x + x, plan.y + row)
}
