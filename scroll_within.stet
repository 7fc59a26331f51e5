// Blends an unflipped picture that may overlap its own source, a row at a time.
part of layer_blend

// Returns the smallest rectangle that holds every pixel that it changed. If it weren't inline, a
// picture that's 16 pixels wide would take up to 1.5% more instructions.
//
// As in memmove, the rows that move toward the start of memory go first to last, and the rest go
// last to first. If the strides differ there may be some of each. Neither kind can then land on the
// other's source, since both pictures have their rows in the same order.
inline fn scroll_within(edit memory: [u8], plan: Plan, request: Request, mask: Mask?) -> Rect {
  spec paste = Paste { before: old memory, source: old memory, request, mask }
  proved require is_planned(paste, plan), not plan.flip.is_any()
  claim is_finished(paste, memory, result)

  var changed = nothing
  spec var progress = Progress { paste, pieces: [] }
  for row in 0..plan.height {
    // So far, only the rows above this one that move back are done.
    invariant identical(progress.paste, paste) and progress.shows(plan, memory, changed)
    invariant progress.has_moved(plan, row, plan.height)

    if plan.destination.at(row) > plan.source.at(row) { continue }
    changed = scroll_row(edit memory, plan, row, request, mask, changed, proof_only(progress))
    spec progress = progress.plus(whole_row(plan, row))
  }

  for row in reverse 0..plan.height {
    // Now all of those are, and so are the rows below this one.
    invariant identical(progress.paste, paste) and progress.shows(plan, memory, changed)
    invariant progress.has_moved(plan, plan.height, row)

    if plan.destination.at(row) <= plan.source.at(row) { continue }
    changed = scroll_row(edit memory, plan, row, request, mask, changed, proof_only(progress))
    spec progress = progress.plus(whole_row(plan, row))
  }

  proof finishes(progress, plan, memory, changed)
  changed
}

// Blends one row, and returns `changed`, grown to hold the pixels that this changes.
inline fn scroll_row(
  edit memory: [u8],
  plan: Plan,
  row: Size,
  request: Request,
  mask: Mask?,
  changed: Rect,
  progress: ProofOnly<Progress>,
) -> Rect {
  spec paste = progress.paste
  spec piece = whole_row(plan, row)
  proved require paste.request == request, identical(paste.mask, mask), not plan.flip.is_any()
  proved require paste.source == paste.before, paste.color is none
  proved require progress.shows(plan, memory, changed),
    row < plan.height,
    progress.is_at_row(plan, row)
  claim progress.plus(piece).shows(plan, memory, result)

  proof source_is_intact(progress, plan, row, memory, changed)
  (to, from) = (plan.destination.at(row), plan.source.at(row))
  spec top: Source = :forward(memory[from..from + 4 * plan.width])
  levels = plan.levels(mask, row)
  span =
    blend_run_within(edit memory, to, from, plan.width, levels, request.recipe, request.opacity)
  proof advances(progress, plan, piece, old memory, memory, top, levels, span, changed)
  grown(changed, span, plan.x, plan.y + row)
}
