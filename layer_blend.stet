// Blends one rectangle of pixels onto another, in place.
import ./colors { erases_opaque, is_harmless, keeps_format }
import ./fill { Fill }
import ./geometry { Flip, Layout, Point, Rect }
import ./overlap { blend_run_within }
import ./pairing { Axis, is_past, pair_lines_up, rows_line_up, rows_overlap, shift_of }
import ./pixel { blend_follows_formula, blend_is_harmless, blend_keeps_format, coverage_of }
import ./plan { Mask, Plan, Refusal, Request, mirrored }
import ./rules {
  Offset, Paste, address, agree, column_for, has_pixel, holds, is_fault_of, is_sound,
  is_transparent, is_true_reason, is_unflippable, is_valid, lines_up, reaches, row_for, row_start,
}
import ./run {
  Source, Span, blend_run, blended, is_blended, is_change, level_of, mask_part, piece_width,
  pixel_at,
}
import ./staged { blend_staged, copy_reversed }

part flip_within, proofs/lining_up, proofs/pieces, proofs/progress, proofs/rows

must not panic

const nothing = Rect { x: 0, y: 0, width: 0, height: 0 }

// Some pixels that are side by side, counted from the plan's corner.
data Piece { x: Size, row: Size, width: Size }

// Returns the smallest rectangle that holds `rect` and a span of row `y`, counted from column `x`.
fn grown(rect: Rect, span: Span?, x: Size, y: Size) -> Rect {
  proved require 0 <= rect.x <= rect.x + rect.width <= 1 << 56,
    0 <= rect.y <= rect.y + rect.height <= 1 << 56

  Span { start, end } = span else return rect
  if rect.width == 0 {
    return Rect { x: x + start, y, width: end - start, height: 1 }
  }

  (left, right) = (min(rect.x, x + start), max(rect.x + rect.width, x + end))
  (top, bottom) = (min(rect.y, y), max(rect.y + rect.height, y + 1))
  Rect { x: left, y: top, width: right - left, height: bottom - top }
}

// Blends from one buffer onto another. Returns the smallest rectangle that holds every pixel of the
// destination that changed, which is all zeros if none did.
export fn blend(edit destination: [u8], source: [u8], request: Request, mask: Mask?) -> Rect
    fails Refusal {
  spec paste = Paste { before: old destination, source, request, mask }
  claim never allocates
  claim terminates
  claim succeeds == is_valid(request, mask, destination.size, source.size)
  claim if fails reason {
    is_true_reason(reason, request, mask, destination.size, source.size)
  }

  // A refused call changes nothing.
  claim if fails { destination == old destination }

  // Each pixel is blended from the source pixel that lands on it, if one does.
  claim if succeeds { paste.is_drawn(destination) }

  // No other byte changes, and so no padding does.
  claim if succeeds { paste.is_contained(destination) }
  claim if succeeds { paste.ignores_transparent(destination) }
  claim if succeeds { paste.follows_formula(destination) }
  claim if succeeds { paste.keeps_formats(destination) }
  claim if succeeds { paste.does_no_harm(destination) }
  claim if succeeds { paste.is_smallest(result, destination) }

  plan = request.plan(destination.size, source.size, mask) else return nothing

  // A paste with no flip gets its own copy of the loop. Asking about flips on each row would add 6%
  // to the instructions for a picture that's 16 pixels wide.
  if plan.flip.is_any() {
    return blend_rows(edit destination, source, plan, request, mask)
  }

  blend_rows(edit destination, source, Plan { ..plan, flip: Flip {} }, request, mask)
}

inline fn blend_rows(
  edit destination: [u8],
  source: [u8],
  plan: Plan,
  request: Request,
  mask: Mask?,
) -> Rect {
  spec paste = Paste { before: old destination, source, request, mask }
  proved require is_planned(paste, plan)
  claim is_finished(paste, destination, result)

  Request { recipe, opacity, .. } = request
  size = 4 * plan.width
  var changed = nothing
  spec var progress = Progress { paste, pieces: [] }
  for row in 0..plan.height {
    // `changed` fits the rows that are done.
    invariant identical(progress.paste, paste) and progress.shows(plan, destination, changed)

    // Those are the rows above this one.
    invariant progress.has_rows_above(plan, row)

    spec (piece, was) = (whole_row(plan, row), destination)
    (to, from) = (plan.destination.at(row), plan.source.at(plan.source_row(row)))
    (run, levels) = (source[from..from + size], plan.levels(mask, row))
    span = if plan.flip.left_right {
      blend_staged(edit destination[to..to + size], :reversed(run), levels, recipe, opacity)
    } else {
      blend_run(edit destination[to..to + size], run, levels, recipe, opacity)
    }

    spec top: Source = if plan.flip.left_right { :reversed(run) } else { :forward(run) }
    proof advances(progress, plan, piece, was, destination, top, levels, span, changed)
    changed = grown(changed, span, plan.x, plan.y + row)
    spec progress = progress.plus(piece)
  }

  proof finishes(progress, plan, destination, changed)
  changed
}

// Does what `blend` would do with a separate copy of the source, for two pictures that are both in
// `memory`. Their offsets count from its start, and each has to fit before its own end. They may
// overlap in any way, but for a flip they have to line up where they do.
export fn blend_within(
  edit memory: [u8],
  destination_end: Int,
  source_end: Int,
  request: Request,
  mask: Mask?,
) -> Rect fails Refusal {
  // These are `blend`'s claims, with the memory as it was before the call for the source.
  spec paste = Paste { before: old memory, source: old memory, request, mask }
  claim never allocates
  claim terminates
  claim succeeds
    == (0 <= destination_end <= memory.size
      and 0 <= source_end <= memory.size
      and is_valid(request, mask, destination_end, source_end)
      and not is_unflippable(request, mask))
  claim if fails reason {
    is_true_reason(reason, request, mask, destination_end, source_end)
      or (reason is :bad_destination and not 0 <= destination_end <= memory.size)
      or (reason is :bad_source and not 0 <= source_end <= memory.size)
      or (reason is :unflippable_overlap and is_unflippable(request, mask))
  }

  claim if fails { memory == old memory }
  claim if succeeds { paste.is_drawn(memory) }
  claim if succeeds { paste.is_contained(memory) }
  claim if succeeds { paste.ignores_transparent(memory) }
  claim if succeeds { paste.follows_formula(memory) }
  claim if succeeds { paste.keeps_formats(memory) }
  claim if succeeds { paste.does_no_harm(memory) }
  claim if succeeds { paste.is_smallest(result, memory) }

  if not 0 <= destination_end <= memory.size { fail :bad_destination }
  if not 0 <= source_end <= memory.size { fail :bad_source }
  plan = request.plan(destination_end, source_end, mask) else return nothing
  if plan.flip.is_any() {
    proof rows_decide(paste, plan)
    shift = shift_of(plan) else fail :unflippable_overlap
    return flip_within(edit memory, plan, shift, request, mask)
  }

  // As in memmove, the rows that move toward the start of memory go first to last, and the rest go
  // last to first. If the strides differ there may be some of each. Neither kind can then land on
  // the other's source, since both pictures have their rows in the same order.
  var changed = nothing
  spec var progress = Progress { paste, pieces: [] }
  proof begins(paste, plan, destination_end, source_end)
  for row in 0..plan.height {
    // So far, only the rows above this one that move back are done.
    invariant identical(progress.paste, paste) and progress.shows(plan, memory, changed)
    invariant progress.has_moved(plan, row, plan.height)

    (to, from) = (plan.destination.at(row), plan.source.at(row))
    if to > from { continue }
    spec was = memory
    proof source_is_intact(progress, plan, row, was, changed)
    levels = plan.levels(mask, row)
    span =
      blend_run_within(edit memory, to, from, plan.width, levels, request.recipe, request.opacity)
    spec top: Source = :forward(was[from..from + 4 * plan.width])
    proof advances(progress, plan, whole_row(plan, row), was, memory, top, levels, span, changed)
    changed = grown(changed, span, plan.x, plan.y + row)
    spec progress = progress.plus(whole_row(plan, row))
  }

  for row in reverse 0..plan.height {
    // Now all of those are, and so are the rows below this one.
    invariant identical(progress.paste, paste) and progress.shows(plan, memory, changed)
    invariant progress.has_moved(plan, plan.height, row)

    (to, from) = (plan.destination.at(row), plan.source.at(row))
    if to <= from { continue }
    spec was = memory
    proof source_is_intact(progress, plan, row, was, changed)
    levels = plan.levels(mask, row)
    span =
      blend_run_within(edit memory, to, from, plan.width, levels, request.recipe, request.opacity)
    spec top: Source = :forward(was[from..from + 4 * plan.width])
    proof advances(progress, plan, whole_row(plan, row), was, memory, top, levels, span, changed)
    changed = grown(changed, span, plan.x, plan.y + row)
    spec progress = progress.plus(whole_row(plan, row))
  }

  proof finishes(progress, plan, memory, changed)
  changed
}

// Does what `blend` would do with a large enough straight picture of one color.
export fn blend_color(edit destination: [u8], fill: Fill, mask: Mask?) -> Rect fails Refusal {
  // These are `blend`'s claims too. proved.stet compares the two functions.
  spec paste = Paste {
    before: old destination,
    source: old destination,
    request: fill.request(),
    mask,
    color: fill.color.pixel(),
  }

  claim never allocates
  claim terminates
  claim fails == Refusal.all.any(reason => is_fault_of(reason, fill, mask, destination.size))
  claim if fails reason { is_fault_of(reason, fill, mask, destination.size) }
  claim if fails { destination == old destination }
  claim if succeeds { paste.is_drawn(destination) }
  claim if succeeds { paste.is_contained(destination) }
  claim if succeeds { paste.ignores_transparent(destination) }
  claim if succeeds { paste.follows_formula(destination) }
  claim if succeeds { paste.keeps_formats(destination) }
  claim if succeeds { paste.does_no_harm(destination) }
  claim if succeeds { paste.is_smallest(result, destination) }

  (request, top) = (fill.request(), fill.color.pixel())
  plan = request.plan(destination.size, destination.size, mask) else return nothing

  Request { recipe, opacity, .. } = request
  size = 4 * plan.width
  var changed = nothing
  spec var progress = Progress { paste, pieces: [] }
  proof begins(paste, plan, destination.size, destination.size)
  for row in 0..plan.height {
    // `changed` fits the rows that are done, which are those above this one.
    invariant identical(progress.paste, paste) and progress.shows(plan, destination, changed)
    invariant progress.has_rows_above(plan, row)

    spec (piece, was) = (whole_row(plan, row), destination)
    to = plan.destination.at(row)
    levels = plan.levels(mask, row)
    span = blend_staged(edit destination[to..to + size], :color(top), levels, recipe, opacity)
    proof advances(progress, plan, piece, was, destination, :color(top), levels, span, changed)
    changed = grown(changed, span, plan.x, plan.y + row)
    spec progress = progress.plus(piece)
  }

  proof finishes(progress, plan, destination, changed)
  changed
}
