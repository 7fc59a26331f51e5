// Blends one rectangle of pixels onto another, in place.
import ./colors { erases_opaque, is_harmless, keeps_format }
import ./fill { Fill }
import ./geometry { Flip, Layout, Point, Rect, largest_size }
import ./overlap { blend_run_within }
import ./pairing { Axis, is_past, pair_lines_up, rows_line_up, rows_overlap, shift_of }
import ./pixel { blend_follows_formula, blend_is_harmless, blend_keeps_format, coverage_of }
import ./plan { Mask, Plan, Refusal, Request, mirrored }
import ./rules {
  Offset, Paste, address, agree, column_for, has_pixel, holds, is_sound, is_transparent,
  is_true_reason, is_true_reason_for_color, is_unflippable, is_valid, lines_up, reaches, row_for,
  row_start,
}
import ./run {
  Source, Span, blend_run, blended, is_blended, is_change, level_of, mask_part, piece_width,
  pixel_at,
}
import ./staged { blend_staged, copy_reversed }

part flip_within, scroll_within, proofs/lining_up, proofs/pieces, proofs/progress, proofs/rows

must not panic

const nothing = Rect { x: 0, y: 0, width: 0, height: 0 }

// Some pixels that are side by side, counted from the plan's corner.
data Piece { x: Size, row: Size, width: Size }

// Returns the smallest rectangle that holds `rect` and a span of row `y`, counted from column `x`.
fn grown(rect: Rect, span: Span?, x: Size, y: Size) -> Rect {
  proved require 0 <= rect.x <= rect.x + rect.width <= largest_size,
    0 <= rect.y <= rect.y + rect.height <= largest_size

  Span { start, end } = span else return rect
  if rect.width == 0 {
    return Rect { x: x + start, y, width: end - start, height: 1 }
  }

  (left, right) = (min(rect.x, x + start), max(rect.x + rect.width, x + end))
  (top, bottom) = (min(rect.y, y), max(rect.y + rect.height, y + 1))
  Rect { x: left, y: top, width: right - left, height: bottom - top }
}

// Blends from one buffer onto another. Returns the smallest rectangle that holds every pixel of the
// destination that changed, which is all zeros if none did.
export fn blend(edit destination: [u8], source: [u8], request: Request, mask: Mask?) -> Rect
    fails Refusal {
  spec paste = Paste { before: old destination, source, request, mask }
  claim never allocates
  claim terminates
  claim succeeds == is_valid(request, mask, destination.size, source.size)
  claim if fails reason {
    is_true_reason(reason, request, mask, destination.size, source.size)
  }

  // A refused call changes nothing.
  claim if fails { destination == old destination }

  // Each pixel is blended from the source pixel that lands on it, if one does.
  claim if succeeds { paste.is_drawn(destination) }

  // No other byte changes, and so no padding does.
  claim if succeeds { paste.is_contained(destination) }
  claim if succeeds { paste.ignores_transparent(destination) }
  claim if succeeds { paste.follows_formula(destination) }
  claim if succeeds { paste.keeps_formats(destination) }
  claim if succeeds { paste.does_no_harm(destination) }
  claim if succeeds { paste.is_smallest(result, destination) }

  plan = request.plan(destination.size, source.size, mask) else return nothing

  // A paste with no flip gets its own copy of the loop. Asking about flips on each row would add 6%
  // to the instructions for a picture that's 16 pixels wide.
  if plan.flip.is_any() {
    return blend_rows(edit destination, source, plan, request, mask)
  }

  blend_rows(edit destination, source, Plan { ..plan, flip: Flip {} }, request, mask)
}

inline fn blend_rows(
  edit destination: [u8],
  source: [u8],
  plan: Plan,
  request: Request,
  mask: Mask?,
) -> Rect {
  spec paste = Paste { before: old destination, source, request, mask }
  proved require is_planned(paste, plan)
  claim is_finished(paste, destination, result)

  Request { recipe, opacity, .. } = request
  size = 4 * plan.width
  var changed = nothing
  spec var progress = Progress { paste, pieces: [] }
  for row in 0..plan.height {
    // `changed` fits the rows that are done.
    invariant identical(progress.paste, paste) and progress.shows(plan, destination, changed)

    // Those are the rows above this one.
    invariant progress.has_rows_above(plan, row)

    spec (piece, was) = (whole_row(plan, row), destination)
    (to, from) = (plan.destination.at(row), plan.source.at(plan.source_row(row)))
    (run, levels) = (source[from..from + size], plan.levels(mask, row))
    span = if plan.flip.left_right {
      blend_staged(edit destination[to..to + size], :reversed(run), levels, recipe, opacity)
    } else {
      blend_run(edit destination[to..to + size], run, levels, recipe, opacity)
    }

    spec top: Source = if plan.flip.left_right { :reversed(run) } else { :forward(run) }
    proof advances(progress, plan, piece, was, destination, top, levels, span, changed)
    changed = grown(changed, span, plan.x, plan.y + row)
    spec progress = progress.plus(piece)
  }

  proof finishes(progress, plan, destination, changed)
  changed
}

// Does what `blend` would do with a separate copy of the source, for two pictures that are both in
// `memory`. Their offsets count from its start, and each has to fit before its own end. They may
// overlap in any way, but for a flip they have to line up where they do.
export fn blend_within(
  edit memory: [u8],
  destination_end: Int,
  source_end: Int,
  request: Request,
  mask: Mask?,
) -> Rect fails Refusal {
  // These are `blend`'s claims, with the memory as it was before the call for the source.
  spec paste = Paste { before: old memory, source: old memory, request, mask }
  claim never allocates
  claim terminates
  claim succeeds
    == (0 <= destination_end <= memory.size
      and 0 <= source_end <= memory.size
      and is_valid(request, mask, destination_end, source_end)
      and not is_unflippable(request, mask))
  claim if fails reason {
    is_true_reason(reason, request, mask, destination_end, source_end)
      or (reason is :bad_destination and not 0 <= destination_end <= memory.size)
      or (reason is :bad_source and not 0 <= source_end <= memory.size)
      or (reason is :unflippable_overlap and is_unflippable(request, mask))
  }

  claim if fails { memory == old memory }
  claim if succeeds { paste.is_drawn(memory) }
  claim if succeeds { paste.is_contained(memory) }
  claim if succeeds { paste.ignores_transparent(memory) }
  claim if succeeds { paste.follows_formula(memory) }
  claim if succeeds { paste.keeps_formats(memory) }
  claim if succeeds { paste.does_no_harm(memory) }
  claim if succeeds { paste.is_smallest(result, memory) }

  if not 0 <= destination_end <= memory.size { fail :bad_destination }
  if not 0 <= source_end <= memory.size { fail :bad_source }
  plan = request.plan(destination_end, source_end, mask) else return nothing
  if not plan.flip.is_any() { return scroll_within(edit memory, plan, request, mask) }

  proof rows_decide(paste, plan)
  shift = shift_of(plan) else fail :unflippable_overlap
  flip_within(edit memory, plan, shift, request, mask)
}

// Does what `blend` would do with a large enough straight picture of one color.
export fn blend_color(edit destination: [u8], fill: Fill, mask: Mask?) -> Rect fails Refusal {
  // These are `blend`'s claims too. proved.stet compares the two functions.
  spec paste = Paste {
    before: old destination,
    source: old destination,
    request: fill.request(),
    mask,
    color: fill.color.pixel(),
  }

  claim never allocates
  claim terminates
  claim fails
    == Refusal.all.any(reason => is_true_reason_for_color(reason, fill, mask, destination.size))
  claim if fails reason {
    is_true_reason_for_color(reason, fill, mask, destination.size)
  }

  claim if fails { destination == old destination }
  claim if succeeds { paste.is_drawn(destination) }
  claim if succeeds { paste.is_contained(destination) }
  claim if succeeds { paste.ignores_transparent(destination) }
  claim if succeeds { paste.follows_formula(destination) }
  claim if succeeds { paste.keeps_formats(destination) }
  claim if succeeds { paste.does_no_harm(destination) }
  claim if succeeds { paste.is_smallest(result, destination) }

  (request, top) = (fill.request(), fill.color.pixel())
  plan = request.plan(destination.size, destination.size, mask) else return nothing

  Request { recipe, opacity, .. } = request
  size = 4 * plan.width
  var changed = nothing
  spec var progress = Progress { paste, pieces: [] }
  proof begins(paste, plan, destination.size, destination.size)
  for row in 0..plan.height {
    // `changed` fits the rows that are done, which are those above this one.
    invariant identical(progress.paste, paste) and progress.shows(plan, destination, changed)
    invariant progress.has_rows_above(plan, row)

    spec (piece, was) = (whole_row(plan, row), destination)
    to = plan.destination.at(row)
    levels = plan.levels(mask, row)
    span = blend_staged(edit destination[to..to + size], :color(top), levels, recipe, opacity)
    proof advances(progress, plan, piece, was, destination, :color(top), levels, span, changed)
    changed = grown(changed, span, plan.x, plan.y + row)
    spec progress = progress.plus(piece)
  }

  proof finishes(progress, plan, destination, changed)
  changed
}
