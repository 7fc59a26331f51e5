// Blends one rectangle of pixels onto another, in place.
import ./geometry { Rect }
import ./overlap { blend_run_within }
import ./plan { Mask, Refusal, Request }
import ./run { Span, blend_run }

const nothing = Rect { x: 0, y: 0, width: 0, height: 0 }

// Returns the smallest rectangle that holds `rect` and a span of row `y`, counted from column `x`.
fn grown(rect: Rect, span: Span?, x: Size, y: Size) -> Rect {
  Span { start, end } = span else return rect
  if rect.width == 0 {
    return Rect { x: x + start, y, width: end - start, height: 1 }
  }

  (left, right) = (min(rect.x, x + start), max(rect.x + rect.width, x + end))
  (top, bottom) = (min(rect.y, y), max(rect.y + rect.height, y + 1))
  Rect { x: left, y: top, width: right - left, height: bottom - top }
}

// Blends from one buffer onto another. Returns the smallest rectangle that holds every pixel of the
// destination that changed, which is all zeros if none did.
export fn blend(edit destination: [u8], source: [u8], request: Request, mask: Mask?) -> Rect
    fails Refusal {
  plan = request.plan(destination.size, source.size, mask) else return nothing
  row_size = 4 * plan.width
  var changed = nothing
  for row in 0..plan.height {
    (to, from) = (plan.destination.at(row), plan.source.at(row))
    span = blend_run(
      edit destination[to..to + row_size],
      source[from..from + row_size],
      plan.levels(mask, row),
      request.recipe,
      request.opacity,
    )

    changed = grown(changed, span, plan.x, plan.y + row)
  }

  changed
}

// Does what `blend` would do with a separate copy of the source, for two pictures that are both in
// `memory`, however they overlap. Their offsets count from its start, and each has to fit before
// its own end.
export fn blend_within(
  edit memory: [u8],
  destination_end: Int,
  source_end: Int,
  request: Request,
  mask: Mask?,
) -> Rect fails Refusal {
  if not 0 <= destination_end <= memory.size { fail :bad_destination }
  if not 0 <= source_end <= memory.size { fail :bad_source }
  plan = request.plan(destination_end, source_end, mask) else return nothing

  // As in memmove, the rows that move toward the start of memory go first to last, and the rest go
  // last to first. If the strides differ there may be some of each. Neither kind can then land on
  // the other's source, since both pictures have their rows in the same order.
  var changed = nothing
  for row in 0..plan.height {
    (to, from) = (plan.destination.at(row), plan.source.at(row))
    if to > from { continue }
    levels = plan.levels(mask, row)
    span =
      blend_run_within(edit memory, to, from, plan.width, levels, request.recipe, request.opacity)
    changed = grown(changed, span, plan.x, plan.y + row)
  }

  for row in reverse 0..plan.height {
    (to, from) = (plan.destination.at(row), plan.source.at(row))
    if to <= from { continue }
    levels = plan.levels(mask, row)
    span =
      blend_run_within(edit memory, to, from, plan.width, levels, request.recipe, request.opacity)
    changed = grown(changed, span, plan.x, plan.y + row)
  }

  changed
}
