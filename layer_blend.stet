// Blends one rectangle of pixels onto another, in place.
import ./geometry { Rect }
import ./plan { Mask, Refusal, Request }
import ./run { Span, blend_run }

const nothing = Rect { x: 0, y: 0, width: 0, height: 0 }

// Returns the smallest rectangle that holds `rect` and a span of row `y`, counted from column `x`.
fn grown(rect: Rect, span: Span?, x: Size, y: Size) -> Rect {
  Span { start, end } = span else return rect
  if rect.width == 0 {
    return Rect { x: x + start, y, width: end - start, height: 1 }
  }

  (left, right) = (min(rect.x, x + start), max(rect.x + rect.width, x + end))
  (top, bottom) = (min(rect.y, y), max(rect.y + rect.height, y + 1))
  Rect { x: left, y: top, width: right - left, height: bottom - top }
}

// Blends from one buffer onto another. Returns the smallest rectangle that holds every pixel of the
// destination that changed, which is all zeros if none did.
export fn blend(edit destination: [u8], source: [u8], request: Request, mask: Mask?) -> Rect
    fails Refusal {
  plan = request.plan(destination.size, source.size, mask) else return nothing
  row_size = 4 * plan.width
  var changed = nothing
  for row in 0..plan.height {
    (to, from) = (plan.destination.at(row), plan.source.at(row))
    span = blend_run(
      edit destination[to..to + row_size],
      source[from..from + row_size],
      plan.levels(mask, row),
      request.recipe,
      request.opacity,
    )

    changed = grown(changed, span, plan.x, plan.y + row)
  }

  changed
}
