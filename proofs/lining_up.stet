// Why a plan's rows line up just when the pixels that its request reaches do.
part of layer_blend

// Returns the destination's coordinates minus the source's, for the corners of the plan.
spec fn corners_apart(request: Request, plan: Plan) -> Offset {
  Offset {
    x: plan.x - column_for(request, plan.x + mirrored(0, plan.width, plan.flip.left_right)),
    y: plan.y - row_for(request, plan.y + mirrored(0, plan.height, plan.flip.top_bottom)),
  }
}

proof fn rows_decide(paste: Paste, plan: Plan) {
  spec apart = corners_apart(paste.request, plan)

  require is_planned(paste, plan)

  claim every shift: Offset {
    if rows_line_up(plan, shift.x, shift.y) { not is_unflippable(paste.request, paste.mask) }
  } by {
    pixels_follow(paste, plan, Offset { x: shift.x + apart.x, y: shift.y + apart.y })
  }

  claim if plan.flip.is_any()
      and (every shift: Offset { not rows_line_up(plan, shift.x, shift.y) }) {
    is_unflippable(paste.request, paste.mask)
  } by {
    prove every offset: Offset { not lines_up(paste.request, paste.mask, offset) } by {
      spec shift = Offset { x: offset.x - apart.x, y: offset.y - apart.y }
      prove not rows_line_up(plan, shift.x, shift.y)
      if lines_up(paste.request, paste.mask, offset) { rows_follow(paste, plan, offset) }
    }
  }
}

proof fn pixels_follow(paste: Paste, plan: Plan, offset: Offset) {
  spec apart = corners_apart(paste.request, plan)

  require is_planned(paste, plan), rows_line_up(plan, offset.x - apart.x, offset.y - apart.y)

  claim lines_up(paste.request, paste.mask, offset)
}

proof fn rows_follow(paste: Paste, plan: Plan, offset: Offset) {
  spec apart = corners_apart(paste.request, plan)

  require is_planned(paste, plan), lines_up(paste.request, paste.mask, offset)

  claim rows_line_up(plan, offset.x - apart.x, offset.y - apart.y)

  prove every from in 0..plan.height {
    every to in 0..plan.height {
      pair_lines_up(plan, from, to, offset.x - apart.x, offset.y - apart.y)
    }
  } by {
    if rows_overlap(plan, from, to) {
      // Of two rows that overlap, the later one's first pixel shares a byte with the earlier.
      spec gap = plan.source.position(from) - plan.destination.position(to)
      spec reader = Point {
        x: plan.x + mirrored(max(-gap, 0) / 4, plan.width, plan.flip.left_right),
        y: plan.y + mirrored(from, plan.height, plan.flip.top_bottom),
      }

      spec other = Point { x: plan.x + max(gap, 0) / 4, y: plan.y + to }
      prove reaches(paste.request, paste.mask, reader.x, reader.y)
        and reaches(paste.request, paste.mask, other.x, other.y)
    }
  }
}
