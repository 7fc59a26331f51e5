// Finds an order in which a picture can be flipped over itself, with no copy of it.
//
// Memmove's order isn't enough, since a flip makes two pixels land on each other's source. Those
// two are mates, and both of their sources are read before either is blended. Along an axis that
// isn't flipped, the pairs still go in memmove's order.
import ./geometry { Point, largest_size }
import ./plan { Plan, Rows, mirrored }
import ./rules { Offset }
import ./run { piece_width }

// The source's row `from` shares a byte with the destination's row `to`.
pub spec fn rows_overlap(plan: Plan, from: Int, to: Int) -> Bool {
  -4 * plan.width < plan.source.position(from) - plan.destination.position(to) < 4 * plan.width
}

// If those rows overlap, it's by the shift (x, y).
pub spec fn pair_lines_up(plan: Plan, from: Int, to: Int, x: Int, y: Int) -> Bool {
  gap = plan.source.position(from) - plan.destination.position(to)
  not rows_overlap(plan, from, to) or (gap == 4 * x and to - from == y)
}

pub spec fn rows_line_up(plan: Plan, x: Int, y: Int) -> Bool {
  opaque
  every from in 0..plan.height {
    every to in 0..plan.height { pair_lines_up(plan, from, to, x, y) }
  }
}

spec fn are_in_order(rows: Rows, plan: Plan) -> Bool {
  every a in 0..plan.height {
    0 <= rows.position(a) <= largest_size
      and every b in a + 1..plan.height { rows.position(a) + 4 * plan.width <= rows.position(b) }
  }
}

// Returns where the corner of the plan's source is among its destination's pixels, or none if the
// two overlap and don't line up. If they share no byte, any answer will do, and it's (0, 0).
pub fn shift_of(plan: Plan) -> Point? {
  proved require plan.width > 0, plan.height > 0
  proved require are_in_order(plan.source, plan), are_in_order(plan.destination, plan)
  claim if result is some(shift) {
    rows_line_up(plan, shift.x, shift.y)
      and -plan.width < shift.x < plan.width
      and -plan.height < shift.y < plan.height
  } else {
    every offset: Offset { not rows_line_up(plan, offset.x, offset.y) }
  }

  size = 4 * plan.width
  var found: Point? = none, from: Size = 0, to: Size = 0

  // Both sets of rows are in order, so a walk like a merge's meets every two that overlap.
  while from < plan.height and to < plan.height {
    decreases 2 * plan.height - from - to

    // The rows that are behind agree with the shift that was found, and with no other. Until one
    // is, they overlap nothing, and so agree with any.
    invariant every a in 0..plan.height {
      every b in 0..plan.height {
        if a < from or b < to {
          if found is some(known) {
            pair_lines_up(plan, a, b, known.x, known.y)
          } else {
            not rows_overlap(plan, a, b)
          }
        }
      }
    }

    invariant if found is some(known) {
      -plan.width < known.x < plan.width
        and -plan.height < known.y < plan.height
        and every offset: Offset {
          if rows_line_up(plan, offset.x, offset.y) { offset.x == known.x and offset.y == known.y }
        }
    }

    gap = plan.source.at(from) - plan.destination.at(to)
    if -size < gap < size {
      shift = Point { x: gap / 4, y: to - from }
      if gap % 4 != 0 or shift != (found else shift) { return none }
      found = shift
    }

    if gap < 0 { from += 1 } else { to += 1 }
  }

  found else Point { x: 0, y: 0 }
}

// A plan's columns, or its rows. Their source starts `shift` of them further on.
pub data Axis { size: Size, shift: Int, is_flipped: Bool } where -size < shift < size

// A flipped axis has a part that lies over its source, and a part that doesn't, which may be empty.
// Returns where they meet.
fn Axis.seam(self) -> Size {
  if @shift > 0 { @shift } else { @size + @shift }
}

// Mirrors the `count` columns or rows from `at` inside their own part, and returns where they then
// start. In the part that lies over the source, that finds their mates. In the other, any would do.
pub fn Axis.mate(self, at: Size, count: Size) -> Size {
  require at + count <= @size, if @is_flipped and at < @seam() { at + count <= @seam() }

  if not @is_flipped { return at }
  if at < @seam() { @seam() - count - at } else { @seam() + @size - count - at }
}

// Returns where the next `count` columns or rows start, once `done` of them have had their turn.
pub fn Axis.next(self, done: Size, count: Size) -> Size {
  require done + count <= @size

  if @is_flipped or @shift >= 0 { done } else { @size - done - count }
}

// Returns how many columns to take next, so that their mates are side by side too. If those are in
// the same row, a piece is either clear of its mate, or is the one pixel in the middle.
pub fn Axis.count(self, done: Size, is_one_row: Bool) -> Size {
  require done < @size

  if not @is_flipped { return min(piece_width, @size - done) }
  mate = @mate(done, 1)
  if is_one_row and mate == done { return 1 }
  if is_one_row and mate > done { return min(piece_width, (mate + 1 - done) / 2) }
  end = if done < @seam() { @seam() } else { @size }
  min(piece_width, end - done)
}

spec fn Axis.turn_of(self, at: Int) -> Int { mirrored(at, @size, not @is_flipped and @shift < 0) }

spec fn Axis.mate_of(self, at: Int) -> Int {
  if not @is_flipped { return at }
  if at < @seam() { @seam() - 1 - at } else { @seam() + @size - 1 - at }
}

// The pixel or its mate has had its turn, once `turn` rows have, and `done` columns of the next.
pub spec fn is_past(columns: Axis, rows: Axis, turn: Int, done: Int, x: Int, row: Int) -> Bool {
  (own, mates) = (rows.turn_of(row), rows.turn_of(rows.mate_of(row)))
  own < turn
    or mates < turn
    or (own == turn and columns.turn_of(x) < done)
    or (mates == turn and columns.turn_of(columns.mate_of(x)) < done)
}
