// Finds an order in which a picture can be flipped over itself, with no copy of it.
//
// Memmove's order isn't enough, since a flip makes two pixels land on each other's source. Those
// two are mates, and both of their sources are read before either is blended. Along an axis that
// isn't flipped, the pairs still go in memmove's order.
import ./geometry { Point }
import ./plan { Plan }
import ./run { piece_width }

// Returns where the corner of the plan's source is among its destination's pixels, or none if the
// two overlap and don't line up. If they share no byte, any answer will do, and it's (0, 0).
pub fn shift_of(plan: Plan) -> Point? {
  size = 4 * plan.width
  var found: Point? = none, from: Size = 0, to: Size = 0

  // Both sets of rows are in order, so a walk like a merge's meets every two that overlap.
  while from < plan.height and to < plan.height {
    gap = plan.source.at(from) - plan.destination.at(to)
    if -size < gap < size {
      shift = Point { x: gap / 4, y: to - from }
      if gap % 4 != 0 or shift != (found else shift) { return none }
      found = shift
    }

    if gap < 0 { from += 1 } else { to += 1 }
  }

  found else Point { x: 0, y: 0 }
}

// A plan's columns, or its rows. Their source starts `shift` of them further on.
pub data Axis { size: Size, shift: Int, is_flipped: Bool } where -size < shift < size

// A flipped axis has a part that lies over its source, and a part that doesn't, which may be empty.
// Returns where they meet.
fn Axis.seam(self) -> Size {
  if @shift > 0 { @shift } else { @size + @shift }
}

// Mirrors the `count` columns or rows from `at` inside their own part, and returns where they then
// start. In the part that lies over the source, that finds their mates. In the other, any would do.
pub fn Axis.mate(self, at: Size, count: Size) -> Size {
  require at + count <= @size, if @is_flipped and at < @seam() { at + count <= @seam() }

  if not @is_flipped { return at }
  if at < @seam() { @seam() - count - at } else { @seam() + @size - count - at }
}

// Returns where the next `count` columns or rows start, once `done` of them have had their turn.
pub fn Axis.next(self, done: Size, count: Size) -> Size {
  require done + count <= @size

  if @is_flipped or @shift >= 0 { done } else { @size - done - count }
}

// Returns how many columns to take next, so that their mates are side by side too. If those are in
// the same row, a piece is either clear of its mate, or is the one pixel in the middle.
pub fn Axis.count(self, done: Size, is_one_row: Bool) -> Size {
  require done < @size

  if not @is_flipped { return min(piece_width, @size - done) }
  mate = @mate(done, 1)
  if is_one_row and mate == done { return 1 }
  if is_one_row and mate > done { return min(piece_width, (mate + 1 - done) / 2) }
  end = if done < @seam() { @seam() } else { @size }
  min(piece_width, end - done)
}
