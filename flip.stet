// Blends a run whose source is flipped left to right.
import ./pixel { Recipe }
import ./run { Span, blend_run, joined, piece_width }

// Copies a run's pixels in the opposite order. Each keeps the order of its own bytes.
pub simd fn copy_reversed(edit to: [u8], from: [u8]) {
  require to.size == from.size

  width = to.size / 4
  for x in 0..width { to.store_le32(4 * x, from.load_le32(4 * (width - 1 - x))) }
}

// Does what `blend_run` would with the source's pixels in the opposite order. It turns them around
// on the stack, a piece at a time.
pub fn blend_run_reversed(
  edit destination: [u8],
  source: [u8],
  mask: [u8]?,
  recipe: Recipe,
  opacity: u8,
) -> Span? {
  require source.size == destination.size, destination.size % 4 == 0
  require if mask is some(levels) { 4 * levels.size == destination.size }

  width = destination.size / 4
  var piece = [u8(0); 4 * piece_width], x: Size = 0, changed: Span? = none
  while x < width {
    count = min(piece_width, width - x)
    (start, from, size) = (4 * x, 4 * (width - x - count), 4 * count)
    copy_reversed(edit piece[..size], source[from..from + size])
    levels: [u8]? = if mask is some(all) { all[x..x + count] } else { none }
    span = blend_run(edit destination[start..start + size], piece[..size], levels, recipe, opacity)
    changed = joined(changed, span, x)
    x += count
  }

  changed
}
