// Blends a run whose source is flipped left to right.
import ./pixel { Recipe }
import ./run {
  Span, blend_run, blended, from_end, is_blended, is_change, joined, level_of, mask_part,
  piece_width, pixel_at,
}

// Copies a run's pixels in the opposite order. Each keeps the order of its own bytes.
pub simd fn copy_reversed(edit to: [u8], from: [u8]) {
  require to.size == from.size, to.size % 4 == 0
  claim every x in 0..to.size / 4 { pixel_at(to, 4 * x) == from_end(from, x) }

  width = to.size / 4
  for x in 0..width { to.store_le32(4 * x, from.load_le32(4 * (width - 1 - x))) }
}

// Does what `blend_run` would with the source's pixels in the opposite order. It turns them around
// on the stack, a piece at a time.
pub fn blend_run_reversed(
  edit destination: [u8],
  source: [u8],
  mask: [u8]?,
  recipe: Recipe,
  opacity: u8,
) -> Span? {
  require source.size == destination.size, destination.size % 4 == 0
  require if mask is some(levels) { 4 * levels.size == destination.size }
  claim is_blended(destination, old destination, :reversed(source), mask, recipe, opacity)
  claim is_change(result, destination, old destination, destination.size / 4)

  width = destination.size / 4
  var piece = [u8(0); 4 * piece_width], x: Size = 0, changed: Span? = none
  while x < width {
    // The pixels before `x` are blended.
    invariant every i in 0..x {
      pixel_at(destination, 4 * i) == blended(
        recipe,
        from_end(source, i),
        pixel_at(old destination, 4 * i),
        level_of(mask, i),
        opacity,
      )
    }

    // The span fits them.
    invariant is_change(changed, destination, old destination, x)

    // The rest are untouched.
    invariant every i in 4 * x..destination.size { destination[i] == (old destination)[i] }

    count = min(piece_width, width - x)
    (start, from, size) = (4 * x, 4 * (width - x - count), 4 * count)
    copy_reversed(edit piece[..size], source[from..from + size])
    levels = mask_part(mask, x, count)
    spec before = destination
    prove every i in x..x + count {
      pixel_at(before[start..start + size], 4 * (i - x)) == pixel_at(old destination, 4 * i)
        and pixel_at(piece[..size], 4 * (i - x)) == from_end(source, i)
    }

    span = blend_run(edit destination[start..start + size], piece[..size], levels, recipe, opacity)
    prove every i in 0..x { pixel_at(destination, 4 * i) == pixel_at(before, 4 * i) }

    changed = joined(changed, span, x)
    x += count
  }

  changed
}
