// Blends a run whose source has to be put on the stack first, since it's reversed or is one color.
import ./pixel { Recipe }
import ./run {
  Source, Span, blend_run, blended, from_end, is_blended, is_change, joined, level_of, mask_part,
  piece_width, pixel_at,
}

// Copies a run's pixels in the opposite order. Each keeps the order of its own bytes.
pub simd fn copy_reversed(edit to: [u8], from: [u8]) {
  require to.size == from.size, to.size % 4 == 0
  claim every x in 0..to.size / 4 { pixel_at(to, 4 * x) == from_end(from, x) }

  width = to.size / 4
  for x in 0..width { to.store_le32(4 * x, from.load_le32(4 * (width - 1 - x))) }
}

// Does what `blend_run` would, with a run of the source's pixels, which it puts on the stack a
// piece at a time. It's inline so that each caller gets a loop for just its own kind of source.
//
// A forward run goes straight to `blend_run`. Passing it through here would slow a plain paste's
// rows.
pub inline fn blend_staged(
  edit destination: [u8],
  source: Source,
  mask: [u8]?,
  recipe: Recipe,
  opacity: u8,
) -> Span? {
  require destination.size % 4 == 0
  proved require source is :color(_) or (source is :reversed(run) and run.size == destination.size)
  require if mask is some(levels) { 4 * levels.size == destination.size }
  claim is_blended(destination, old destination, source, mask, recipe, opacity)
  claim is_change(result, destination, old destination, destination.size / 4)

  width = destination.size / 4
  var piece = [u8(0); 4 * piece_width], x: Size = 0, changed: Span? = none

  // Every piece of a color is the same, so it's only written once.
  if source is :color(top) {
    for i in 0..min(piece_width, width) {
      invariant every j in 0..i { pixel_at(piece, 4 * j) == top }

      piece.store_le32(4 * i, top)
    }
  }

  while x < width {
    // The pixels before `x` are blended.
    invariant every i in 0..x {
      pixel_at(destination, 4 * i) == blended(
        recipe,
        source.pixel(i),
        pixel_at(old destination, 4 * i),
        level_of(mask, i),
        opacity,
      )
    }

    // The span fits them.
    invariant is_change(changed, destination, old destination, x)

    // The rest are untouched.
    invariant every i in 4 * x..destination.size { destination[i] == (old destination)[i] }

    // A color stays on the stack.
    invariant if source is :color(top) {
      every j in 0..min(piece_width, width) { pixel_at(piece, 4 * j) == top }
    }

    count = min(piece_width, width - x)
    (start, size) = (4 * x, 4 * count)
    if source is :reversed(run) {
      from = 4 * (width - x - count)
      copy_reversed(edit piece[..size], run[from..from + size])
    }

    levels = mask_part(mask, x, count)
    spec before = destination
    prove every i in x..x + count {
      pixel_at(before[start..start + size], 4 * (i - x)) == pixel_at(old destination, 4 * i)
        and pixel_at(piece[..size], 4 * (i - x)) == source.pixel(i)
    }

    span = blend_run(edit destination[start..start + size], piece[..size], levels, recipe, opacity)
    changed = joined(changed, span, x)
    x += count
  }

  changed
}
