// Blends a run, which is some pixels that are side by side in one row.
import masks
import ./pixel { Level, Levels, Recipe, coverage_of, lanes }

// The pixels of a run from `start` up to, but not including, `end`.
pub data Span { start: Size, end: Size }

// Returns the smallest span that holds every pixel that it changed, or none if it changed none.
pub fn blend_run(
  edit destination: [u8],
  source: [u8],
  mask: [u8]?,
  recipe: Recipe,
  opacity: u8,
) -> Span? {
  require source.size == destination.size
  require if mask is some(levels) { 4 * levels.size == destination.size }

  changed = blend_blocks(edit destination, source, mask, recipe, opacity)
  width = destination.size / 4
  rest = width % lanes
  if rest == 0 { return changed }

  // The last few pixels go through a block on the stack, so that nothing past them is touched.
  x = width - rest
  var bottom = [u8(0); 4 * lanes], top = [u8(0); 4 * lanes], levels = [u8(0); lanes]
  bottom[..4 * rest].copy_from(destination[4 * x..4 * width])
  top[..4 * rest].copy_from(source[4 * x..4 * width])
  if mask is some(all) { levels[..rest].copy_from(all[x..]) } else { levels[..rest].fill(255) }
  last = blend_blocks(edit bottom, top, levels[..], recipe, opacity) else return changed
  destination[4 * x..4 * width].copy_from(bottom[..4 * rest])
  Span { start: changed?.start else (x + last.start), end: x + last.end }
}

// How many bytes ahead to fetch. It makes the simplest blends of a large picture about 1.5x faster.
const lookahead = 2048

// Does the same for as many whole blocks as the run has.
simd fn blend_blocks(
  edit destination: [u8],
  source: [u8],
  mask: [u8]?,
  recipe: Recipe,
  opacity: u8,
) -> Span? {
  require source.size == destination.size
  require if mask is some(levels) { 4 * levels.size == destination.size }

  var start: Size = 0, end: Size = 0
  for block in 0..destination.size / (4 * lanes) {
    x = block * lanes
    var top = [u32(0); lanes], bottom = [u32(0); lanes]
    var coverage: Levels = [Level(opacity); lanes]
    source.prefetch(4 * x + lookahead)
    for k in 0..lanes { top[k] = source.load_le32(4 * (x + k)) }
    if mask is some(levels) {
      for k in 0..lanes { coverage[k] = coverage_of(levels[x + k], opacity) }
    }

    if not recipe.shows(top, coverage) { continue }

    destination.prefetch(4 * x + lookahead)
    for k in 0..lanes { bottom[k] = destination.load_le32(4 * (x + k)) }
    after = recipe.blend_block(top, bottom, coverage)
    changed = masks.bitmask_x16(k => after[k] != bottom[k])
    if changed == 0 { continue }
    for k in 0..lanes { destination.store_le32(4 * (x + k), after[k]) }
    if end == 0 { start = x + changed.trailing_zeros() }
    end = x + changed.bit_width()
  }

  if end == 0 { none } else { Span { start, end } }
}
