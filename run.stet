// Blends a run, which is some pixels that are side by side in one row.
import masks
import ./geometry { largest_size }
import ./pixel { Level, Levels, Recipe, Words, coverage_of, lanes }

// The pixels of a run from `start` up to, but not including, `end`.
pub data Span { start: Size, end: Size }

// Where a run's top pixels come from.
pub type Source =
  | forward([u8])   // A run of the same size.
  | reversed([u8])  // The same, read from its last pixel to its first.
  | color(u32)      // One pixel, over and over.

// Returns the smallest span that holds `all`, and `part` counted from pixel `x`.
pub fn joined(all: Span?, part: Span?, x: Size) -> Span? {
  proved require if part is some(span) { span.start < span.end <= largest_size - x }

  Span { start, end } = part else return all
  moved = Span { start: x + start, end: x + end }
  known = all else return moved
  Span { start: min(known.start, moved.start), end: max(known.end, moved.end) }
}

// How many pixels are blended at a time, where the source has to be put on the stack.
pub const piece_width = 256

// Returns the part of a run's mask that's over `count` pixels from `x`, or none if it has no mask.
pub inline fn mask_part(mask: [u8]?, x: Size, count: Size) -> [u8]? {
  proved require if mask is some(levels) { x + count <= levels.size }

  (try mask)[x..x + count]
}

// The pixel whose bytes start at `at`.
pub spec fn pixel_at(bytes: [u8], at: Int) -> u32 {
  if 0 <= at <= bytes.size - 4 { bytes.load_le32(at) } else { 0 }
}

// Pixel `x` of a run, counted from its last.
pub spec fn from_end(run: [u8], x: Int) -> u32 { pixel_at(run, run.size - 4 - 4 * x) }

// The pixel that lands on pixel `x` of a run.
pub spec fn Source.pixel(self, x: Int) -> u32 {
  match self {
    :forward(run) => pixel_at(run, 4 * x)
    :reversed(run) => from_end(run, x)
    :color(pixel) => pixel
  }
}

// The mask's level for pixel `x` of a run.
pub spec fn level_of(mask: [u8]?, x: Int) -> u8 {
  if mask is some(levels) and 0 <= x < levels.size { levels[x] } else { 255 }
}

// What the pixel `bottom` should become.
pub spec fn blended(recipe: Recipe, top: u32, bottom: u32, level: u8, opacity: u8) -> u32 {
  opaque

  claim if level == 0 or recipe.source.alpha_of(top) == 0 { result == bottom }

  recipe.blend(top, bottom, coverage_of(level, opacity))
}

// Every pixel of the run `was` has become what it should.
pub spec fn is_blended(
  now: [u8],
  was: [u8],
  source: Source,
  mask: [u8]?,
  recipe: Recipe,
  opacity: u8,
) -> Bool {
  every x in 0..now.size / 4 {
    pixel_at(now, 4 * x)
      == blended(recipe, source.pixel(x), pixel_at(was, 4 * x), level_of(mask, x), opacity)
  }
}

// `span` is the smallest that holds every one of the first `width` pixels that changed.
pub spec fn is_change(span: Span?, now: [u8], was: [u8], width: Int) -> Bool {
  Span { start, end } = span
    else return every x in 0..width { pixel_at(now, 4 * x) == pixel_at(was, 4 * x) }

  start < end <= width
    and pixel_at(now, 4 * start) != pixel_at(was, 4 * start)
    and pixel_at(now, 4 * (end - 1)) != pixel_at(was, 4 * (end - 1))
    and every x in 0..width {
      start <= x < end or pixel_at(now, 4 * x) == pixel_at(was, 4 * x)
    }
}

// Returns the smallest span that holds every pixel that it changed, or none if it changed none.
pub fn blend_run(
  edit destination: [u8],
  source: [u8],
  mask: [u8]?,
  recipe: Recipe,
  opacity: u8,
) -> Span? {
  require source.size == destination.size
  require if mask is some(levels) { 4 * levels.size == destination.size }
  claim is_blended(destination, old destination, :forward(source), mask, recipe, opacity)
  claim is_change(result, destination, old destination, destination.size / 4)

  changed = blend_blocks(edit destination, source, mask, recipe, opacity)
  width = destination.size / 4
  rest = width % lanes
  if rest == 0 { return changed }

  // The last few pixels go through a block on the stack, so that nothing past them is touched.
  x = width - rest
  var bottom = [u8(0); 4 * lanes], top = [u8(0); 4 * lanes], levels = [u8(0); lanes]
  bottom[..4 * rest].copy_from(destination[4 * x..4 * width])
  top[..4 * rest].copy_from(source[4 * x..4 * width])
  if mask is some(all) { levels[..rest].copy_from(all[x..]) } else { levels[..rest].fill(255) }
  spec middle = destination

  tail = blend_blocks(edit bottom, top, levels[..], recipe, opacity)
  destination[4 * x..4 * width].copy_from(bottom[..4 * rest])
  prove every i in 0..x { pixel_at(destination, 4 * i) == pixel_at(middle, 4 * i) }
  prove every i in x..width {
    pixel_at(destination, 4 * i) == pixel_at(bottom, 4 * (i - x))
  }

  last = tail else return changed
  Span { start: changed?.start else (x + last.start), end: x + last.end }
}

// How many bytes ahead to fetch. It makes the simplest blends of a large picture about 1.5x faster.
const lookahead = 2048

// Does the same for as many whole blocks as the run has.
simd fn blend_blocks(
  edit destination: [u8],
  source: [u8],
  mask: [u8]?,
  recipe: Recipe,
  opacity: u8,
) -> Span? {
  require source.size == destination.size
  require if mask is some(levels) { 4 * levels.size == destination.size }
  spec width = destination.size / (4 * lanes) * lanes
  claim every x in 0..width {
    pixel_at(destination, 4 * x) == blended(
      recipe,
      pixel_at(source, 4 * x),
      pixel_at(old destination, 4 * x),
      level_of(mask, x),
      opacity,
    )
  }

  claim is_change(result, destination, old destination, width)
  claim every i in 4 * width..destination.size { destination[i] == (old destination)[i] }

  // Each arm gets a copy of the loop, in which the action is a constant. Choosing it for each block
  // would make a plain paste up to a quarter slower.
  match recipe.action {
    :over => blend_each_block(edit destination, source, mask, recipe.doing(:over), opacity)
    :erase => blend_each_block(edit destination, source, mask, recipe.doing(:erase), opacity)
    :alpha_lock =>
      blend_each_block(edit destination, source, mask, recipe.doing(:alpha_lock), opacity)
    :behind => blend_each_block(edit destination, source, mask, recipe.doing(:behind), opacity)
  }
}

inline fn blend_each_block(
  edit destination: [u8],
  source: [u8],
  mask: [u8]?,
  recipe: Recipe,
  opacity: u8,
) -> Span? {
  require source.size == destination.size
  require if mask is some(levels) { 4 * levels.size == destination.size }
  spec width = destination.size / (4 * lanes) * lanes
  claim every x in 0..width {
    pixel_at(destination, 4 * x) == blended(
      recipe,
      pixel_at(source, 4 * x),
      pixel_at(old destination, 4 * x),
      level_of(mask, x),
      opacity,
    )
  }

  claim is_change(result, destination, old destination, width)
  claim every i in 4 * width..destination.size { destination[i] == (old destination)[i] }

  var start: Size = 0, end: Size = 0
  for block in 0..destination.size / (4 * lanes) {
    // The blocks before this one are blended, the span fits them, and the rest are untouched.
    invariant every x in 0..block * lanes {
      pixel_at(destination, 4 * x) == blended(
        recipe,
        pixel_at(source, 4 * x),
        pixel_at(old destination, 4 * x),
        level_of(mask, x),
        opacity,
      )
    }

    invariant is_change(
      if end == 0 { none } else { Span { start, end } },
      destination,
      old destination,
      block * lanes,
    )
    invariant every i in 4 * block * lanes..destination.size {
      destination[i] == (old destination)[i]
    }

    x = block * lanes
    spec was = destination
    changed = blend_block_at(edit destination, source, mask, recipe, opacity, x)
    prove every i in 0..x { pixel_at(destination, 4 * i) == pixel_at(was, 4 * i) }
    if changed == 0 { continue }
    proof ends_of(changed)
    if end == 0 { start = x + changed.trailing_zeros() }
    end = x + changed.bit_width()
  }

  if end == 0 { none } else { Span { start, end } }
}

// Blends the block that starts at pixel `x`, and returns a bit for each of its pixels that changed.
inline fn blend_block_at(
  edit destination: [u8],
  source: [u8],
  mask: [u8]?,
  recipe: Recipe,
  opacity: u8,
  x: Size,
) -> u16 {
  require source.size == destination.size, 4 * (x + lanes) <= destination.size
  require if mask is some(levels) { x + lanes <= levels.size }
  claim every i in x..x + lanes {
    pixel_at(destination, 4 * i) == blended(
      recipe,
      pixel_at(source, 4 * i),
      pixel_at(old destination, 4 * i),
      level_of(mask, i),
      opacity,
    )
  }

  claim every i in x..x + lanes {
    has_bit(result, i - x) == (pixel_at(destination, 4 * i) != pixel_at(old destination, 4 * i))
  }

  claim every i in 0..destination.size {
    4 * x <= i < 4 * (x + lanes) or destination[i] == (old destination)[i]
  }

  source.prefetch(4 * x + lookahead)
  top = load(source, x)
  var coverage: Levels = [Level(opacity); lanes]
  if mask is some(levels) {
    for k in 0..lanes { coverage[k] = coverage_of(levels[x + k], opacity) }
  }

  prove every k in 0..lanes { coverage[k] == coverage_of(level_of(mask, x + k), opacity) }
  if not recipe.shows(top, coverage) { return 0 }

  destination.prefetch(4 * x + lookahead)
  bottom = load(destination, x)
  after = recipe.blend_block(top, bottom, coverage)
  changed = masks.bitmask_x16(k => after[k] != bottom[k])
  if changed != 0 { store(edit destination, x, after) }
  changed
}

inline fn load(run: [u8], x: Size) -> Words {
  require 4 * (x + lanes) <= run.size
  claim every i in x..x + lanes { result[i - x] == pixel_at(run, 4 * i) }

  var words = [u32(0); lanes]
  for k in 0..lanes { words[k] = run.load_le32(4 * (x + k)) }
  words
}

inline fn store(edit run: [u8], x: Size, words: Words) {
  require 4 * (x + lanes) <= run.size
  claim every i in x..x + lanes { pixel_at(run, 4 * i) == words[i - x] }
  claim every i in 0..run.size { 4 * x <= i < 4 * (x + lanes) or run[i] == (old run)[i] }

  for k in 0..lanes { run.store_le32(4 * (x + k), words[k]) }
}

proof fn ends_of(bits: u16) {
  require bits != 0
  claim bits.trailing_zeros() < bits.bit_width() <= 16
  claim has_bit(bits, bits.trailing_zeros()) and has_bit(bits, bits.bit_width() - 1)
  claim every k in 0..16 {
    bits.trailing_zeros() <= k < bits.bit_width() or not has_bit(bits, k)
  }
}
