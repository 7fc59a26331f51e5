// Blends a run, which is some pixels that are side by side in one row.
import ./pixel { Recipe, coverage_of }

// The pixels of a run from `start` up to, but not including, `end`.
pub data Span { start: Size, end: Size }

// Returns the smallest span that holds every pixel that it changed, or none if it changed none.
pub fn blend_run(
  edit destination: [u8],
  source: [u8],
  mask: [u8]?,
  recipe: Recipe,
  opacity: u8,
) -> Span? {
  require source.size == destination.size
  require if mask is some(levels) { 4 * levels.size == destination.size }

  var changed: Span? = none
  for x in 0..destination.size / 4 {
    before = destination.load_le32(4 * x)
    coverage = coverage_of(if mask is some(levels) { levels[x] } else { 255 }, opacity)
    after = recipe.blend(source.load_le32(4 * x), before, coverage)
    if after == before { continue }
    destination.store_le32(4 * x, after)
    changed = Span { start: changed?.start else x, end: x + 1 }
  }

  changed
}
