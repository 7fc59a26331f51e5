// Why the shortcuts that a block takes in normal mode give the general answer.
part of pixel

proof fn flat_normal(
  recipe: Recipe,
  top: u32,
  bottom: u32,
  coverage: Level,
  from: Shift,
  to: Shift,
) {
  require recipe.is_normal(), recipe.is_flat(bottom)

  spec ink = recipe.source.ink_of(top, from)
  spec under = min(level_at(bottom, to), recipe.destination.alpha_of(bottom))
  spec sum = ink.amount * coverage + under * (full_squared - ink.alpha * coverage)
  claim recipe.color(top, bottom, coverage, from, to) == (sum + full_squared / 2) / full_squared

  prove recipe.destination.ink_of(bottom, to).amount == 255 * under
  prove recipe.amount(recipe.mode, top, bottom, coverage, from, to) == 255 * sum
}

proof fn hides(recipe: Recipe, top: u32, bottom: u32, from: Shift, to: Shift) {
  require recipe.is_normal(), recipe.source.alpha_of(top) == 255
  claim recipe.weight(top, bottom, 255) == full_cubed
  claim recipe.color(top, bottom, 255, from, to) == level_at(top, from)
}

proof fn full_alpha(top: Level, bottom: Level) {
  claim (blended_alpha(:over, top, bottom, 255) + full_squared / 2) / full_squared
    == top + (bottom * (255 - top) + 127) / 255
  claim bottom * (255 - top) <= full_squared
}
