// Why no action does what it mustn't to a pixel's alpha.
part of pixel

proof fn hidden_behind(
  recipe: Recipe,
  top: u32,
  bottom: u32,
  coverage: Level,
  from: Shift,
  to: Shift,
) {
  require recipe.action is :behind, recipe.destination.alpha_of(bottom) == 255
  claim recipe.color(top, bottom, coverage, from, to) == level_at(bottom, to)
}

pub proof fn blend_is_harmless(recipe: Recipe, top: u32, bottom: u32, coverage: Level) {
  require not erases_opaque(recipe)
  claim is_harmless(recipe, bottom, recipe.blend(top, bottom, coverage))

  spec from = recipe.source.order
  spec to = recipe.destination.order
  finds_channels(to, bottom)
  blends_channels(recipe, top, bottom, coverage)
  if recipe.action is :behind and recipe.destination.alpha_of(bottom) == 255 {
    hidden_behind(recipe, top, bottom, coverage, from.red, to.red)
    hidden_behind(recipe, top, bottom, coverage, from.green, to.green)
    hidden_behind(recipe, top, bottom, coverage, from.blue, to.blue)
    same_channels(to, recipe.blend(top, bottom, coverage), bottom)
  }
}
