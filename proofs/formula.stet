// Why `Recipe.blend`, in 32-bit integers, gives what each action's formula does in exact fractions.
part of pixel

proof fn reads_ink(format: Format, pixel: u32, shift: Shift) {
  claim alpha_of(format, pixel) == of_255(format.alpha_of(pixel))
  claim format.ink_of(pixel, shift).has_color(color_of(format, pixel, level_at(pixel, shift)))
}

// What `covered` would give if `mixed` dropped no remainder, out of 255⁴.
spec fn exact_covered(action: Action, mode: Mode, top: Ink, bottom: Ink) -> Int {
  only_top = 255 * top.amount * (255 - bottom.alpha)
  match action {
    :over => only_top + exact_mix(mode, top, bottom)
    :erase => 0
    :alpha_lock => exact_mix(mode, top, bottom)
    :behind => only_top + 255 * bottom.amount * top.alpha
  }
}

// The same for `blended_amount`, out of 255⁵.
spec fn exact_amount(action: Action, mode: Mode, top: Ink, bottom: Ink, coverage: Level) -> Int {
  exact_covered(action, mode, top, bottom) * coverage
    + 255 * bottom.amount * (full_squared - top.alpha * coverage)
}

const fifth_power = 255 * 255 * 255 * 255 * 255

proof fn composites(
  layers: Layers,
  top: Ink,
  bottom: Ink,
  coverage: Level,
  upper: Fraction,
  lower: Fraction,
) {
  spec a = of_255(top.alpha).times(of_255(coverage))
  spec b = of_255(bottom.alpha)
  spec mode = layers.recipe.mode
  spec both = mix(mode, upper, lower)

  require top.has_color(upper), bottom.has_color(lower)
  require layers.top_alpha() == a, layers.bottom_alpha() == b

  claim layers.premultiplied(upper, lower)
    .equals(exact_amount(layers.recipe.action, mode, top, bottom, coverage), fifth_power)

  mixes(mode, top, bottom, upper, lower)
  spec first = a.times(whole(1).minus(b)).times(upper)
  spec second = a.times(b).times(both)
  spec third = whole(1).minus(a).times(b).times(lower)
  spec x = 255 * top.amount * (255 - bottom.alpha) * coverage
  spec y = exact_mix(mode, top, bottom) * coverage
  spec z = 255 * bottom.amount * (full_squared - top.alpha * coverage)

  // In each of the three parts, a layer's alpha cancels the one that its color was divided by.
  prove first.equals(x, fifth_power)
  prove second.equals(y, fifth_power)
  prove third.equals(z, fifth_power)
  match layers.recipe.action {
    :over => adds(first.plus(second), third, x + y, z, fifth_power)
    :erase => {}
    :alpha_lock => adds(third, second, z, y, fifth_power)
    :behind => adds(b.times(lower), first, 255 * full_squared * bottom.amount, x, fifth_power)
  }
}

// The remainder that `mixed` drops is under a hundredth of a level, however faint the pixel is.
proof fn amount_is_near(action: Action, mode: Mode, top: Ink, bottom: Ink, coverage: Level) {
  spec weight = blended_alpha(action, top.alpha, bottom.alpha, coverage)
  spec error = 255 * blended_amount(action, mode, top, bottom, coverage)
    - exact_amount(action, mode, top, bottom, coverage)

  require weight > 0

  claim 100 * error.abs() < 255 * weight

  // There's only a remainder if the action mixes and the bottom pixel has some alpha, and then the
  // weight is large.
  match action {
    :over => prove if bottom.alpha > 0 { weight >= full_squared and error.abs() <= 510 * 255 }
    :alpha_lock => prove weight >= full_squared and error.abs() <= 510 * 255
    :erase | :behind => prove error == 0
  }
}

// Rounding adds up to half a level to that.
proof fn rounds(value: Fraction, exact: Int, amount: Int, divisor: Int) {
  require amount >= 0, divisor > 0, 100 * (255 * amount - exact).abs() < 255 * divisor
  require value.equals(exact, full_squared * divisor)
  claim is_near((amount + divisor / 2) / divisor, value)

  spec level = (amount + divisor / 2) / divisor
  spec gap = 255 * level * divisor - exact

  // This is the claim, over the integers' denominator in place of the fraction's.
  prove 100 * gap.abs() < 51 * 255 * divisor
  scaling_keeps_order(100 * gap.abs(), 51 * 255 * divisor, value.denominator)
}

proof fn finds_alpha(recipe: Recipe, top: u32, bottom: u32, coverage: Level) {
  spec layers = Layers { recipe, top, bottom, coverage }
  claim layers.top_alpha().equals(0, 1) == (recipe.source.alpha_of(top) == 0 or coverage == 0)
  claim layers.alpha().equals(recipe.weight(top, bottom, coverage), full_cubed)
  claim nearest_level(layers.alpha()) == recipe.new_alpha(top, bottom, coverage)
}

proof fn divides(color: Fraction, alpha: Fraction, exact: Int, weight: Int) {
  require color.equals(exact, fifth_power), alpha.equals(weight, full_cubed), weight > 0
  claim color.over(alpha).equals(exact, full_squared * weight)
}

proof fn color_is_near(
  recipe: Recipe,
  top: u32,
  bottom: u32,
  coverage: Level,
  from: Shift,
  to: Shift,
) {
  spec layers = Layers { recipe, top, bottom, coverage }
  spec value = layers.color(level_at(top, from), level_at(bottom, to))
  spec weight = recipe.weight(top, bottom, coverage)

  require weight > 0

  claim is_near(recipe.color(top, bottom, coverage, from, to), value)

  spec upper = color_of(recipe.source, top, level_at(top, from))
  spec lower = color_of(recipe.destination, bottom, level_at(bottom, to))
  spec top_ink = recipe.source.ink_of(top, from)
  spec bottom_ink = recipe.destination.ink_of(bottom, to)
  spec exact = exact_amount(recipe.action, recipe.mode, top_ink, bottom_ink, coverage)
  spec color = layers.premultiplied(upper, lower)
  spec divisor = if recipe.destination.alpha is :premultiplied { full_cubed } else { weight }

  // Both inks stand for the straight colors that the formula takes.
  reads_ink(recipe.source, top, from)
  reads_ink(recipe.destination, bottom, to)
  composites(layers, top_ink, bottom_ink, coverage, upper, lower)
  finds_alpha(recipe, top, bottom, coverage)
  divides(color, layers.alpha(), exact, weight)
  amount_is_near(recipe.action, recipe.mode, top_ink, bottom_ink, coverage)
  rounds(
    value,
    exact,
    blended_amount(recipe.action, recipe.mode, top_ink, bottom_ink, coverage),
    divisor,
  )
}

pub proof fn blend_follows_formula(recipe: Recipe, top: u32, bottom: u32, coverage: Level) {
  claim Layers { recipe, top, bottom, coverage }.give(recipe.blend(top, bottom, coverage))

  spec from = recipe.source.order
  spec to = recipe.destination.order
  finds_channels(from, top)
  finds_channels(to, bottom)
  finds_alpha(recipe, top, bottom, coverage)
  blends_channels(recipe, top, bottom, coverage)
  if recipe.weight(top, bottom, coverage) > 0 {
    color_is_near(recipe, top, bottom, coverage, from.red, to.red)
    color_is_near(recipe, top, bottom, coverage, from.green, to.green)
    color_is_near(recipe, top, bottom, coverage, from.blue, to.blue)
  }
}
