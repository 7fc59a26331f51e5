// What blending has to do to one pixel. These definitions are only for claims. They call none of
// the code that blends, and read no column of its tables, so that they can't share a slip with it.
import ./fraction { Fraction, whole }
import ./pixel { Alpha, Format, Mode, Order, Recipe }

pub spec data Channels { red: Int, green: Int, blue: Int, alpha: Int }

// A pixel is its four bytes, read as a little-endian word.
pub spec fn channels_of(order: Order, pixel: u32) -> Channels {
  (a, b, c, d) = (pixel & 255, (pixel >> 8) & 255, (pixel >> 16) & 255, pixel >> 24)
  match order {
    :rgba => Channels { red: a, green: b, blue: c, alpha: d }
    :bgra => Channels { blue: a, green: b, red: c, alpha: d }
    :argb => Channels { alpha: a, red: b, green: c, blue: d }
    :abgr => Channels { alpha: a, blue: b, green: c, red: d }
  }
}

// An opaque pixel keeps its fourth byte, and a premultiplied one that changes has no color above
// its alpha, even if it had before.
pub spec fn keeps_format(format: Format, was: u32, now: u32) -> Bool {
  Channels { red, green, blue, alpha } = channels_of(format.order, now)
  match format.alpha {
    :straight => true
    :premultiplied => now == was or (red <= alpha and green <= alpha and blue <= alpha)
    :opaque => alpha == channels_of(format.order, was).alpha
  }
}

// What each action must never do, whatever its formula says.
pub spec fn is_harmless(recipe: Recipe, was: u32, now: u32) -> Bool {
  Format { order, alpha } = recipe.destination
  (before, after) = (channels_of(order, was).alpha, channels_of(order, now).alpha)
  match recipe.action {
    :over => true
    :erase => after <= before
    :alpha_lock => after == before
    :behind => now == was or (alpha is not :opaque and before < 255)
  }
}

// There's no alpha to erase, so a call with this recipe has to be refused.
pub spec fn erases_opaque(recipe: Recipe) -> Bool {
  recipe.action is :erase and recipe.destination.alpha is :opaque
}

spec fn lesser(a: Fraction, b: Fraction) -> Fraction {
  if a.is_at_most(b) { a } else { b }
}

spec fn greater(a: Fraction, b: Fraction) -> Fraction {
  if a.is_at_most(b) { b } else { a }
}

spec fn screen(a: Fraction, b: Fraction) -> Fraction { a.plus(b).minus(a.times(b)) }

spec fn hard_light(top: Fraction, bottom: Fraction) -> Fraction {
  twice = top.times(whole(2))
  if twice.is_at_most(whole(1)) {
    bottom.times(twice)
  } else {
    screen(bottom, twice.minus(whole(1)))
  }
}

// The W3C's blend functions, on straight colors from 0 to 1.
pub spec fn mix(mode: Mode, top: Fraction, bottom: Fraction) -> Fraction {
  match mode {
    :normal => top
    :multiply => top.times(bottom)
    :screen => screen(top, bottom)
    :overlay => hard_light(bottom, top)
    :hard_light => hard_light(top, bottom)
    :darken => lesser(top, bottom)
    :lighten => greater(top, bottom)
    :difference => greater(top, bottom).minus(lesser(top, bottom))
    :exclusion => top.plus(bottom).minus(whole(2).times(top).times(bottom))
    :add => lesser(top.plus(bottom), whole(1))
    :subtract => greater(bottom.minus(top), whole(0))
  }
}

pub spec fn of_255(level: Int) -> Fraction { Fraction { numerator: level, denominator: 255 } }

// Returns the level from 0 to 255 that's nearest to a value from 0 to 1.
pub spec fn nearest_level(value: Fraction) -> Int {
  (2 * 255 * value.numerator + value.denominator) / (2 * value.denominator)
}

// `value`, as a level, is less than 0.51 away from `level`.
pub spec fn is_near(level: Int, value: Fraction) -> Bool {
  100 * (level * value.denominator - 255 * value.numerator).abs() < 51 * value.denominator
}

pub spec fn alpha_of(format: Format, pixel: u32) -> Fraction {
  of_255(if format.alpha is :opaque { 255 } else { channels_of(format.order, pixel).alpha })
}

// Returns the straight color that one of a pixel's channels stands for, given its stored level.
pub spec fn color_of(format: Format, pixel: u32, level: Int) -> Fraction {
  if format.alpha is not :premultiplied { return of_255(level) }
  lesser(of_255(level).over(alpha_of(format, pixel)), whole(1))
}

// The alpha of the whole pixel, from the alphas of its two layers.
pub spec fn composite_alpha(top: Fraction, bottom: Fraction) -> Fraction {
  top.plus(bottom.times(whole(1).minus(top)))
}

// The W3C's premultiplied result, from the parts of the pixel that have only the top color, both
// colors and only the bottom one.
pub spec fn composite(
  top_alpha: Fraction,
  bottom_alpha: Fraction,
  top: Fraction,
  mixed: Fraction,
  bottom: Fraction,
) -> Fraction {
  only_top = top_alpha.times(whole(1).minus(bottom_alpha))
  both = top_alpha.times(bottom_alpha)
  only_bottom = whole(1).minus(top_alpha).times(bottom_alpha)
  only_top.times(top).plus(both.times(mixed)).plus(only_bottom.times(bottom))
}

// One source pixel over one destination pixel. `coverage` is the level that scales the first.
pub spec data Layers { recipe: Recipe, top: u32, bottom: u32, coverage: Int }

pub spec fn coverage_for(mask: Int, opacity: Int) -> Int {
  nearest_level(of_255(mask).times(of_255(opacity)))
}

pub spec fn Layers.top_alpha(self) -> Fraction {
  alpha_of(@recipe.source, @top).times(of_255(@coverage))
}

pub spec fn Layers.bottom_alpha(self) -> Fraction { alpha_of(@recipe.destination, @bottom) }

// The alpha that the action leaves.
pub spec fn Layers.alpha(self) -> Fraction {
  (s, d) = (@top_alpha(), @bottom_alpha())
  match @recipe.action {
    :over => composite_alpha(s, d)
    :erase => d.times(whole(1).minus(s))
    :alpha_lock => d
    :behind => composite_alpha(d, s)
  }
}

// The color that the action leaves, times that alpha, given both layers' straight colors.
pub spec fn Layers.premultiplied(self, upper: Fraction, lower: Fraction) -> Fraction {
  (s, d) = (@top_alpha(), @bottom_alpha())
  mixed = mix(@recipe.mode, upper, lower)
  match @recipe.action {
    :over => composite(s, d, upper, mixed, lower)
    :erase => @alpha().times(lower)
    :alpha_lock => @alpha().times(whole(1).minus(s).times(lower).plus(s.times(mixed)))
    :behind => d.times(lower).plus(s.times(whole(1).minus(d)).times(upper))
  }
}

// Returns the exact value to store for a channel whose levels are `top` and `bottom`.
pub spec fn Layers.color(self, top: Int, bottom: Int) -> Fraction {
  opaque
  upper = color_of(@recipe.source, @top, top)
  lower = color_of(@recipe.destination, @bottom, bottom)
  color = @premultiplied(upper, lower)
  if @recipe.destination.alpha is :premultiplied { color } else { color.over(@alpha()) }
}

// The pixel `after` is what the formula says that the layers should give.
pub spec fn Layers.give(self, after: u32) -> Bool {
  opaque
  if @top_alpha().equals(0, 1) { return after == @bottom }
  if nearest_level(@alpha()) == 0 {
    is_wiped = @recipe.action is :erase and not @bottom_alpha().equals(0, 1)
    return after == if is_wiped { 0 } else { @bottom }
  }

  Format { order, alpha } = @recipe.destination
  top = channels_of(@recipe.source.order, @top)
  (bottom, now) = (channels_of(order, @bottom), channels_of(order, after))
  (alpha is :opaque or now.alpha == nearest_level(@alpha()))
    and is_near(now.red, @color(top.red, bottom.red))
    and is_near(now.green, @color(top.green, bottom.green))
    and is_near(now.blue, @color(top.blue, bottom.blue))
}
