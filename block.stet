// Blends 16 pixels at once, to the same bytes that `Recipe.blend` gives for each.
//
// Every loop over `lanes` is meant to become vector instructions, so its body mustn't branch or
// keep a guard. That's why some of the arithmetic uses wrapping operators, though none of it wraps.
part of pixel

pub const lanes = 16

pub type Words = [u32; lanes]
pub type Levels = [Level; lanes]

// The red, green and blue of each lane.
type Colors = [Words; 3]

pub inline fn Recipe.blend_block(self, top: Words, bottom: Words, coverage: Levels) -> Words {
  claim every k in 0..lanes { result[k] == @blend(top[k], bottom[k], coverage[k]) }

  is_normal = @is_normal()
  if is_normal and all_lanes(k => min(@source.alpha_of(top[k]), coverage[k]) == 255) {
    return @copied(top, bottom)
  }

  // A straight color has to be divided by its new alpha, unless that's sure to be 1.
  is_flat = @destination.alpha is :premultiplied
    or (@action is not :erase and all_lanes(k => @destination.alpha_of(bottom[k]) == 255))

  if is_normal and is_flat and all_lanes(k => coverage[k] == 255) {
    return @full_normal_pixels(top, bottom)
  }

  colors = if is_normal and is_flat {
    @normal_colors(top, bottom, coverage)
  } else {
    @mixed_colors(top, bottom, coverage, is_flat)
  }

  var out = [u32(0); lanes]
  for k in 0..lanes {
    alpha = rounded_level(@weight(top[k], bottom[k], coverage[k]))
    pixel = @destination.pack(colors[0][k], colors[1][k], colors[2][k], alpha, bottom[k])
    shown = min(@source.alpha_of(top[k]), coverage[k])
    unseen = if shown > 0 { @vanished(bottom[k]) } else { bottom[k] }
    out[k] = if min(shown, alpha) > 0 { pixel } else { unseen }
  }

  out
}

// Only a plain paste has shortcuts.
inline fn Recipe.is_normal(self) -> Bool { @action is :over and @mode is :normal }

spec fn Recipe.is_flat(self, bottom: u32) -> Bool {
  @destination.alpha is :premultiplied
    or (@action is not :erase and @destination.alpha_of(bottom) == 255)
}

// Lane `k` of `colors` has what `Recipe.color` gives, wherever that's used.
spec fn Recipe.has_colors(
  self,
  colors: Colors,
  top: Words,
  bottom: Words,
  coverage: Levels,
  k: masks.Lane16,
) -> Bool {
  (from, to) = (@source.order, @destination.order)
  if @weight(top[k], bottom[k], coverage[k]) == 0 { return true }
  colors[0][k] == @color(top[k], bottom[k], coverage[k], from.red, to.red)
    and colors[1][k] == @color(top[k], bottom[k], coverage[k], from.green, to.green)
    and colors[2][k] == @color(top[k], bottom[k], coverage[k], from.blue, to.blue)
}

// Returns whether any pixel of `top` shows at all.
pub inline fn Recipe.shows(self, top: Words, coverage: Levels) -> Bool {
  claim result or every k in 0..lanes { @source.alpha_of(top[k]) == 0 or coverage[k] == 0 }

  not all_lanes(k => min(@source.alpha_of(top[k]), coverage[k]) == 0)
}

inline fn all_lanes(holds: fn(masks.Lane16) -> Bool) -> Bool {
  claim if result {
    every k in 0..lanes { holds(k) }
  }

  masks.bitmask_x16(k => not holds(k)) == 0
}

// Normal mode, where `top` hides `bottom`, so that only the order of the channels may change.
inline fn Recipe.copied(self, top: Words, bottom: Words) -> Words {
  proved require @is_normal(), every k in 0..lanes { @source.alpha_of(top[k]) == 255 }
  claim every k in 0..lanes { result[k] == @blend(top[k], bottom[k], 255) }

  var out = [u32(0); lanes]
  for k in 0..lanes {
    proof hides(self, top[k], bottom[k], @source.order.red, @destination.order.red)
    proof hides(self, top[k], bottom[k], @source.order.green, @destination.order.green)
    proof hides(self, top[k], bottom[k], @source.order.blue, @destination.order.blue)
    red = level_at(top[k], @source.order.red)
    green = level_at(top[k], @source.order.green)
    blue = level_at(top[k], @source.order.blue)
    out[k] = @destination.pack(red, green, blue, 255, bottom[k])
  }

  out
}

// Normal mode at full coverage, onto pixels that are premultiplied or opaque.
inline fn Recipe.full_normal_pixels(self, top: Words, bottom: Words) -> Words {
  proved require @is_normal(), every k in 0..lanes { @is_flat(bottom[k]) }
  claim every k in 0..lanes { result[k] == @blend(top[k], bottom[k], 255) }

  (from, to) = (@source.order, @destination.order)
  var out = [u32(0); lanes]
  for k in 0..lanes {
    (upper, lower) = (@source.alpha_of(top[k]), @destination.alpha_of(bottom[k]))
    red = @full_normal_color(top[k], bottom[k], from.red, to.red)
    green = @full_normal_color(top[k], bottom[k], from.green, to.green)
    blue = @full_normal_color(top[k], bottom[k], from.blue, to.blue)
    proof full_alpha(upper, lower)
    pixel = @destination.pack(red, green, blue, upper + over_255(lower * (255 - upper)), bottom[k])
    out[k] = if upper > 0 { pixel } else { bottom[k] }
  }

  out
}

// One channel of one lane of `full_normal_pixels`.
inline fn Recipe.full_normal_color(self, top: u32, bottom: u32, from: Shift, to: Shift) -> u32 {
  proved require @is_normal(), @is_flat(bottom)
  claim result == @color(top, bottom, 255, from, to)

  proof flat_normal(self, top, bottom, 255, from, to)
  ink = @source.ink_of(top, from)
  under = min(level_at(bottom, to), @destination.alpha_of(bottom))
  over_255(ink.amount + under * (255 - ink.alpha))
}

// Divides a number of up to 255² by 255, to the nearest whole number.
inline fn over_255(n: u32) -> u32 {
  claim if n <= full_squared { result == (n + 127) / 255 }

  (n +% 128 +% ((n +% 128) >> 8)) >> 8
}

// Normal mode, onto pixels that are premultiplied or opaque.
inline fn Recipe.normal_colors(self, top: Words, bottom: Words, coverage: Levels) -> Colors {
  proved require @is_normal(), every k in 0..lanes { @is_flat(bottom[k]) }
  claim every k in 0..lanes { @has_colors(result, top, bottom, coverage, k) }

  (from, to) = (@source.order, @destination.order)
  var colors = [[u32(0); lanes]; 3]
  for k in 0..lanes {
    colors[0][k] = @normal_color(top[k], bottom[k], coverage[k], from.red, to.red)
    colors[1][k] = @normal_color(top[k], bottom[k], coverage[k], from.green, to.green)
    colors[2][k] = @normal_color(top[k], bottom[k], coverage[k], from.blue, to.blue)
  }

  colors
}

// One channel of one lane of `normal_colors`.
inline fn Recipe.normal_color(
  self,
  top: u32,
  bottom: u32,
  coverage: Level,
  from: Shift,
  to: Shift,
) -> u32 {
  proved require @is_normal(), @is_flat(bottom)
  claim result == @color(top, bottom, coverage, from, to)

  proof flat_normal(self, top, bottom, coverage, from, to)
  ink = @source.ink_of(top, from)
  under = min(level_at(bottom, to), @destination.alpha_of(bottom))
  rounded_level(ink.amount * coverage + under * (full_squared - ink.alpha * coverage))
}

// Any action and mode, onto any pixels.
inline fn Recipe.mixed_colors(
  self,
  top: Words,
  bottom: Words,
  coverage: Levels,
  is_flat: Bool,
) -> Colors {
  proved require if is_flat {
    every k in 0..lanes { @is_flat(bottom[k]) }
  } else {
    @destination.alpha is not :premultiplied
  }

  claim every k in 0..lanes { @has_colors(result, top, bottom, coverage, k) }

  // Each arm gets a copy of the loop, in which the mode is a constant.
  amounts = match @mode {
    :normal => @amounts(:normal, top, bottom, coverage)
    :multiply => @amounts(:multiply, top, bottom, coverage)
    :screen => @amounts(:screen, top, bottom, coverage)
    :overlay => @amounts(:overlay, top, bottom, coverage)
    :hard_light => @amounts(:hard_light, top, bottom, coverage)
    :darken => @amounts(:darken, top, bottom, coverage)
    :lighten => @amounts(:lighten, top, bottom, coverage)
    :difference => @amounts(:difference, top, bottom, coverage)
    :exclusion => @amounts(:exclusion, top, bottom, coverage)
    :add => @amounts(:add, top, bottom, coverage)
    :subtract => @amounts(:subtract, top, bottom, coverage)
  }

  var colors = [[u32(0); lanes]; 3]
  if is_flat {
    for k in 0..lanes {
      invariant every j in 0..k { @has_colors(colors, top, bottom, coverage, j) }

      colors[0][k] = rounded_amount(amounts[0][k])
      colors[1][k] = rounded_amount(amounts[1][k])
      colors[2][k] = rounded_amount(amounts[2][k])
    }
  } else {
    for k in 0..lanes {
      weight = @weight(top[k], bottom[k], coverage[k])
      colors[0][k] = long_division(amounts[0][k], weight)
      colors[1][k] = long_division(amounts[1][k], weight)
      colors[2][k] = long_division(amounts[2][k], weight)
    }
  }

  colors
}

inline fn Recipe.amounts(self, mode: Mode, top: Words, bottom: Words, coverage: Levels) -> Colors {
  spec a = @source.order
  spec b = @destination.order
  claim every k in 0..lanes {
    result[0][k] == @amount(mode, top[k], bottom[k], coverage[k], a.red, b.red)
      and result[1][k] == @amount(mode, top[k], bottom[k], coverage[k], a.green, b.green)
      and result[2][k] == @amount(mode, top[k], bottom[k], coverage[k], a.blue, b.blue)
  }

  (from, to) = (@source.order, @destination.order)
  var out = [[u32(0); lanes]; 3]
  for k in 0..lanes {
    out[0][k] = @amount(mode, top[k], bottom[k], coverage[k], from.red, to.red)
    out[1][k] = @amount(mode, top[k], bottom[k], coverage[k], from.green, to.green)
    out[2][k] = @amount(mode, top[k], bottom[k], coverage[k], from.blue, to.blue)
  }

  out
}

// Returns the level that's nearest to an amount, which is out of 255⁴.
inline fn rounded_amount(amount: u32) -> u32 { (amount +% full_cubed / 2) / full_cubed }

// Divides to the nearest whole number, which has to be under 256. Vectors have no instruction for
// it.
inline fn long_division(amount: u32, divisor: u32) -> u32 {
  claim if 0 < divisor <= full_cubed and amount <= 255 * divisor {
    result == (amount + divisor / 2) / divisor
  }

  var rest = amount +% divisor / 2, quotient: u32 = 0
  for bit in reverse 0..8 {
    invariant quotient + (1 << bit) <= 256
    invariant if 0 < divisor <= full_cubed and amount <= 255 * divisor {
      rest < divisor * (1 << bit) and rest + quotient * divisor == amount + divisor / 2
    }

    step = divisor <<% bit
    quotient += if rest >= step { u32(1) << bit } else { 0 }
    rest = min(rest, rest -% step)
  }

  quotient
}
