// How a pixel is stored, and what blending does to one.
import masks
import ./colors {
  Channels, Layers, alpha_of, channels_of, color_of, coverage_for, erases_opaque, is_harmless,
  is_near, keeps_format, mix, nearest_level, of_255,
}
import ./fraction { Fraction, adds, restates, whole }

part block, proofs/actions, proofs/channels, proofs/formula, proofs/modes, proofs/shortcuts

// A channel's value, an alpha or a coverage, where 255 stands for 1.
pub type Level = u32 where it <= 255

// A product of levels is only rounded at the end. These stand for 1 in a product of two and three.
const full_squared = 255 * 255
const full_cubed = 255 * 255 * 255

type Shift = Int where 0 <= it <= 24

// The order of a pixel's four bytes in memory. The columns say where each channel is, once those
// bytes are read as a little-endian word.
pub table Order | red: Shift | green: Shift | blue: Shift | alpha: Shift {
  rgba          | 0          | 8            | 16          | 24
  bgra          | 16         | 8            | 0           | 24
  argb          | 8          | 16           | 24          | 0
  abgr          | 24         | 16           | 8           | 0
}

// What a pixel's alpha byte means. With `opaque` it means nothing, and it keeps its value.
// The columns let vector code read all three kinds alike, with a `max` in place of a branch. A
// color is capped at its alpha and multiplied by its alpha, unless a column raises that to 255.
pub table Alpha | least_alpha: Level | least_cap: Level | least_factor: Level {
  straight      | 0                  | 255              | 0
  premultiplied | 0                  | 0                | 255
  opaque        | 255                | 255              | 255
}

pub data Format { order: Order, alpha: Alpha }

pub type Mode =
  | normal
  | multiply
  | screen
  | overlay
  | hard_light
  | darken
  | lighten
  | difference
  | exclusion
  | add
  | subtract

// What the source does to the destination.
pub type Action =
  | over        // It's blended on top.
  | erase       // Its alpha takes the destination's away. Its color and the mode play no part.
  | alpha_lock  // It recolors the destination, whose alpha stays as it is.
  | behind      // It goes under the destination. The mode plays no part.

// One color channel of a pixel, with its alpha. `amount` is the color times the alpha, out of 255².
// That holds a straight color and a premultiplied one alike, without rounding either.
data Ink { amount: u32, alpha: Level } where amount <= 255 * alpha

inline fn level_at(pixel: u32, shift: Shift) -> Level { (pixel >> shift) & 255 }

pub inline fn Format.alpha_of(self, pixel: u32) -> Level {
  max(level_at(pixel, @order.alpha), @alpha.least_alpha)
}

// A premultiplied color that's above its alpha isn't valid, and counts as full strength.
inline fn Format.ink_of(self, pixel: u32, shift: Shift) -> Ink {
  alpha = @alpha_of(pixel)
  color = min(level_at(pixel, shift), max(alpha, @alpha.least_cap))
  Ink { amount: color * max(alpha, @alpha.least_factor), alpha }
}

// Returns the mode's color for the part of a pixel that both inks cover, times the size of that
// part, out of 255³. These are the W3C's formulas with both alphas multiplied in, so that none has
// to divide by an alpha.
inline fn mixed(mode: Mode, top: Ink, bottom: Ink) -> u32 {
  claim result <= 255 * top.alpha * bottom.alpha

  white = 255 * top.alpha * bottom.alpha
  upper = top.amount * bottom.alpha
  lower = bottom.amount * top.alpha
  product = top.amount * bottom.amount / 255
  screened = upper + lower - product
  match mode {
    :normal => upper
    :multiply => product
    :screen => screened
    :overlay => if 2 * lower <= white { 2 * product } else { 2 * screened - white }
    :hard_light => if 2 * upper <= white { 2 * product } else { 2 * screened - white }
    :darken => min(upper, lower)
    :lighten => max(upper, lower)
    :difference => max(upper, lower) - min(upper, lower)
    :exclusion => screened - product
    :add => min(upper + lower, white)
    :subtract => lower - min(upper, lower)
  }
}

// Returns the alpha that blending gives, out of 255³.
inline fn blended_alpha(action: Action, top: Level, bottom: Level, coverage: Level) -> u32 {
  claim result <= full_cubed

  match action {
    :over | :behind => full_squared * bottom + top * coverage * (255 - bottom)
    :erase => bottom * (full_squared - top * coverage)
    :alpha_lock => full_squared * bottom
  }
}

// Returns the color of the part of a pixel that `top` covers, times the alpha that the action
// leaves there, out of 255³.
inline fn covered(action: Action, mode: Mode, top: Ink, bottom: Ink) -> u32 {
  claim result
    <= 255 * top.alpha * match action {
      :over | :behind => 255
      :erase => 0
      :alpha_lock => bottom.alpha
    }

  match action {
    :over => top.amount * (255 - bottom.alpha) + mixed(mode, top, bottom)
    :erase => 0
    :alpha_lock => mixed(mode, top, bottom)
    :behind => top.amount * (255 - bottom.alpha) + bottom.amount * top.alpha
  }
}

// Returns the color that blending gives, times its alpha, out of 255⁴, which just fits in 32 bits.
inline fn blended_amount(
  action: Action,
  mode: Mode,
  top: Ink,
  bottom: Ink,
  coverage: Level,
) -> u32 {
  claim result <= 255 * blended_alpha(action, top.alpha, bottom.alpha, coverage) by { cases action }
  claim result
    == covered(action, mode, top, bottom) * coverage
      + bottom.amount * (full_squared - top.alpha * coverage)

  // The operators can't wrap. They only keep a guard out of the vector code.
  covered(action, mode, top, bottom) *% coverage
    +% bottom.amount * (full_squared - top.alpha * coverage)
}

// Returns the level that's nearest to a number out of 255³. Adding half the divisor rounds it.
inline fn rounded_level(n: u32) -> u32 {
  require n <= full_cubed

  (n + full_squared / 2) / full_squared
}

// Returns how much of a source pixel shows through a mask's level and an opacity.
pub inline fn coverage_of(mask: Level, opacity: Level) -> Level {
  claim result == coverage_for(mask, opacity)

  (mask * opacity + 127) / 255
}

// What stays the same for every pixel of one call.
pub data Recipe { source: Format, destination: Format, mode: Mode, action: Action = :over }

pub inline fn Recipe.doing(self, action: Action) -> Recipe { Recipe { ..self, action } }

// Returns what the pixel `bottom` becomes when `top` is blended onto it. `coverage` scales the
// alpha of `top`. Each channel is rounded at the end, so a faint layer keeps its colors.
pub fn Recipe.blend(self, top: u32, bottom: u32, coverage: Level) -> u32 {
  claim if @source.alpha_of(top) == 0 or coverage == 0 { result == bottom }

  alpha = rounded_level(@weight(top, bottom, coverage))
  if @source.alpha_of(top) == 0 or coverage == 0 { return bottom }
  if alpha == 0 { return @vanished(bottom) }

  (from, to) = (@source.order, @destination.order)
  red = @color(top, bottom, coverage, from.red, to.red)
  green = @color(top, bottom, coverage, from.green, to.green)
  blue = @color(top, bottom, coverage, from.blue, to.blue)
  @destination.pack(red, green, blue, alpha, bottom)
}

// Returns what the pixel `bottom` becomes if it's left with no alpha. What was just erased is
// wiped, so that it can't linger in a saved file.
inline fn Recipe.vanished(self, bottom: u32) -> u32 {
  if @action is :erase and @destination.alpha_of(bottom) > 0 { 0 } else { bottom }
}

// Storing either pixel in another order makes no difference to any channel of the result.
pub proof fn order_makes_no_difference(
  one: Recipe,
  top: u32,
  bottom: u32,
  other: Recipe,
  other_top: u32,
  other_bottom: u32,
  coverage: Level,
) {
  require one.mode == other.mode, one.action == other.action
  require one.source.alpha == other.source.alpha, one.destination.alpha == other.destination.alpha
  require channels_of(one.source.order, top) == channels_of(other.source.order, other_top)
  require channels_of(one.destination.order, bottom)
    == channels_of(other.destination.order, other_bottom)

  claim channels_of(one.destination.order, one.blend(top, bottom, coverage))
    == channels_of(other.destination.order, other.blend(other_top, other_bottom, coverage))

  finds_channels(one.source.order, top)
  finds_channels(one.destination.order, bottom)
  finds_channels(other.source.order, other_top)
  finds_channels(other.destination.order, other_bottom)

  // Both read the same alphas and the same inks, and do the same arithmetic on them.
  spec (a, b) = (one.source.order, one.destination.order)
  spec (c, d) = (other.source.order, other.destination.order)
  prove one.source.alpha_of(top) == other.source.alpha_of(other_top)
  prove one.destination.alpha_of(bottom) == other.destination.alpha_of(other_bottom)

  // So each channel comes out the same.
  prove one.weight(top, bottom, coverage) == other.weight(other_top, other_bottom, coverage)
  prove one.color(top, bottom, coverage, a.red, b.red)
    == other.color(other_top, other_bottom, coverage, c.red, d.red)
  prove one.color(top, bottom, coverage, a.green, b.green)
    == other.color(other_top, other_bottom, coverage, c.green, d.green)
  prove one.color(top, bottom, coverage, a.blue, b.blue)
    == other.color(other_top, other_bottom, coverage, c.blue, d.blue)
  prove channels_of(b, one.vanished(bottom)) == channels_of(d, other.vanished(other_bottom))
  blends_channels(one, top, bottom, coverage)
  blends_channels(other, other_top, other_bottom, coverage)
}

// An opaque picture's alpha can't change anyway, so locking it makes no difference.
pub proof fn lock_is_over_if_opaque(recipe: Recipe, top: u32, bottom: u32, coverage: Level) {
  require recipe.destination.alpha is :opaque
  claim recipe.doing(:alpha_lock).blend(top, bottom, coverage)
    == recipe.doing(:over).blend(top, bottom, coverage)
}

// Returns one blended channel, as the destination stores it. With no alpha, there's no color.
fn Recipe.color(self, top: u32, bottom: u32, coverage: Level, from: Shift, to: Shift) -> u32 {
  weight = @weight(top, bottom, coverage)
  if weight == 0 { return 0 }

  divisor = if @destination.alpha is :premultiplied { full_cubed } else { weight }
  (@amount(@mode, top, bottom, coverage, from, to) + divisor / 2) / divisor
}

inline fn Recipe.weight(self, top: u32, bottom: u32, coverage: Level) -> u32 {
  blended_alpha(@action, @source.alpha_of(top), @destination.alpha_of(bottom), coverage)
}

inline fn Recipe.amount(
  self,
  mode: Mode,
  top: u32,
  bottom: u32,
  coverage: Level,
  from: Shift,
  to: Shift,
) -> u32 {
  claim result <= 255 * @weight(top, bottom, coverage)

  blended_amount(
    @action,
    mode,
    @source.ink_of(top, from),
    @destination.ink_of(bottom, to),
    coverage,
  )
}

// Returns the pixel that has these levels, to replace the pixel `was`. An opaque format's
// `least_alpha` has every bit set, so it keeps the alpha byte of `was`.
inline fn Format.pack(self, red: u32, green: u32, blue: u32, alpha: u32, was: u32) -> u32 {
  alpha_byte = (level_at(was, @order.alpha) & @alpha.least_alpha) | (alpha & ~@alpha.least_alpha)
  (red <<% @order.red)
    | (green <<% @order.green)
    | (blue <<% @order.blue)
    | (alpha_byte <<% @order.alpha)
}
