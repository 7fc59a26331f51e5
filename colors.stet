// What blending has to do to one pixel. These definitions are only for claims. They call none of
// the code that blends, and read no column of its tables, so that they can't share a slip with it.
import ./fraction { Fraction, whole }
import ./pixel { Format, Mode, Order }

pub spec data Channels { red: Int, green: Int, blue: Int, alpha: Int }

// A pixel is its four bytes, read as a little-endian word.
pub spec fn channels_of(order: Order, pixel: u32) -> Channels {
  (a, b, c, d) = (pixel & 255, (pixel >> 8) & 255, (pixel >> 16) & 255, pixel >> 24)
  match order {
    :rgba => Channels { red: a, green: b, blue: c, alpha: d }
    :bgra => Channels { blue: a, green: b, red: c, alpha: d }
    :argb => Channels { alpha: a, red: b, green: c, blue: d }
    :abgr => Channels { alpha: a, blue: b, green: c, red: d }
  }
}

// An opaque pixel keeps its fourth byte, and a premultiplied one that changes has no color above
// its alpha, even if it had before.
pub spec fn keeps_format(format: Format, was: u32, now: u32) -> Bool {
  Channels { red, green, blue, alpha } = channels_of(format.order, now)
  match format.alpha {
    :straight => true
    :premultiplied => now == was or (red <= alpha and green <= alpha and blue <= alpha)
    :opaque => alpha == channels_of(format.order, was).alpha
  }
}

spec fn lesser(a: Fraction, b: Fraction) -> Fraction {
  if a.is_at_most(b) { a } else { b }
}

spec fn greater(a: Fraction, b: Fraction) -> Fraction {
  if a.is_at_most(b) { b } else { a }
}

spec fn screen(a: Fraction, b: Fraction) -> Fraction { a.plus(b).minus(a.times(b)) }

spec fn hard_light(top: Fraction, bottom: Fraction) -> Fraction {
  twice = top.times(whole(2))
  if twice.is_at_most(whole(1)) {
    bottom.times(twice)
  } else {
    screen(bottom, twice.minus(whole(1)))
  }
}

// The W3C's blend functions, on straight colors from 0 to 1.
pub spec fn mix(mode: Mode, top: Fraction, bottom: Fraction) -> Fraction {
  match mode {
    :normal => top
    :multiply => top.times(bottom)
    :screen => screen(top, bottom)
    :overlay => hard_light(bottom, top)
    :hard_light => hard_light(top, bottom)
    :darken => lesser(top, bottom)
    :lighten => greater(top, bottom)
    :difference => greater(top, bottom).minus(lesser(top, bottom))
    :exclusion => top.plus(bottom).minus(whole(2).times(top).times(bottom))
    :add => lesser(top.plus(bottom), whole(1))
    :subtract => greater(bottom.minus(top), whole(0))
  }
}
