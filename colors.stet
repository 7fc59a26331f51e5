// What blending has to do to one pixel. These definitions are only for claims. They call none of
// the code that blends, and read no column of its tables, so that they can't share a slip with it.
import ./pixel { Format, Order }

pub spec data Channels { red: Int, green: Int, blue: Int, alpha: Int }

// A pixel is its four bytes, read as a little-endian word.
pub spec fn channels_of(order: Order, pixel: u32) -> Channels {
  (a, b, c, d) = (pixel & 255, (pixel >> 8) & 255, (pixel >> 16) & 255, pixel >> 24)
  match order {
    :rgba => Channels { red: a, green: b, blue: c, alpha: d }
    :bgra => Channels { blue: a, green: b, red: c, alpha: d }
    :argb => Channels { alpha: a, red: b, green: c, blue: d }
    :abgr => Channels { alpha: a, blue: b, green: c, red: d }
  }
}

// An opaque pixel keeps its fourth byte, and a premultiplied one that changes has no color above
// its alpha, even if it had before.
pub spec fn keeps_format(format: Format, was: u32, now: u32) -> Bool {
  Channels { red, green, blue, alpha } = channels_of(format.order, now)
  match format.alpha {
    :straight => true
    :premultiplied => now == was or (red <= alpha and green <= alpha and blue <= alpha)
    :opaque => alpha == channels_of(format.order, was).alpha
  }
}
