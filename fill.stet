// A color as the source, in place of a picture.
import ./geometry { Layout, Point, Rect }
import ./pixel { Action, Format, Mode, Recipe }
import ./plan { Request }

// The alpha is straight.
pub data Color { red: u8, green: u8, blue: u8, alpha: u8 }

// Asks for a color to be blended onto the destination's pixels in `area`, or onto all of them if
// there's none. `format` is the destination's, and the other fields are as in a Request.
pub data Fill {
  color: Color,
  destination: Layout,
  format: Format,
  area: Rect? = none,
  clip: Rect? = none,
  mode: Mode = :normal,
  action: Action = :over,
  opacity: u8 = 255,
}

// Returns the color as a pixel of the source that `Fill.request` describes.
pub fn Color.pixel(self) -> u32 {
  u32(@red) | (u32(@green) << 8) | (u32(@blue) << 16) | (u32(@alpha) << 24)
}

// Returns the same request for a picture that lies exactly over the destination, so that a color is
// checked and clipped as a picture is. That picture is never made.
pub fn Fill.request(self) -> Request {
  area = @area else Rect { x: 0, y: 0, width: @destination.width, height: @destination.height }
  source = Format { order: :rgba, alpha: :straight }
  Request {
    source: @destination,
    destination: @destination,
    area,
    to: Point { x: area.x, y: area.y },
    clip: @clip,
    recipe: Recipe { source, destination: @format, mode: @mode, action: @action },
    opacity: @opacity,
  }
}
