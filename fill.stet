// A color as the source, in place of a picture.
import ./geometry { Layout, Point, Rect }
import ./pixel { Action, Format, Mode, Recipe }
import ./plan { Request }
import ./run {
  Span, blend_run, blended, is_blended, is_change, joined, level_of, mask_part, piece_width,
  pixel_at,
}

// The alpha is straight.
pub data Color { red: u8, green: u8, blue: u8, alpha: u8 }

// Asks for a color to be blended onto the destination's pixels in `area`, or onto all of them if
// there's none. `format` is the destination's, and the other fields are as in a Request.
pub data Fill {
  color: Color,
  destination: Layout,
  format: Format,
  area: Rect? = none,
  clip: Rect? = none,
  mode: Mode = :normal,
  action: Action = :over,
  opacity: u8 = 255,
}

// Returns the color as a pixel of the source that `Fill.request` describes.
pub fn Color.pixel(self) -> u32 {
  u32(@red) | (u32(@green) << 8) | (u32(@blue) << 16) | (u32(@alpha) << 24)
}

// Returns the same request for a picture that lies exactly over the destination, so that a color is
// checked and clipped as a picture is. That picture is never made.
pub fn Fill.request(self) -> Request {
  area = @area else Rect { x: 0, y: 0, width: @destination.width, height: @destination.height }
  source = Format { order: :rgba, alpha: :straight }
  Request {
    source: @destination,
    destination: @destination,
    area,
    to: Point { x: area.x, y: area.y },
    clip: @clip,
    recipe: Recipe { source, destination: @format, mode: @mode, action: @action },
    opacity: @opacity,
  }
}

// Does what `blend_run` would if every pixel of the source were `top`. It puts a piece of such a
// source on the stack, and uses that for each piece of the run.
pub fn fill_run(
  edit destination: [u8],
  top: u32,
  mask: [u8]?,
  recipe: Recipe,
  opacity: u8,
) -> Span? {
  require destination.size % 4 == 0
  require if mask is some(levels) { 4 * levels.size == destination.size }
  claim is_blended(destination, old destination, :color(top), mask, recipe, opacity)
  claim is_change(result, destination, old destination, destination.size / 4)

  width = destination.size / 4
  var piece = [u8(0); 4 * piece_width], x: Size = 0, changed: Span? = none
  for i in 0..min(piece_width, width) {
    invariant every j in 0..i { pixel_at(piece, 4 * j) == top }

    piece.store_le32(4 * i, top)
  }

  while x < width {
    // The pixels before `x` are blended, and the span fits them.
    invariant every i in 0..x {
      pixel_at(destination, 4 * i)
        == blended(recipe, top, pixel_at(old destination, 4 * i), level_of(mask, i), opacity)
    }

    invariant is_change(changed, destination, old destination, x)

    // The rest are untouched.
    invariant every i in 4 * x..destination.size { destination[i] == (old destination)[i] }

    count = min(piece_width, width - x)
    (start, size) = (4 * x, 4 * count)
    levels = mask_part(mask, x, count)
    spec before = destination
    prove every i in x..x + count {
      pixel_at(before[start..start + size], 4 * (i - x)) == pixel_at(old destination, 4 * i)
        and pixel_at(piece[..size], 4 * (i - x)) == top
    }

    span = blend_run(edit destination[start..start + size], piece[..size], levels, recipe, opacity)
    prove every i in 0..x { pixel_at(destination, 4 * i) == pixel_at(before, 4 * i) }

    changed = joined(changed, span, x)
    x += count
  }

  changed
}
