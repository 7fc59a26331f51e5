// What a call has to do, pixel by pixel, with no clipping and no order of work. These definitions
// are only for claims and proofs. They're never built into the library.
import ./colors { Layers, coverage_for, erases_opaque, is_harmless, keeps_format }
import ./fill { Fill }
import ./geometry { Layout, Point, Rect }
import ./pixel { Format }
import ./plan { Mask, Refusal, Request }
import ./run { blended, pixel_at }

pub spec fn has_pixel(layout: Layout, x: Int, y: Int) -> Bool {
  0 <= x < layout.width and 0 <= y < layout.height
}

pub spec fn row_start(layout: Layout, y: Int) -> Int {
  opaque
  layout.offset + y * layout.stride
}

pub spec fn address(layout: Layout, pixel_size: Int, x: Int, y: Int) -> Int {
  row_start(layout, y) + x * pixel_size
}

pub spec fn holds(rect: Rect, x: Int, y: Int) -> Bool {
  rect.x <= x < rect.x + rect.width and rect.y <= y < rect.y + rect.height
}

// The rows don't overlap, and the last pixel is within `size` bytes.
pub spec fn is_sound(layout: Layout, pixel_size: Int, size: Int) -> Bool {
  Layout { width, height, stride, offset } = layout
  if width < 0 or height < 0 or stride < 0 or offset < 0 { return false }
  if width == 0 or height == 0 { return true }
  stride >= width * pixel_size and offset + (height - 1) * stride + width * pixel_size <= size
}

pub spec fn is_valid(
  request: Request,
  mask: Mask?,
  destination_size: Int,
  source_size: Int,
) -> Bool {
  if mask is some(m) and not is_sound(m.layout, 1, m.bytes.size) { return false }
  if request.clip is some(clip) and (clip.width < 0 or clip.height < 0) { return false }
  request.area.width >= 0
    and not erases_opaque(request.recipe)
    and request.area.height >= 0
    and is_sound(request.destination, 4, destination_size)
    and is_sound(request.source, 4, source_size)
}

// The argument that `reason` names is at fault, whether or not others are too.
pub spec fn is_true_reason(
  reason: Refusal,
  request: Request,
  mask: Mask?,
  destination_size: Int,
  source_size: Int,
) -> Bool {
  match reason {
    :bad_destination => not is_sound(request.destination, 4, destination_size)
    :bad_source => not is_sound(request.source, 4, source_size)
    :bad_mask => mask is some(m) and not is_sound(m.layout, 1, m.bytes.size)
    :negative_size =>
      is_backward(request.area) or (request.clip is some(clip) and is_backward(clip))
    :no_alpha_to_erase => erases_opaque(request.recipe)
    :unflippable_overlap => false  // Only `blend_within` can have this reason.
  }
}

// The same, for a color.
pub spec fn is_true_reason_for_color(reason: Refusal, fill: Fill, mask: Mask?, size: Int) -> Bool {
  match reason {
    :bad_destination => not is_sound(fill.destination, 4, size)
    :bad_source | :unflippable_overlap => false
    :bad_mask => mask is some(m) and not is_sound(m.layout, 1, m.bytes.size)
    :negative_size => (fill.area is some(area) and is_backward(area))
      or (fill.clip is some(clip) and is_backward(clip))
    :no_alpha_to_erase => fill.action is :erase and fill.format.alpha is :opaque
  }
}

spec fn is_backward(rect: Rect) -> Bool { rect.width < 0 or rect.height < 0 }

// The source's column that lands on the destination's column `x`, whether or not either exists.
pub spec fn column_for(request: Request, x: Int) -> Int {
  across = x - request.to.x
  request.area.x + if request.flip.left_right { request.area.width - 1 - across } else { across }
}

// The same, for the row `y`.
pub spec fn row_for(request: Request, y: Int) -> Int {
  down = y - request.to.y
  request.area.y + if request.flip.top_bottom { request.area.height - 1 - down } else { down }
}

// The request blends a source pixel onto the destination's pixel (x, y).
pub spec fn reaches(request: Request, mask: Mask?, x: Int, y: Int) -> Bool {
  opaque
  (source_x, source_y) = (column_for(request, x), row_for(request, y))
  if request.clip is some(clip) and not holds(clip, x, y) { return false }
  if mask is some(m) and not has_pixel(m.layout, x - m.at.x, y - m.at.y) { return false }
  has_pixel(request.destination, x, y)
    and has_pixel(request.source, source_x, source_y)
    and holds(request.area, source_x, source_y)
}

// How far one pixel is from another. Unlike a Point's, its numbers have no limit.
pub spec data Offset { x: Int, y: Int }

// If the source pixel that's blended onto `reader` shares a byte with `other`, which is blended
// too, then it shares all four, and `other` has its coordinates plus `offset`.
pub spec fn agree(
  request: Request,
  mask: Mask?,
  offset: Offset,
  reader: Point,
  other: Point,
) -> Bool {
  (x, y) = (column_for(request, reader.x), row_for(request, reader.y))
  gap = address(request.source, 4, x, y) - address(request.destination, 4, other.x, other.y)
  are_blended =
    reaches(request, mask, reader.x, reader.y) and reaches(request, mask, other.x, other.y)
  if not (are_blended and -4 < gap < 4) { return true }
  gap == 0 and other.x == x + offset.x and other.y == y + offset.y
}

pub spec fn lines_up(request: Request, mask: Mask?, offset: Offset) -> Bool {
  opaque
  every reader: Point {
    every other: Point { agree(request, mask, offset, reader, other) }
  }
}

// The request flips, and its pictures, which are in one buffer, overlap and don't line up.
pub spec fn is_unflippable(request: Request, mask: Mask?) -> Bool {
  (request.flip.left_right or request.flip.top_bottom)
    and every offset: Offset { not lines_up(request, mask, offset) }
}

// One call's arguments, with the bytes of both pictures as they were before it. If there's a
// `color`, every source pixel is that, and only the size of `source` counts.
pub spec data Paste {
  before: [u8],
  source: [u8],
  request: Request,
  mask: Mask?,
  color: u32? = none,
}

// The pixel (x, y) of the destination, if its buffer holds `bytes`.
pub spec fn Paste.pixel(self, bytes: [u8], x: Int, y: Int) -> u32 {
  pixel_at(bytes, address(@request.destination, 4, x, y))
}

// The source pixel that lands on (x, y).
pub spec fn Paste.top(self, x: Int, y: Int) -> u32 {
  if @color is some(color) { return color }
  pixel_at(@source, address(@request.source, 4, column_for(@request, x), row_for(@request, y)))
}

// The mask's level over (x, y).
pub spec fn Paste.level(self, x: Int, y: Int) -> u8 {
  m = @mask else return 255
  at = address(m.layout, 1, x - m.at.x, y - m.at.y)
  if 0 <= at < m.bytes.size { m.bytes[at] } else { 0 }
}

// What the pixel (x, y) should become.
pub spec fn Paste.wanted(self, x: Int, y: Int) -> u32 {
  opaque
  bottom = @pixel(@before, x, y)
  if not reaches(@request, @mask, x, y) { return bottom }
  blended(@request.recipe, @top(x, y), bottom, @level(x, y), @request.opacity)
}

pub spec fn Paste.is_drawn(self, after: [u8]) -> Bool {
  every y in 0..@request.destination.height {
    every x in 0..@request.destination.width { @pixel(after, x, y) == @wanted(x, y) }
  }
}

// Byte `i` of the destination's buffer belongs to a pixel that the request reaches.
pub spec fn Paste.is_reached(self, i: Int) -> Bool {
  layout = @request.destination
  any y in 0..layout.height {
    any x in 0..layout.width {
      reaches(@request, @mask, x, y) and 0 <= i - address(layout, 4, x, y) < 4
    }
  }
}

pub spec fn Paste.is_contained(self, after: [u8]) -> Bool {
  after.size == @before.size
    and every i in 0..after.size { after[i] == @before[i] or @is_reached(i) }
}

pub spec fn Paste.differs(self, after: [u8], x: Int, y: Int) -> Bool {
  has_pixel(@request.destination, x, y) and @pixel(after, x, y) != @pixel(@before, x, y)
}

// This finds the alpha byte for itself, so that it can't share a slip with the code that blends.
pub spec fn is_transparent(format: Format, pixel: u32) -> Bool {
  alpha_byte = if format.order is :rgba | :bgra { pixel >> 24 } else { pixel & 255 }
  format.alpha is not :opaque and alpha_byte == 0
}

// No pixel has changed where the source is transparent.
pub spec fn Paste.ignores_transparent(self, after: [u8]) -> Bool {
  every y in 0..@request.destination.height {
    every x in 0..@request.destination.width {
      if is_transparent(@request.recipe.source, @top(x, y)) { not @differs(after, x, y) }
    }
  }
}

// Where the request reaches (x, y), `pixel` is what the formula gives there. Unlike `wanted`, this
// doesn't rest on any of the code that blends.
pub spec fn Paste.gives(self, x: Int, y: Int, pixel: u32) -> Bool {
  layers = Layers {
    recipe: @request.recipe,
    top: @top(x, y),
    bottom: @pixel(@before, x, y),
    coverage: coverage_for(@level(x, y), @request.opacity),
  }

  not reaches(@request, @mask, x, y) or layers.give(pixel)
}

pub spec fn Paste.follows_formula(self, after: [u8]) -> Bool {
  every y in 0..@request.destination.height {
    every x in 0..@request.destination.width { @gives(x, y, @pixel(after, x, y)) }
  }
}

pub spec fn Paste.keeps_formats(self, after: [u8]) -> Bool {
  every y in 0..@request.destination.height {
    every x in 0..@request.destination.width {
      keeps_format(@request.recipe.destination, @pixel(@before, x, y), @pixel(after, x, y))
    }
  }
}

// Alpha lock has changed no alpha, erasing has raised none, and painting behind has changed no
// pixel that was fully opaque.
pub spec fn Paste.does_no_harm(self, after: [u8]) -> Bool {
  every y in 0..@request.destination.height {
    every x in 0..@request.destination.width {
      is_harmless(@request.recipe, @pixel(@before, x, y), @pixel(after, x, y))
    }
  }
}

// `rect` holds every changed pixel, and it's either all zeros or has one on each of its four edges.
pub spec fn Paste.is_smallest(self, rect: Rect, after: [u8]) -> Bool {
  Layout { width, height, .. } = @request.destination
  holds_all = every y in 0..height {
    every x in 0..width {
      if @differs(after, x, y) { holds(rect, x, y) }
    }
  }

  if rect == (Rect { x: 0, y: 0, width: 0, height: 0 }) { return holds_all }
  holds_all
    and (any y in 0..height { @differs(after, rect.x, y) })
    and (any y in 0..height { @differs(after, rect.x + rect.width - 1, y) })
    and (any x in 0..width { @differs(after, x, rect.y) })
    and (any x in 0..width { @differs(after, x, rect.y + rect.height - 1) })
}
