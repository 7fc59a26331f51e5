// Checks a caller's request and clips it, before any pixel is touched.
import ./geometry { Flip, Layout, Point, Rect, largest_size }
import ./pixel { Recipe }
import ./rules {
  address, column_for, is_sound, is_true_reason, is_valid, reaches, row_for, row_start,
}

// Asks for the source's pixels in `area` to be blended onto the destination, with the top left
// corner of `area` at `to`. Any part of it may be off either picture. If there's a `clip`, only the
// destination's pixels inside that are blended. `flip` mirrors the area before any clipping.
pub data Request {
  source: Layout,
  destination: Layout,
  area: Rect,
  to: Point,
  clip: Rect? = none,
  recipe: Recipe,
  opacity: u8 = 255,
  flip: Flip = Flip {},
}

// One byte for each pixel, from 0, which hides the source, to 255, which shows it in full. The
// mask's top left pixel lies over the destination's pixel `at`. Nothing outside the mask is
// blended.
pub data Mask { bytes: [u8], layout: Layout, at: Point }

// Why a call was refused.
pub type Refusal =
  | bad_destination
  | bad_source
  | bad_mask
  | negative_size
  | no_alpha_to_erase
  | unflippable_overlap

// Where the clipped rectangle's rows are in one buffer.
pub data Rows { start: Size, stride: Int }

pub spec fn Rows.position(self, row: Int) -> Int {
  opaque
  @start + row * @stride
}

pub inline fn Rows.at(self, row: Size) -> Size {
  proved require 0 <= @position(row) <= largest_size
  claim result == @position(row)

  @start + row * @stride
}

// These are the rows of the rectangle at (x, y) in a picture, and they're all within `size` bytes.
pub spec fn Rows.lie_at(
  self,
  layout: Layout,
  pixel_size: Int,
  x: Int,
  y: Int,
  width: Int,
  height: Int,
  size: Int,
) -> Bool {
  (every row in 0..height {
    @position(row) == address(layout, pixel_size, x, y + row)
      and 0 <= @position(row) <= size - width * pixel_size
  })
    and every a in 0..height {
      every b in a + 1..height { @position(a) + width * pixel_size <= @position(b) }
    }
}

// The pixels that are left after clipping. (x, y) is their top left corner in the destination.
pub data Plan {
  x: Size,
  y: Size,
  width: Size,
  height: Size,
  destination: Rows,
  source: Rows,  // These are as the source has them, before they're flipped.
  mask: Rows = Rows { start: 0, stride: 0 },  // This is unused if there's no mask.
  flip: Flip,
}

pub spec fn mirrored(at: Int, size: Int, is_flipped: Bool) -> Int {
  if is_flipped { size - 1 - at } else { at }
}

// Returns which of the source's rows lands on `row`.
pub inline fn Plan.source_row(self, row: Size) -> Size {
  proved require row < @height

  if @flip.top_bottom { @height - 1 - row } else { row }
}

// The plan has just the pixels that the request reaches, and finds each of them in each buffer.
pub spec fn Plan.is_for(
  self,
  request: Request,
  mask: Mask?,
  destination_size: Int,
  source_size: Int,
) -> Bool {
  Request { destination, source, flip, .. } = request
  from_x = column_for(request, if flip.left_right { @x + @width - 1 } else { @x })
  from_y = row_for(request, if flip.top_bottom { @y + @height - 1 } else { @y })
  if mask is some(m)
      and not @mask.lie_at(m.layout, 1, @x - m.at.x, @y - m.at.y, @width, @height, m.bytes.size) {
    return false
  }

  @width > 0
    and @height > 0
    and @x + @width <= destination.width <= largest_size
    and @y + @height <= destination.height <= largest_size
    and @destination.lie_at(destination, 4, @x, @y, @width, @height, destination_size)
    and @source.lie_at(source, 4, from_x, from_y, @width, @height, source_size)
    and @flip == flip
    and every y in 0..destination.height {
      every x in 0..destination.width {
        reaches(request, mask, x, y) == (@x <= x < @x + @width and @y <= y < @y + @height)
      }
    }
}

// Returns the mask's levels for one row of the plan, or none if there's no mask.
pub inline fn Plan.levels(self, mask: Mask?, row: Size) -> [u8]? {
  proved require if mask is some(m) { 0 <= @mask.position(row) <= m.bytes.size - @width }

  bytes = (try mask).bytes
  at = @mask.at(row)
  bytes[at..at + @width]
}

inline fn rows_from(layout: Layout, pixel_size: u8, x: Int, y: Int) -> Rows {
  proved require is_sound(layout, pixel_size, largest_size), pixel_size > 0
  proved require 0 <= x < layout.width, 0 <= y < layout.height
  claim result.stride == layout.stride
  claim result.start == layout.offset + y * layout.stride + x * pixel_size

  Rows { start: layout.offset + y * layout.stride + x * pixel_size, stride: layout.stride }
}

// Returns how far the source's first edge is from the area's along one axis, once both are flipped.
inline fn inset(area_start: Int, area_size: Int, source_size: Int, is_flipped: Bool) -> i128 {
  if is_flipped {
    i128(area_start) + i128(area_size) - i128(source_size)
  } else {
    -i128(area_start)
  }
}

// Returns none if clipping leaves nothing to blend.
pub fn Request.plan(self, destination_size: Size, source_size: Size, mask: Mask?) -> Plan?
    fails Refusal {
  claim succeeds == is_valid(self, mask, destination_size, source_size)
  claim if fails reason {
    is_true_reason(reason, self, mask, destination_size, source_size)
  }

  claim if succeeds and result is some(plan) {
    plan.is_for(self, mask, destination_size, source_size)
  }

  claim if succeeds and result is none {
    every y in 0..@destination.height {
      every x in 0..@destination.width { not reaches(self, mask, x, y) }
    }
  }

  if not @destination.fits(4, destination_size) { fail :bad_destination }
  if not @source.fits(4, source_size) { fail :bad_source }
  if mask is some(m) and not m.layout.fits(1, m.bytes.size) { fail :bad_mask }
  if @area.width < 0 or @area.height < 0 { fail :negative_size }
  if @clip is some(clip) and (clip.width < 0 or clip.height < 0) { fail :negative_size }
  if @recipe.action is :erase and @recipe.destination.alpha is :opaque { fail :no_alpha_to_erase }

  // Everything is clipped in the destination's coordinates, where the source's corner is here.
  source_x = i128(@to.x) + inset(@area.x, @area.width, @source.width, @flip.left_right)
  source_y = i128(@to.y) + inset(@area.y, @area.height, @source.height, @flip.top_bottom)
  source = @source.edges_at(source_x, source_y)

  var edges = @destination.edges_at(0, 0)
    .intersect(source)
    .intersect(Rect { ..@area, x: @to.x, y: @to.y }.edges())
  if @clip is some(clip) { edges = edges.intersect(clip.edges()) }
  if mask is some(m) { edges = edges.intersect(m.layout.edges_at(m.at.x, m.at.y)) }
  if edges.is_empty() { return none }

  // What's cut off the right of a flipped source is its own left, and likewise for the bottom.
  from_x = Int(if @flip.left_right { source.right - edges.right } else { edges.left - source.left })
  from_y = Int(if @flip.top_bottom { source.bottom - edges.bottom } else { edges.top - source.top })

  (x, y) = (Int(edges.left), Int(edges.top))
  var plan = Plan {
    x,
    y,
    width: Int(edges.right) - x,
    height: Int(edges.bottom) - y,
    destination: rows_from(@destination, 4, x, y),
    source: rows_from(@source, 4, from_x, from_y),
    flip: @flip,
  }

  if mask is some(m) { plan.mask = rows_from(m.layout, 1, x - m.at.x, y - m.at.y) }

  // In each buffer, the plan's rows are where its layout puts them.
  proof rows_lie(plan.destination, @destination, 4, x, y, plan.width, plan.height, destination_size)
  proof rows_lie(plan.source, @source, 4, from_x, from_y, plan.width, plan.height, source_size)
  proof if mask is some(m) {
    rows_lie(plan.mask, m.layout, 1, x - m.at.x, y - m.at.y, plan.width, plan.height, m.bytes.size)
  }

  plan
}

proof fn rows_lie(
  rows: Rows,
  layout: Layout,
  pixel_size: Int,
  x: Int,
  y: Int,
  width: Int,
  height: Int,
  size: Int,
) {
  require pixel_size is 1 | 4, is_sound(layout, pixel_size, size)
  require 0 <= x < x + width <= layout.width, 0 <= y < y + height <= layout.height
  require rows.stride == layout.stride,
    rows.start == layout.offset + y * layout.stride + x * pixel_size
  claim rows.lie_at(layout, pixel_size, x, y, width, height, size)
  claim layout.width <= size and layout.height <= size
}
