// Checks a caller's request and clips it, before any pixel is touched.
import ./geometry { Layout, Point, Rect }
import ./pixel { Recipe }

// Asks for the source's pixels in `area` to be blended onto the destination, with the top left
// corner of `area` at `to`. Any part of it may be off either picture. If there's a `clip`, only the
// destination's pixels inside that are blended.
pub data Request {
  source: Layout,
  destination: Layout,
  area: Rect,
  to: Point,
  clip: Rect? = none,
  recipe: Recipe,
  opacity: u8 = 255,
}

// One byte for each pixel, from 0, which hides the source, to 255, which shows it in full. The
// mask's top left pixel lies over the destination's pixel `at`. Nothing outside the mask is
// blended.
pub data Mask { bytes: [u8], layout: Layout, at: Point }

// Why a call was refused.
pub type Refusal = bad_destination | bad_source | bad_mask | negative_size

// Where the clipped rectangle's rows are in one buffer.
pub data Rows { start: Size, stride: Int }

pub inline fn Rows.at(self, row: Size) -> Size { @start + row * @stride }

// The pixels that are left after clipping. (x, y) is their top left corner in the destination.
pub data Plan {
  x: Size,
  y: Size,
  width: Size,
  height: Size,
  destination: Rows,
  source: Rows,
  mask: Rows = Rows { start: 0, stride: 0 },  // This is unused if there's no mask.
}

// Returns the mask's levels for one row of the plan, or none if there's no mask.
pub inline fn Plan.levels(self, mask: Mask?, row: Size) -> [u8]? {
  at = @mask.at(row)
  (try mask).bytes[at..at + @width]
}

inline fn rows_from(layout: Layout, pixel_size: u8, x: Int, y: Int) -> Rows {
  Rows { start: layout.offset + y * layout.stride + x * pixel_size, stride: layout.stride }
}

// Returns none if clipping leaves nothing to blend.
pub fn Request.plan(self, destination_size: Size, source_size: Size, mask: Mask?) -> Plan?
    fails Refusal {
  if not @destination.fits(4, destination_size) { fail :bad_destination }
  if not @source.fits(4, source_size) { fail :bad_source }
  if mask is some(m) and not m.layout.fits(1, m.bytes.size) { fail :bad_mask }
  if @area.width < 0 or @area.height < 0 { fail :negative_size }
  if @clip is some(clip) and (clip.width < 0 or clip.height < 0) { fail :negative_size }

  // Everything is clipped in the destination's coordinates, where the source's corner is here.
  source_x = i128(@to.x) - i128(@area.x)
  source_y = i128(@to.y) - i128(@area.y)

  var edges = @destination.edges_at(0, 0)
    .intersect(@source.edges_at(source_x, source_y))
    .intersect(Rect { ..@area, x: @to.x, y: @to.y }.edges())
  if @clip is some(clip) { edges = edges.intersect(clip.edges()) }
  if mask is some(m) { edges = edges.intersect(m.layout.edges_at(m.at.x, m.at.y)) }
  if edges.is_empty() { return none }

  (x, y) = (Int(edges.left), Int(edges.top))
  var plan = Plan {
    x,
    y,
    width: Int(edges.right) - x,
    height: Int(edges.bottom) - y,
    destination: rows_from(@destination, 4, x, y),
    source: rows_from(@source, 4, Int(edges.left - source_x), Int(edges.top - source_y)),
  }

  if mask is some(m) { plan.mask = rows_from(m.layout, 1, x - m.at.x, y - m.at.y) }
  plan
}
