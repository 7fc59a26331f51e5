// A slow and obvious version of the library, for tests to compare it with, in two layers.
// `exact_pixel` has the formulas in floating point, and calls none of the library's
// functions. `blend` calls only `Recipe.blend`, which pixel.tests compares with `exact_pixel`.
import ./geometry { Layout, Rect }
import ./pixel { Format, Mode, Recipe }
import ./plan { Mask, Request }

// Returns the position of the channel 'r', 'g', 'b' or 'a' among a pixel's bytes.
pub fn position(format: Format, channel: u8) -> Int {
  format.order.name.find(channel) else panic("no such channel")
}

fn alpha_of(format: Format, bytes: [u8]) -> F64 {
  if format.alpha is :opaque { 1.0 } else { F64(bytes[position(format, 'a')]) / 255.0 }
}

// Returns a channel's straight color, from 0 to 1.
fn color_of(format: Format, bytes: [u8], channel: u8) -> F64 {
  stored = F64(bytes[position(format, channel)]) / 255.0
  if format.alpha is not :premultiplied { return stored }
  alpha = alpha_of(format, bytes)
  if alpha == 0.0 { 0.0 } else { min(stored / alpha, 1.0) }
}

fn hard_light(top: F64, bottom: F64) -> F64 {
  if top <= 0.5 { 2.0 * top * bottom } else { 1.0 - 2.0 * (1.0 - top) * (1.0 - bottom) }
}

fn mix(mode: Mode, top: F64, bottom: F64) -> F64 {
  match mode {
    :normal => top
    :multiply => top * bottom
    :screen => 1.0 - (1.0 - top) * (1.0 - bottom)
    :overlay => hard_light(bottom, top)
    :hard_light => hard_light(top, bottom)
    :darken => min(top, bottom)
    :lighten => max(top, bottom)
    :difference => (top - bottom).abs()
    :exclusion => top + bottom - 2.0 * top * bottom
    :add => min(top + bottom, 1.0)
    :subtract => max(bottom - top, 0.0)
  }
}

// Returns the four bytes that blending should give, before they're rounded.
pub fn exact_pixel(recipe: Recipe, top: [u8], bottom: [u8], coverage: u8) -> List<F64> {
  (from, to) = (recipe.source, recipe.destination)
  var exact = bottom.map(byte => F64(byte))
  top_alpha = alpha_of(from, top) * F64(coverage) / 255.0
  bottom_alpha = alpha_of(to, bottom)
  alpha = match recipe.action {
    :over => top_alpha + bottom_alpha * (1.0 - top_alpha)
    :erase => bottom_alpha * (1.0 - top_alpha)
    :alpha_lock => bottom_alpha
    :behind => bottom_alpha + top_alpha * (1.0 - bottom_alpha)
  }

  if top_alpha == 0.0 { return exact }
  if 255.0 * alpha < 0.5 {
    return if bottom_alpha > 0.0 { [0.0, 0.0, 0.0, 0.0] } else { exact }
  }

  if to.alpha is not :opaque { exact[position(to, 'a')] = 255.0 * alpha }
  for channel in "rgb".bytes {
    (upper, lower) = (color_of(from, top, channel), color_of(to, bottom, channel))
    shown = (1.0 - bottom_alpha) * upper + bottom_alpha * mix(recipe.mode, upper, lower)
    color = match recipe.action {
      :over => (top_alpha * shown + (1.0 - top_alpha) * bottom_alpha * lower) / alpha
      :erase => lower
      :alpha_lock => (1.0 - top_alpha) * lower + top_alpha * mix(recipe.mode, upper, lower)
      :behind => (bottom_alpha * lower + top_alpha * (1.0 - bottom_alpha) * upper) / alpha
    }

    exact[position(to, channel)] = 255.0
      * if to.alpha is :premultiplied { color * alpha } else { color }
  }

  exact
}

pub fn is_refused(recipe: Recipe) -> Bool {
  recipe.action is :erase and recipe.destination.alpha is :opaque
}

fn is_in(rect: Rect, x: Int, y: Int) -> Bool {
  0 <= i128(x) - i128(rect.x) < rect.width and 0 <= i128(y) - i128(rect.y) < rect.height
}

// Returns where a pixel's bytes start, or none if the picture has no such pixel.
fn locate(layout: Layout, pixel_size: Int, x: i128, y: i128) -> Int? {
  if not (0 <= x < layout.width and 0 <= y < layout.height) { return none }
  layout.offset + Int(y) * layout.stride + Int(x) * pixel_size
}

// A pixel (x, y) of the destination, whose bytes start at `at`, and the source's that lands on it.
data Landing { x: Int, y: Int, at: Int, source_x: Int, source_y: Int, from: Int, coverage: Int }

// Asks of each pixel of the destination whether the request reaches it, and so does no clipping.
fn landings(request: Request, mask: Mask?) -> List<Landing> {
  Request { area, to, flip, .. } = request
  var all = List<Landing>()
  for y in 0..request.destination.height {
    for x in 0..request.destination.width {
      if not is_in(Rect { ..area, x: to.x, y: to.y }, x, y) { continue }
      if request.clip is some(clip) and not is_in(clip, x, y) { continue }

      (across, down) = (x - to.x, y - to.y)
      source_x = i128(area.x) + if flip.left_right { area.width - 1 - across } else { across }
      source_y = i128(area.y) + if flip.top_bottom { area.height - 1 - down } else { down }
      from = locate(request.source, 4, source_x, source_y) else continue
      at = locate(request.destination, 4, x, y) else panic("it's in the destination")
      var coverage = Int(request.opacity)
      if mask is some(m) {
        level_at = locate(m.layout, 1, i128(x) - i128(m.at.x), i128(y) - i128(m.at.y)) else continue
        coverage = (F64(coverage) * F64(m.bytes[level_at]) / 255.0).round().to_int_clamped(0, 255)
      }

      all.push(Landing {
        x,
        y,
        at,
        source_x: Int(source_x),
        source_y: Int(source_y),
        from,
        coverage,
      })
    }
  }

  all
}

// Compares each pixel that a flip reads with each that it blends, if both are in one buffer.
pub fn is_unflippable(request: Request, mask: Mask?) -> Bool {
  if not request.flip.left_right and not request.flip.top_bottom { return false }
  all = landings(request, mask)
  by_address = Map.of(all, landing => (landing.at, landing))
  var shifts = Set<(Int, Int)>()
  for reader in all {
    for gap in -3..=3 {
      written = by_address.get(reader.from + gap) else continue
      if gap != 0 { return true }
      shifts.add((written.x - reader.source_x, written.y - reader.source_y))
    }
  }

  shifts.size > 1
}

pub fn blend(edit destination: [u8], source: [u8], request: Request, mask: Mask?) -> Rect {
  var columns = List<Int>(), rows = List<Int>()
  for landing in landings(request, mask) {
    Landing { x, y, at, from, coverage, .. } = landing
    before = destination.load_le32(at)
    after = request.recipe.blend(source.load_le32(from), before, u32(coverage))
    destination.store_le32(at, after)
    if after != before {
      columns.push(x)
      rows.push(y)
    }
  }

  (columns_used, rows_used) = (extent(columns), extent(rows))
  Rect { x: columns_used.0, y: rows_used.0, width: columns_used.1, height: rows_used.1 }
}

// Returns the least of the numbers, and the length of the range that they cover.
fn extent(numbers: [Int]) -> (Int, Int) {
  least = numbers.min() else return (0, 0)
  (least, (numbers.max() else least) - least + 1)
}
