import random
import ./fill { Color }
import ./geometry { Flip, Layout }
import ./model
import ./pixel { Action, Format, Mode, Recipe }
import ./scenes { any_bytes, any_request, any_stencil, size_of }

const straight = Format { order: :rgba, alpha: :straight }
const normal = Recipe { source: straight, destination: straight, mode: :normal }

const left_right = Flip { left_right: true }
const top_bottom = Flip { top_bottom: true }
const both_ways = Flip { left_right: true, top_bottom: true }

// Returns a request for all of a picture to go onto another of the same layout.
fn whole(layout: Layout) -> Request {
  area = Rect { x: 0, y: 0, width: layout.width, height: layout.height }
  Request { source: layout, destination: layout, area, to: Point { x: 0, y: 0 }, recipe: normal }
}

// Makes a call on a copy of `before`, and expects what the model does with a paste from `source`.
// `is_shared` says that the call reads its source from that same memory.
fn expect_call(
  before: [u8],
  source: [u8],
  request: Request,
  mask: Mask?,
  is_shared: Bool,
  call: fn(edit [u8]) -> Rect fails Refusal,
) {
  var actual = copy before, expected = copy before
  if model.is_refused(request.recipe) {
    expect call(edit actual) fails :no_alpha_to_erase
  } else if is_shared and model.is_unflippable(request, mask) {
    expect request.source != request.destination  // A picture always lines up with itself.
    expect call(edit actual) fails :unflippable_overlap
  } else {
    changed = call(edit actual)
    expect changed == model.blend(edit expected, source, request, mask)
  }

  expect actual == expected
}

fn expect_model(canvas: [u8], source: [u8], request: Request, mask: Mask? = none) {
  expect_call(
    canvas,
    source,
    request,
    mask,
    is_shared: false,
    call: actual => blend(edit actual, source, request, mask),
  )
}

test "a paste agrees with the model, flipped or not and with or without a mask" (
  seed: u64,
  recipe: Recipe,
) {
  var rng = random.new(seed)
  flip = each(Flip {}, left_right, top_bottom, both_ways)
  request = Request { ..any_request(edit rng, recipe), flip }
  canvas = any_bytes(edit rng, size_of(request.destination, 4))
  source = any_bytes(edit rng, size_of(request.source, 4))
  expect_model(canvas, source, request)
  expect_model(canvas, source, request, any_stencil(edit rng).mask())
}

test "a mask and an opacity both scale the source" {
  var canvas: List<u8> = [0, 0, 0, 255, 0, 0, 0, 255, 0, 0, 0, 255]
  request = Request { ..whole(Layout { width: 3, height: 1, stride: 12 }), opacity: 102 }
  levels: [u8; 3] = [0, 100, 255]
  mask = Mask { bytes: levels, layout: Layout { width: 3, height: 1, stride: 3 }, at: request.to }
  expect blend(edit canvas, [u8(255); 12], request, mask)
    == Rect { x: 1, y: 0, width: 2, height: 1 }
  expect canvas == [0, 0, 0, 255, 40, 40, 40, 255, 102, 102, 102, 255]
}

test "a paste from and to anywhere at all agrees with the model" (
  area: Rect,
  to: Point,
  clip: Rect?,
) {
  var rng = random.new(1)
  flip = each(Flip {}, left_right, top_bottom, both_ways)
  request = Request { ..whole(Layout { width: 5, height: 4, stride: 24 }), area, to, clip, flip }
  (source, before) = (any_bytes(edit rng, 92), List.filled(92, u8(7)))
  if [area, clip else area].all(rect => rect.width >= 0 and rect.height >= 0) {
    expect_model(before, source, request)
  } else {
    var canvas = copy before
    expect blend(edit canvas, source, request, none) fails :negative_size
    expect canvas == before
  }
}

test "the rectangle leaves out pixels that are transparent, or already the right color" {
  layout = Layout { width: 4, height: 4, stride: 16 }
  var canvas = List.filled(64, u8(255)), source = List.filled(64, u8(0))
  source[..16].fill(255)
  source[16 + 2 * 4 + 3] = 9
  source[32 + 1 * 4 + 3] = 9
  expect blend(edit canvas, source, whole(layout), none) == Rect { x: 1, y: 1, width: 2, height: 2 }
}

test "padding keeps its bytes" {
  var canvas = List.filled(12, u8(7))
  _ = blend(
    edit canvas,
    [u8(255); 12],
    whole(Layout { width: 1, height: 2, stride: 6, offset: 1 }),
    none,
  )
  expect canvas == [7, 255, 255, 255, 255, 7, 7, 255, 255, 255, 255, 7]
}

test "a source that's a byte short is refused before any row is blended" {
  var canvas = List.filled(8, u8(7))
  request = whole(Layout { width: 1, height: 2, stride: 4 })
  expect blend(edit canvas, [u8(255); 7], request, none) fails :bad_source
  expect canvas.all(byte => byte == 7)
}

fn grays(levels: [u8]) -> List<u8> {
  List.filled_by(4 * levels.size, i => if i % 4 == 3 { 255 } else { levels[i / 4] })
}

test "a picture is flipped either way, or both" {
  (flip, expected) = each(
    (left_right, grays([3, 2, 1, 6, 5, 4])),
    (top_bottom, grays([4, 5, 6, 1, 2, 3])),
    (both_ways, grays([6, 5, 4, 3, 2, 1])),
  )

  request = Request { ..whole(Layout { width: 3, height: 2, stride: 12 }), flip }
  var canvas = grays([0; 6])
  expect blend(edit canvas, grays([1, 2, 3, 4, 5, 6]), request, none) == request.area
  expect canvas == expected
}

test "a row of several pieces is flipped as a whole, and its mask isn't" {
  var rng = random.new(5)
  width = each(piece_width, piece_width + 1, 2 * piece_width + 21)
  layout = Layout { width, height: 2, stride: 9 * piece_width }
  request = Request { ..whole(layout), flip: both_ways }
  (canvas, bytes) =
    (any_bytes(edit rng, size_of(layout, 4)), any_bytes(edit rng, size_of(layout, 4)))
  expect_model(canvas, bytes, request, Mask { bytes, layout, at: request.to })
}

// The model reads from a copy of the memory as it was.
fn expect_copy(edit rng: random.Rng, request: Request, mask: Mask? = none) {
  (destination_end, source_end) = (size_of(request.destination, 4), size_of(request.source, 4))
  before = any_bytes(edit rng, max(destination_end, source_end))
  expect_call(
    before,
    before,
    request,
    mask,
    is_shared: true,
    call: actual => blend_within(edit actual, destination_end, source_end, request, mask),
  )
}

test "overlapping pictures blend as a copy would" (seed: u64, recipe: Recipe, is_masked: Bool) {
  var rng = random.new(seed)
  request = any_request(edit rng, recipe)
  stencil = any_stencil(edit rng)
  expect_copy(edit rng, request, if is_masked { stencil.mask() } else { none })
}

test "a picture of several pieces to a row scrolls in every direction, through a mask" {
  var rng = random.new(2)
  layout = Layout { width: 2 * piece_width + 21, height: 2, stride: 9 * piece_width }
  to = Point { x: each(-piece_width - 1, -1, 0, 1, piece_width + 1), y: each(-1, 0, 1) }
  bytes = any_bytes(edit rng, size_of(layout, 1))
  expect_copy(edit rng, Request { ..whole(layout), to }, Mask { bytes, layout, at: to })
}

test "rows may cross, so that some move forward in memory and others back" {
  var rng = random.new(3)
  loose = Layout { width: 3, height: 9, stride: 17 }
  for offset in 0..45 {
    tight = Layout { ..loose, stride: 12, offset }
    expect_copy(edit rng, Request { ..whole(loose), destination: tight })
    expect_copy(edit rng, Request { ..whole(loose), source: tight })
  }
}

test "a picture is flipped in place" {
  (flip, expected) = each(
    (left_right, grays([3, 2, 1, 6, 5, 4])),
    (top_bottom, grays([4, 5, 6, 1, 2, 3])),
    (both_ways, grays([6, 5, 4, 3, 2, 1])),
  )

  request = Request { ..whole(Layout { width: 3, height: 2, stride: 12 }), flip }
  var memory = grays([1, 2, 3, 4, 5, 6])
  expect blend_within(edit memory, 24, 24, request, none) == request.area
  expect memory == expected
}

test "any part of a picture flips over any other as a copy would" (seed: u64, recipe: Recipe) {
  var rng = random.new(seed)
  request = any_request(edit rng, recipe)
  flip = each(left_right, top_bottom, both_ways)
  expect_copy(edit rng, Request { ..request, source: request.destination, flip })
}

test "a picture of several pieces to a row flips over itself, through a mask" {
  var rng = random.new(6)
  layout = Layout { width: 2 * piece_width + 21, height: 3, stride: 9 * piece_width }
  to = Point { x: each(-piece_width - 1, -1, 0, 1, piece_width + 1), y: each(-1, 0, 1) }
  flip = each(left_right, top_bottom, both_ways)
  bytes = any_bytes(edit rng, size_of(layout, 1))
  expect_copy(edit rng, Request { ..whole(layout), to, flip }, Mask { bytes, layout, at: to })
}

test "a flip is refused only where its pictures overlap and don't line up" {
  var rng = random.new(7)
  fixed = Layout { width: 3, height: 3, stride: each(12, 24), offset: 64 }
  (stride, flip) = (each(12, 17, 24), each(left_right, top_bottom, both_ways))
  for offset in 0..128 {
    expect_copy(edit rng, Request {
      ..whole(fixed),
      source: Layout { ..fixed, stride, offset },
      flip,
    })
  }
}

test "a picture in shared memory has to fit before its own end" {
  var memory = List.filled_by(16, i => u8(200 + i))
  request = Request { ..whole(Layout { width: 2, height: 1, stride: 8 }), to: Point { x: 1, y: 0 } }
  end = each(-1, 7, 17)
  expect blend_within(edit memory, end, 8, request, none) fails :bad_destination
  expect blend_within(edit memory, 8, end, request, none) fails :bad_source
  expect memory == List.filled_by(16, i => u8(200 + i))
}

// The model pastes a real picture of the color, which is just large enough.
fn expect_picture(edit rng: random.Rng, fill: Fill, mask: Mask?) {
  Fill { color, destination, clip, mode, action, opacity, .. } = fill
  Rect { x, y, width, height } = (fill.area else whole(destination).area)
  bytes = [color.red, color.green, color.blue, color.alpha]
  picture = List.filled_by(4 * width * height, i => bytes[i % 4])
  recipe = Recipe { source: straight, destination: fill.format, mode, action }
  source = Layout { width, height, stride: 4 * width }
  request = Request { ..whole(source), destination, to: Point { x, y }, clip, recipe, opacity }

  canvas = any_bytes(edit rng, size_of(destination, 4))
  expect_call(
    canvas,
    picture,
    request,
    mask,
    is_shared: false,
    call: actual => blend_color(edit actual, fill, mask),
  )
}

test "a color gives what a picture of it would" (
  seed: u64,
  color: Color,
  format: Format,
  mode: Mode,
  action: Action,
) {
  var rng = random.new(seed)
  Request { destination, area, clip, opacity, .. } = any_request(edit rng, normal)
  fill = Fill { color, destination, format, clip, mode, action, opacity }
  stencil = any_stencil(edit rng)
  expect_picture(
    edit rng,
    if rng.below(2) == 0 { fill } else { Fill { ..fill, area } },
    if rng.below(2) == 0 { stencil.mask() } else { none },
  )
}

test "a color fills a row of several pieces, through a mask" {
  var rng = random.new(4)
  width = each(piece_width, piece_width + 1, 2 * piece_width + 21)
  layout = Layout { width, height: 2, stride: 9 * piece_width }
  color = Color { red: 10, green: 120, blue: 250, alpha: 200 }
  fill = Fill { color, destination: layout, format: straight, action: each(Action.all) }
  bytes = any_bytes(edit rng, size_of(layout, 1))
  expect_picture(edit rng, fill, Mask { bytes, layout, at: Point { x: 0, y: 0 } })
}

test "a color is refused for its destination or its area, and never for a source" {
  var canvas = List.filled(8, u8(7))
  color = Color { red: 1, green: 2, blue: 3, alpha: 255 }
  fill = Fill { color, destination: Layout { width: 2, height: 1, stride: 8 }, format: straight }
  destination = Layout { ..fill.destination, width: each(-1, 3) }
  area = Rect { x: 50, y: 0, width: 1, height: -1 }
  expect blend_color(edit canvas, Fill { ..fill, destination }, none) fails :bad_destination
  expect blend_color(edit canvas, Fill { ..fill, area }, none) fails :negative_size
  expect canvas.all(byte => byte == 7)
}
