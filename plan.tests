import ./pixel { Format }

const most = Int.max_value()
const least = Int.min_value()
const format = Format { order: :rgba, alpha: :straight }

// All of a 4 by 3 picture, onto the corner of a 10 by 8 one.
const paste = Request {
  source: Layout { width: 4, height: 3, stride: 20 },
  destination: Layout { width: 10, height: 8, stride: 100 },
  area: Rect { x: 0, y: 0, width: 4, height: 3 },
  to: Point { x: 0, y: 0 },
  recipe: Recipe { source: format, destination: format, mode: :normal },
}

// Returns the rectangle that's left, and the first source byte that it reads.
fn clipped(request: Request) -> (Int, Int, Int, Int, Int)? {
  plan = try request.plan(800, 60, none)
  expect plan.destination.start == 100 * plan.y + 4 * plan.x
  (plan.x, plan.y, plan.width, plan.height, plan.source.start)
}

fn clipped_at(x: Int, y: Int) -> (Int, Int, Int, Int, Int)? {
  clipped(Request { ..paste, to: Point { x, y } })
}

test "a picture that's partly off the canvas loses that part" {
  expect clipped_at(2, 1) == (2, 1, 4, 3, 0)
  expect clipped_at(-3, -1) == (0, 0, 1, 2, 32)
  expect clipped_at(8, 7) == (8, 7, 2, 1, 0)
}

test "a picture that's all off the canvas leaves nothing" {
  expect clipped_at(each(least, -4, 10, most), 0) is none
  expect clipped_at(0, each(least, -3, 8, most)) is none
}

test "an area that's partly off the source keeps its pixels where they'd have been" {
  area = Rect { x: -2, y: 1, width: most, height: most }
  expect clipped(Request { ..paste, area }) == (2, 0, 4, 2, 20)
}

test "huge numbers that cancel out still paste" {
  area = Rect { x: -most + 9, y: 0, width: most, height: 3 }
  expect clipped(Request { ..paste, area, to: Point { x: -most + 10, y: 0 } }) == (1, 0, 4, 3, 0)
}

test "a flipped picture that's partly off the canvas loses its own far side" {
  flipped = Request { ..paste, flip: Flip { left_right: true, top_bottom: true } }
  expect clipped(Request { ..flipped, to: Point { x: -3, y: -1 } }) == (0, 0, 1, 2, 0)
  expect clipped(Request { ..flipped, to: Point { x: 8, y: 7 } }) == (8, 7, 2, 1, 48)
}

test "the gap where an area is off the source is flipped too, however wide it is" {
  area = Rect { x: 1, y: 0, width: most, height: 3 }
  flipped = Request { ..paste, area, flip: Flip { left_right: true } }
  expect clipped(flipped) is none
  expect clipped(Request { ..flipped, to: Point { x: -most + 5, y: 0 } }) == (2, 0, 3, 3, 4)
}

test "a clip rectangle limits the paste" {
  clip = Rect { x: 1, y: 2, width: most, height: most }
  expect clipped(Request { ..paste, clip }) == (1, 2, 3, 1, 44)
}

test "a short buffer or a negative size is refused, even if nothing would be drawn" {
  away = Request { ..paste, to: Point { x: 99, y: 99 } }
  backward = Rect { x: 2, y: 2, width: -1, height: 1 }
  expect away.plan(739, 60, none) fails :bad_destination
  expect away.plan(800, 55, none) fails :bad_source
  expect Request { ..away, area: backward }.plan(800, 60, none) fails :negative_size
  expect Request { ..away, clip: backward }.plan(800, 60, none) fails :negative_size
}

test "a mask limits the paste, and has to fit in its buffer" {
  (layout, bytes) = (Layout { width: 3, height: 3, stride: 5 }, [u8(0); 13])
  mask = Mask { bytes, layout, at: Point { x: 2, y: -1 } }
  plan = paste.plan(800, 60, mask) else panic("something is left")
  expect (plan.x, plan.y, plan.width, plan.height, plan.mask.start) == (2, 0, 2, 2, 5)
  expect paste.plan(800, 60, Mask { ..mask, bytes: bytes[1..] }) fails :bad_mask
}
