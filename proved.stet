// The rules that compare two calls, and that no flip between parts of one picture is refused.
import ./colors { Channels, channels_of }
import ./fill { Fill }
import ./geometry { Layout, Point, Rect }
import ./layer_blend { blend, blend_color }
import ./pixel { coverage_of, order_makes_no_difference, same_channels }
import ./plan { Mask, Request }
import ./rules {
  Offset, Paste, address, agree, column_for, has_pixel, holds, is_sound, is_unflippable, is_valid,
  lines_up, reaches, row_for, row_start,
}
import ./run { pixel_at }

// `picture` is a paste with the options of `fill`, whose source is straight, in any order, and has
// only the fill's color. It's large enough to land on all of the destination that's in the fill's
// area, and it lands on no more.
spec fn is_picture_of(picture: Paste, fill: Fill) -> Bool {
  Request { source, destination, area, clip, recipe, opacity, .. } = picture.request
  color = Channels {
    red: fill.color.red,
    green: fill.color.green,
    blue: fill.color.blue,
    alpha: fill.color.alpha,
  }

  destination == fill.destination
    and recipe.destination == fill.format
    and clip == fill.clip
    and opacity == fill.opacity
    and recipe.mode == fill.mode
    and recipe.action == fill.action
    and picture.color is none
    and recipe.source.alpha is :straight
    and (every y in 0..source.height {
      every x in 0..source.width {
        channels_of(recipe.source.order, pixel_at(picture.source, address(source, 4, x, y)))
          == color
      }
    })
    and every y in 0..destination.height {
      every x in 0..destination.width {
        (has_pixel(source, column_for(picture.request, x), row_for(picture.request, y))
            and holds(area, column_for(picture.request, x), row_for(picture.request, y)))
          == (if fill.area is some(rect) { holds(rect, x, y) } else { true })
      }
    }
}

// Starts with the same bytes in two buffers, and blends a color onto one and a picture onto the
// other.
pub fn color_is_a_picture(
  edit one: [u8],
  edit other: [u8],
  fill: Fill,
  source: [u8],
  request: Request,
  mask: Mask?,
) -> Bool {
  spec picture = Paste { before: old other, source, request, mask }
  proved require one == other, is_picture_of(picture, fill)
  proved require is_valid(request, mask, other.size, source.size)
  proved require if fill.area is some(area) { area.width >= 0 and area.height >= 0 }

  // Both calls succeed, with the same bytes and the same rectangle.
  claim succeeds and one == other and result

  spec color = Paste {
    before: one,
    source: one,
    request: fill.request(),
    mask,
    color: fill.color.pixel(),
  }

  by_color = blend_color(edit one, fill, mask)
  by_picture = blend(edit other, source, request, mask)
  proof want_the_same(color, picture, fill)
  proof same_bytes(color, picture, one, other)
  proof same_rectangle(color, picture, one, by_color, by_picture)
  by_color == by_picture
}

proof fn want_the_same(color: Paste, picture: Paste, fill: Fill) {
  spec layout = fill.destination

  require is_picture_of(picture, fill)
  require color.before == picture.before, identical(color.mask, picture.mask)
  require color.request == fill.request(), color.color == fill.color.pixel()

  claim every y in 0..layout.height {
    every x in 0..layout.width { color.wanted(x, y) == picture.wanted(x, y) }
  } by {
    spec (one, other) = (color.request.recipe, picture.request.recipe)
    spec bottom = color.pixel(color.before, x, y)
    spec coverage = coverage_of(color.level(x, y), fill.opacity)
    prove reaches(color.request, color.mask, x, y) == reaches(picture.request, picture.mask, x, y)
    if reaches(picture.request, picture.mask, x, y) {
      order_makes_no_difference(
        one,
        color.top(x, y),
        bottom,
        other,
        picture.top(x, y),
        bottom,
        coverage,
      )
      same_channels(
        fill.format.order,
        one.blend(color.top(x, y), bottom, coverage),
        other.blend(picture.top(x, y), bottom, coverage),
      )
    }
  }
}

proof fn same_bytes(a: Paste, b: Paste, one: [u8], other: [u8]) {
  spec layout = a.request.destination

  require a.before == b.before, b.request.destination == layout, is_sound(layout, 4, a.before.size)
  require a.is_contained(one), b.is_contained(other)
  require every y in 0..layout.height {
    every x in 0..layout.width { a.pixel(one, x, y) == b.pixel(other, x, y) }
  }

  claim one == other
}

proof fn same_rectangle(a: Paste, b: Paste, after: [u8], one: Rect, other: Rect) {
  require a.before == b.before, a.request.destination == b.request.destination
  require a.is_smallest(one, after), b.is_smallest(other, after)
  claim one == other
}

// `plain` doesn't flip. Its source and its area are mirror images of those of `flipped`, as a
// caller's own loop would make them, and its other arguments are the same.
spec fn is_mirror_of(plain: Paste, flipped: Paste) -> Bool {
  Request { source, area, flip, .. } = flipped.request
  (mirror, part) = (plain.request.source, plain.request.area)

  Request { ..plain.request, source, area, flip } == flipped.request
    and not plain.request.flip.is_any()
    and (mirror.width, mirror.height) == (source.width, source.height)
    and (part.width, part.height) == (area.width, area.height)
    and part.x == (if flip.left_right { source.width - area.x - area.width } else { area.x })
    and part.y == (if flip.top_bottom { source.height - area.y - area.height } else { area.y })
    and every y in 0..source.height {
      every x in 0..source.width {
        pixel_at(plain.source, address(mirror, 4, x, y)) == pixel_at(
          flipped.source,
          address(
            source,
            4,
            if flip.left_right { source.width - 1 - x } else { x },
            if flip.top_bottom { source.height - 1 - y } else { y },
          ),
        )
      }
    }
}

// Starts with the same bytes in two buffers, and flips a picture onto one, and pastes a mirrored
// copy of it onto the other.
pub fn flip_is_a_mirrored_copy(
  edit one: [u8],
  edit other: [u8],
  source: [u8],
  request: Request,
  mirror: [u8],
  plain_request: Request,
  mask: Mask?,
) -> Bool {
  spec flipped = Paste { before: old one, source, request, mask }
  spec plain = Paste { before: old other, source: mirror, request: plain_request, mask }
  proved require one == other, is_mirror_of(plain, flipped)
  proved require is_valid(request, mask, one.size, source.size)
  proved require is_sound(plain_request.source, 4, mirror.size)

  // Both calls succeed, with the same bytes and the same rectangle.
  claim succeeds and one == other and result

  by_flip = blend(edit one, source, request, mask)
  by_copy = blend(edit other, mirror, plain_request, mask)
  proof mirror_wants_the_same(plain, flipped)
  proof same_bytes(flipped, plain, one, other)
  proof same_rectangle(flipped, plain, one, by_flip, by_copy)
  by_flip == by_copy
}

proof fn mirror_wants_the_same(plain: Paste, flipped: Paste) {
  spec layout = flipped.request.destination

  require is_mirror_of(plain, flipped), plain.color is none, flipped.color is none
  require plain.before == flipped.before, identical(plain.mask, flipped.mask)

  claim every y in 0..layout.height {
    every x in 0..layout.width { flipped.wanted(x, y) == plain.wanted(x, y) }
  }
}

// Dragging a picture to `to` takes the source pixel that was on `was` to `now`, which is as far
// away, whatever the canvas's edges cut off before or after. That's so with any flips.
pub proof fn dragging_only_cuts_off(paste: Paste, to: Point, was: Point, now: Point) {
  spec request = paste.request
  spec dragged = Paste { ..paste, request: Request { ..request, to } }

  require now.x - was.x == to.x - request.to.x, now.y - was.y == to.y - request.to.y
  require has_pixel(request.destination, was.x, was.y), has_pixel(request.destination, now.x, now.y)

  claim dragged.top(now.x, now.y) == paste.top(was.x, was.y)

  // Only a clip or a mask, which stay behind, can hide it in one place and not in the other.
  claim if request.clip is none {
    reaches(dragged.request, none, now.x, now.y) == reaches(request, none, was.x, was.y)
  }
}

// `part` is a rectangle of `picture`, whose corner is `at`.
spec fn is_part_of(part: Layout, picture: Layout, at: Point) -> Bool {
  part.stride == picture.stride
    and part.offset == address(picture, 4, at.x, at.y)
    and 0 <= at.x <= picture.width - part.width
    and 0 <= at.y <= picture.height - part.height
}

// A flip is never refused for its overlap if both pictures are parts of one, or all of it.
pub proof fn parts_line_up(request: Request, mask: Mask?, picture: Layout, from: Point, to: Point) {
  require picture.stride >= 4 * picture.width
  require is_part_of(request.source, picture, from), is_part_of(request.destination, picture, to)
  claim not is_unflippable(request, mask)

  spec offset = Offset { x: from.x - to.x, y: from.y - to.y }
  prove every reader: Point {
    every other: Point { agree(request, mask, offset, reader, other) }
  } by {
    spec y = row_for(request, reader.y)
    rows_of_parts(request.source, request.destination, picture, from, to, y, other.y)
  }
}

// Row `i` of one part and row `j` of another are in the same row of the picture, or a stride apart.
proof fn rows_of_parts(
  one: Layout,
  other: Layout,
  picture: Layout,
  a: Point,
  b: Point,
  i: Int,
  j: Int,
) {
  spec gap = (row_start(one, i) - 4 * a.x) - (row_start(other, j) - 4 * b.x)

  require is_part_of(one, picture, a), is_part_of(other, picture, b)

  claim if a.y + i == b.y + j { gap == 0 } else { gap >= picture.stride or -gap >= picture.stride }
}
