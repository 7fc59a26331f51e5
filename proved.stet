// The rule that compares two calls: a color gives what a picture of that color would.
import ./colors { Channels, channels_of }
import ./fill { Fill }
import ./geometry { Rect }
import ./layer_blend { blend, blend_color }
import ./pixel { coverage_of, order_makes_no_difference, same_channels }
import ./plan { Mask, Request }
import ./rules {
  Paste, address, column_for, has_pixel, holds, is_sound, is_valid, reaches, row_for, row_start,
}
import ./run { pixel_at }

// `picture` is a paste with the options of `fill`, whose source is straight, in any order, and has
// only the fill's color. It's large enough to land on all of the destination that's in the fill's
// area, and it lands on no more.
spec fn is_picture_of(picture: Paste, fill: Fill) -> Bool {
  Request { source, destination, area, clip, recipe, opacity, .. } = picture.request
  color = Channels {
    red: fill.color.red,
    green: fill.color.green,
    blue: fill.color.blue,
    alpha: fill.color.alpha,
  }

  destination == fill.destination
    and recipe.destination == fill.format
    and clip == fill.clip
    and opacity == fill.opacity
    and recipe.mode == fill.mode
    and recipe.action == fill.action
    and picture.color is none
    and recipe.source.alpha is :straight
    and (every y in 0..source.height {
      every x in 0..source.width {
        channels_of(recipe.source.order, pixel_at(picture.source, address(source, 4, x, y)))
          == color
      }
    })
    and every y in 0..destination.height {
      every x in 0..destination.width {
        (has_pixel(source, column_for(picture.request, x), row_for(picture.request, y))
            and holds(area, column_for(picture.request, x), row_for(picture.request, y)))
          == (if fill.area is some(rect) { holds(rect, x, y) } else { true })
      }
    }
}

// Starts with the same bytes in two buffers, and blends a color onto one and a picture onto the
// other.
pub fn color_is_a_picture(
  edit one: [u8],
  edit other: [u8],
  fill: Fill,
  source: [u8],
  request: Request,
  mask: Mask?,
) -> Bool {
  spec picture = Paste { before: old other, source, request, mask }
  proved require one == other, is_picture_of(picture, fill)
  proved require is_valid(request, mask, other.size, source.size)
  proved require if fill.area is some(area) { area.width >= 0 and area.height >= 0 }

  // Both calls succeed, with the same bytes and the same rectangle.
  claim succeeds and one == other and result

  spec color = Paste {
    before: one,
    source: one,
    request: fill.request(),
    mask,
    color: fill.color.pixel(),
  }

  by_color = blend_color(edit one, fill, mask)
  by_picture = blend(edit other, source, request, mask)
  proof want_the_same(color, picture, fill)
  proof same_bytes(color, picture, one, other)
  proof same_rectangle(color, picture, one, by_color, by_picture)
  by_color == by_picture
}

proof fn want_the_same(color: Paste, picture: Paste, fill: Fill) {
  spec layout = fill.destination

  require is_picture_of(picture, fill)
  require color.before == picture.before, identical(color.mask, picture.mask)
  require color.request == fill.request(), color.color == fill.color.pixel()

  claim every y in 0..layout.height {
    every x in 0..layout.width { color.wanted(x, y) == picture.wanted(x, y) }
  } by {
    spec (one, other) = (color.request.recipe, picture.request.recipe)
    spec bottom = color.pixel(color.before, x, y)
    spec coverage = coverage_of(color.level(x, y), fill.opacity)
    prove reaches(color.request, color.mask, x, y) == reaches(picture.request, picture.mask, x, y)
    if reaches(picture.request, picture.mask, x, y) {
      order_makes_no_difference(
        one,
        color.top(x, y),
        bottom,
        other,
        picture.top(x, y),
        bottom,
        coverage,
      )
      same_channels(
        fill.format.order,
        one.blend(color.top(x, y), bottom, coverage),
        other.blend(picture.top(x, y), bottom, coverage),
      )
    }
  }
}

proof fn same_bytes(a: Paste, b: Paste, one: [u8], other: [u8]) {
  spec layout = a.request.destination

  require a.before == b.before, b.request.destination == layout, is_sound(layout, 4, a.before.size)
  require a.is_contained(one), b.is_contained(other)
  require every y in 0..layout.height {
    every x in 0..layout.width { a.pixel(one, x, y) == b.pixel(other, x, y) }
  }

  claim one == other
}

proof fn same_rectangle(a: Paste, b: Paste, after: [u8], one: Rect, other: Rect) {
  require a.before == b.before, a.request.destination == b.request.destination
  require a.is_smallest(one, after), b.is_smallest(other, after)
  claim one == other
}
