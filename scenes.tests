// Makes up pictures and requests for tests. Each comes from a seed, so that a failure repeats.
import random { Rng }
import ./geometry { Layout, Point, Rect }
import ./pixel { Recipe }
import ./plan { Mask, Request }

// Returns bytes in runs of zeros, of 255s and of noise, as real pictures have.
pub fn any_bytes(edit rng: Rng, size: Size) -> List<u8> {
  var bytes = List<u8>()
  while bytes.size < size {
    kind = rng.below(5)
    for _ in 0..1 + rng.below(150) {
      noise = u8(rng.below(256))
      bytes.push(match kind {
        0 => 0
        1 => 255
        2 => if bytes.size % 4 is 0 | 3 { 255 } else { noise }
        else => noise
      })
    }
  }

  bytes.truncate(size)
  bytes
}

// Neither the offset nor the stride has to be a multiple of the pixel's size.
pub fn any_layout(edit rng: Rng, pixel_size: Int) -> Layout {
  width = 1 + rng.below(50)
  stride = width * pixel_size + rng.below(2) * rng.below(12)
  Layout { width, height: 1 + rng.below(6), stride, offset: rng.below(2) * rng.below(30) }
}

// Returns the fewest bytes that hold the picture.
pub fn size_of(layout: Layout, pixel_size: Int) -> Size {
  layout.offset + (layout.height - 1) * layout.stride + layout.width * pixel_size
}

pub fn any_point(edit rng: Rng) -> Point { Point { x: rng.below(13) - 6, y: rng.below(3) - 1 } }

fn any_rect(edit rng: Rng) -> Rect {
  Point { x, y } = any_point(edit rng)
  Rect { x, y, width: rng.below(80), height: rng.below(10) }
}

// A Mask only borrows its bytes, so this owns them.
pub data Stencil { bytes: List<u8>, layout: Layout, at: Point }

pub fn Stencil.mask(self) -> Mask { Mask { bytes: @bytes, layout: @layout, at: @at } }

pub fn any_stencil(edit rng: Rng) -> Stencil {
  layout = any_layout(edit rng, 1)
  Stencil { bytes: any_bytes(edit rng, size_of(layout, 1)), layout, at: any_point(edit rng) }
}

// Most of these leave something to blend, and are cut off on some side.
pub fn any_request(edit rng: Rng, recipe: Recipe) -> Request {
  Request {
    source: any_layout(edit rng, 4),
    destination: any_layout(edit rng, 4),
    area: any_rect(edit rng),
    to: any_point(edit rng),
    clip: if rng.below(3) == 0 { any_rect(edit rng) } else { none },
    recipe,
    opacity: if rng.below(2) == 0 { 255 } else { u8(rng.below(256)) },
  }
}
