// Rectangles, and where their pixels lie in a buffer.

// The most that a Size can be. A proof shows that a position fits in one by comparing it with this.
// Writing `Size.largest()` here adds up to 1% to the instructions that some calls take.
pub const largest_size = 1 << 56

pub data Point { x: Int, y: Int }

// The pixels from (x, y) up to, but not including, (x + width, y + height). y grows downward.
pub data Rect { x: Int, y: Int, width: Int, height: Int }

// The ways in which a rectangle of pixels is mirrored, inside its own edges.
pub data Flip { left_right: Bool = false, top_bottom: Bool = false }

pub fn Flip.is_any(self) -> Bool { @left_right or @top_bottom }

// Where a picture's pixels are in its buffer. The top left pixel is `offset` bytes in, and each row
// starts `stride` bytes after the one above it. The last row doesn't need its padding.
pub data Layout { width: Int, height: Int, stride: Int, offset: Int = 0 }

// Returns whether the rows are clear of each other, and all inside a buffer of `size` bytes.
pub fn Layout.fits(self, pixel_size: u8, size: Size) -> Bool {
  if @width < 0 or @height < 0 or @stride < 0 or @offset < 0 { return false }
  if @width == 0 or @height == 0 { return true }
  row_size = i128(@width) * i128(pixel_size)
  if @stride < row_size { return false }
  i128(@offset) + i128(@height - 1) * i128(@stride) + row_size <= size
}

// A rectangle by its edges, which are wide enough that no caller's numbers can overflow them.
pub data Edges { left: i128, top: i128, right: i128, bottom: i128 }

pub fn Rect.edges(self) -> Edges {
  Edges { left: @x, top: @y, right: i128(@x) + i128(@width), bottom: i128(@y) + i128(@height) }
}

// Returns the edges of the whole picture, if its top left pixel is put at (x, y).
pub inline fn Layout.edges_at(self, x: i128, y: i128) -> Edges {
  Edges { left: x, top: y, right: x + i128(@width), bottom: y + i128(@height) }
}

pub fn Edges.intersect(self, other: Edges) -> Edges {
  Edges {
    left: max(@left, other.left),
    top: max(@top, other.top),
    right: min(@right, other.right),
    bottom: min(@bottom, other.bottom),
  }
}

pub fn Edges.is_empty(self) -> Bool { @right <= @left or @bottom <= @top }
