const most = Int.max_value()

test "the last row needs no padding, but all of its pixels" {
  layout = Layout { width: 3, height: 2, stride: 16, offset: 5 }
  expect layout.fits(4, 33)
  expect not layout.fits(4, 32)
}

test "rows can't overlap or run upward" {
  expect Layout { width: 3, height: 2, stride: 12 }.fits(4, 100)
  expect not Layout { width: 3, height: 2, stride: each(11, 0, -12), offset: 50 }.fits(4, 100)
}

test "an empty picture needs no bytes" {
  expect Layout { width: 0, height: most, stride: most }.fits(4, 0)
  expect Layout { width: 9, height: 0, stride: each(36, 35, 0) }.fits(4, 0)
}

test "negative numbers don't fit, and nor do those whose product would wrap around" {
  layout = each(
    Layout { width: -1, height: 1, stride: 4 },
    Layout { width: 1, height: -1, stride: 4 },
    Layout { width: 1, height: 1, stride: 4, offset: -1 },
    Layout { width: 0, height: 0, stride: -1 },
    Layout { width: 1 << 62, height: 1, stride: 4 },
    Layout { width: 1, height: (1 << 32) + 1, stride: 1 << 32 },
    Layout { width: 1, height: most, stride: most, offset: most },
  )

  expect not layout.fits(4, 1000)
}
