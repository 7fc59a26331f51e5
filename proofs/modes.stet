// Why `mixed`, which never divides by an alpha, gives the W3C's blend functions.
part of pixel

// The mix of the colors `s / p` and `b / q`, times `p * q`.
spec fn cleared_mix(mode: Mode, s: Int, p: Int, b: Int, q: Int) -> Int {
  (white, upper, lower, product) = (p * q, s * q, b * p, s * b)
  screened = upper + lower - product
  match mode {
    :normal => upper
    :multiply => product
    :screen => screened
    :overlay => if 2 * b <= q { 2 * product } else { 2 * screened - white }
    :hard_light => if 2 * s <= p { 2 * product } else { 2 * screened - white }
    :darken => min(upper, lower)
    :lighten => max(upper, lower)
    :difference => max(upper, lower) - min(upper, lower)
    :exclusion => screened - product
    :add => min(upper + lower, white)
    :subtract => lower - min(upper, lower)
  }
}

// Scaling a color's numerator and denominator alike scales the mix.
proof fn scales(mode: Mode, s: Int, p: Int, b: Int, q: Int, j: Int, k: Int) {
  require j >= 0, k >= 0
  claim cleared_mix(mode, j * s, j * p, k * b, k * q) == j * k * cleared_mix(mode, s, p, b, q)
}

proof fn clears(mode: Mode, top: Fraction, bottom: Fraction) {
  claim mix(mode, top, bottom).equals(
    cleared_mix(mode, top.numerator, top.denominator, bottom.numerator, bottom.denominator),
    top.denominator * bottom.denominator,
  )
}

// What `mixed` would give if it dropped no remainder, out of 255⁴.
spec fn exact_mix(mode: Mode, top: Ink, bottom: Ink) -> Int {
  opaque

  claim -510 < 255 * mixed(mode, top, bottom) - result < 510
  claim if bottom.alpha == 0 { 255 * mixed(mode, top, bottom) == result }

  cleared_mix(mode, top.amount, 255 * top.alpha, bottom.amount, 255 * bottom.alpha)
}

// Any color will do for an ink with no alpha.
spec fn Ink.has_color(self, color: Fraction) -> Bool { color.equals(@amount, 255 * @alpha) }

proof fn mixes(mode: Mode, top: Ink, bottom: Ink, upper: Fraction, lower: Fraction) {
  require top.has_color(upper), bottom.has_color(lower)
  claim mix(mode, upper, lower)
    .equals(exact_mix(mode, top, bottom), full_squared * top.alpha * bottom.alpha)

  spec p = 255 * top.alpha
  spec q = 255 * bottom.alpha
  clears(mode, upper, lower)
  scales(mode, top.amount, p, bottom.amount, q, upper.denominator, lower.denominator)
  scales(mode, upper.numerator, upper.denominator, lower.numerator, lower.denominator, p, q)
  restates(
    mix(mode, upper, lower),
    cleared_mix(mode, upper.numerator, upper.denominator, lower.numerator, lower.denominator),
    upper.denominator * lower.denominator,
    exact_mix(mode, top, bottom),
    p * q,
  )
}
