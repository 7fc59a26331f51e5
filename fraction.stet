// Exact fractions, so that a claim can state a formula as it's published, with no rounding.

pub spec data Fraction { numerator: Int, denominator: Int } where denominator > 0

pub spec fn whole(n: Int) -> Fraction { Fraction { numerator: n, denominator: 1 } }

pub spec fn Fraction.plus(self, other: Fraction) -> Fraction {
  Fraction {
    numerator: @numerator * other.denominator + other.numerator * @denominator,
    denominator: @denominator * other.denominator,
  }
}

pub spec fn Fraction.minus(self, other: Fraction) -> Fraction {
  Fraction {
    numerator: @numerator * other.denominator - other.numerator * @denominator,
    denominator: @denominator * other.denominator,
  }
}

pub spec fn Fraction.times(self, other: Fraction) -> Fraction {
  Fraction {
    numerator: @numerator * other.numerator,
    denominator: @denominator * other.denominator,
  }
}

// Returns `self` if `other` isn't above 0.
pub spec fn Fraction.over(self, other: Fraction) -> Fraction {
  if other.numerator <= 0 { return self }
  Fraction {
    numerator: @numerator * other.denominator,
    denominator: @denominator * other.numerator,
  }
}

pub spec fn Fraction.is_at_most(self, other: Fraction) -> Bool {
  @numerator * other.denominator <= other.numerator * @denominator
}

pub spec fn Fraction.equals(self, numerator: Int, denominator: Int) -> Bool {
  @numerator * denominator == numerator * @denominator
}

pub proof fn restates(value: Fraction, n: Int, d: Int, other_n: Int, other_d: Int) {
  require value.equals(n, d), d > 0, n * other_d == other_n * d
  claim value.equals(other_n, other_d)
}

pub proof fn adds(a: Fraction, b: Fraction, a_n: Int, b_n: Int, d: Int) {
  require a.equals(a_n, d), b.equals(b_n, d)
  claim a.plus(b).equals(a_n + b_n, d)
}
