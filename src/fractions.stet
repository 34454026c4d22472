// Exact sums of fractions. Walls cross between the millimeters, so an overlap's area is such a sum.
import big { Integer }

pub data Fraction { numerator: i128, denominator: Int } where denominator > 0

pub fn Fraction.new(numerator: i128, denominator: Int) -> Fraction {
  Fraction { numerator, denominator }
}

pub fn Fraction.is_below(self, other: Fraction) -> Bool {
  @numerator * other.denominator < other.numerator * @denominator
}

pub fn Fraction.times(self, n: Int) -> Fraction { Fraction(@numerator * n, @denominator) }

const scale: i128 = 1 << 32

// The least whole number that isn't below the sum.
pub fn ceiling_of_sum(terms: [Fraction]) -> Int {
  // Bracket the sum in fixed point. That settles it, unless it's all but whole.
  var low: i128 = 0, high: i128 = 0
  for term in terms {
    scaled = term.numerator * scale
    floor = scaled.floor_div(term.denominator)
    low += floor
    high += if floor * term.denominator == scaled { floor } else { floor + 1 }
  }

  ceiling = (low + scale - 1).floor_div(scale)
  if high <= ceiling * scale { Int(ceiling) } else { ceiling_by_big_integers(terms) }
}

fn ceiling_by_big_integers(terms: [Fraction]) -> Int {
  var numerator = Integer.from_int(0), denominator = Integer.from_int(1)
  for term in terms {
    added = Integer.from_i128(term.numerator).mul(denominator)
    numerator = numerator.mul_int(term.denominator).add(added)
    denominator = denominator.mul_int(term.denominator)
  }

  numerator.div_rounded(denominator, :ceiling)?.to_int() else panic("the sum fits in an Int")
}

expect ceiling_of_sum([]) == 0
expect ceiling_of_sum([Fraction(1, 3), Fraction(2, 3)]) == 1
expect ceiling_of_sum([Fraction(-7, 2), Fraction(1, 3)]) == -3
expect ceiling_of_sum([Fraction(1, 3), Fraction(2, 3), Fraction(1, 1 << 50)]) == 2
expect ceiling_of_sum([Fraction(1, 3), Fraction(2, 3), Fraction(-1, 1 << 50)]) == 1

test "the fixed-point shortcut agrees with big integers" (pairs: List<(i32, u8)>) {
  terms = pairs.map(((numerator, denominator)) => Fraction(numerator, Int(denominator) + 1))
  expect ceiling_of_sum(terms) == ceiling_by_big_integers(terms)
}
