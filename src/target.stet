// Targets and scores, which are compared as exact fractions.
part lemmas/target

// What one event earns: 0 or 1 for being on time, or its stars.
pub type Points = Int where 0 <= it <= 5

pub type Total = Int where 0 <= it <= 5 << 56
pub type Numerator = Int where it >= 0
pub type Denominator = Int where it >= 1

// A number of events, and the points that they earned together.
pub data Tally { count: Size, points: Total }

// The points that an event has to earn on average. It's written as 95%, 4.8 or 2/3.
pub type Target {
  pub readonly numerator: Numerator,
  pub readonly denominator: Denominator,
  written: Text,
}

pub Target is Shown {
  fn text(self) -> Text { @written }
}

pub Target is FromText {
  is_number = true
  misfit = "must be a target such as 95%, 4.8 or 2/3"

  fn read(text: Str) -> Target? {
    // A target is the very fraction that was written, and any that can be held is accepted.
    claim (result is not none) == (meaning(text) is some(meant) and fits(meant) and meant.below > 0)
    claim if result is some(target) {
      meaning(text) == Fraction { above: target.numerator, below: target.denominator }
        and target.written == text
    }

    (numerator, denominator) = try read_fraction(text)
    Target {
      numerator: try Numerator.of(numerator),
      denominator: try Denominator.of(denominator),
      written: text,
    }
  }
}

spec data Fraction { above: Int, below: Int }

// What a text such as 2/3, 97.5% or 4.85 stands for, or none if it has another form.
spec fn meaning(text: [u8]) -> Fraction? {
  if text.cut('/') is (above, some(below)) {
    if above.size == 0 or below.size == 0 or not is_digits(above) or not is_digits(below) {
      return none
    }

    return Fraction { above: value_of_digits(above, 10), below: value_of_digits(below, 10) }
  }

  if text.last() != '%' { return decimal_meaning(text) }
  percent = try decimal_meaning(text[..text.size - 1])
  Fraction { above: percent.above, below: percent.below * 100 }
}

spec fn decimal_meaning(text: [u8]) -> Fraction? {
  (whole, rest) = text.cut('.')
  places = rest else []
  if whole.size + places.size == 0 or not is_digits(whole) or not is_digits(places) { return none }
  scale = Int(10).power(places.size)
  Fraction { above: value_of_digits(whole, 10) * scale + value_of_digits(places, 10), below: scale }
}

spec fn is_digits(text: [u8]) -> Bool {
  every byte in text { '0' <= byte <= '9' }
}

spec fn fits(fraction: Fraction) -> Bool { fraction.above < 1 << 63 and fraction.below < 1 << 63 }

fn read_fraction(text: Str) -> (Int, Int)? {
  if text.cut('/') is (above, some(below)) {
    return (try above.parse_digits(10), try below.parse_digits(10))
  }

  percent = text.strip_suffix("%") else return read_decimal(text)
  (numerator, denominator) = try read_decimal(percent)
  (numerator, try denominator.checked_mul(100))
}

fn read_decimal(text: Str) -> (Int, Int)? {
  claim (result is not none) == (decimal_meaning(text) is some(meant) and fits(meant))
  claim if result is some((above, below)) { decimal_meaning(text) == Fraction { above, below } }

  (whole, rest) = text.cut('.')
  places = rest else ""
  proof digits_join(whole, places)
  (try "{whole}{places}".parse_digits(10), try Int(10).checked_pow(places.size))
}

// Whether points / count is at least the target.
pub spec fn reaches(points: Int, count: Int, target: Target) -> Bool {
  points * target.denominator >= target.numerator * count
}

pub fn Tally.meets(self, target: Target) -> Bool {
  claim result == reaches(@points, @count, target)
  claim never panics

  i128(@points) * target.denominator >= i128(target.numerator) * @count
}

pub fn Target.is_above(self, points: Points) -> Bool {
  claim result == (@numerator > points * @denominator)

  not Tally { count: 1, points }.meets(self)
}

pub fn Target.is_at_most(self, other: Target) -> Bool {
  claim result == reaches(other.numerator, other.denominator, self)

  i128(@numerator) * other.denominator <= i128(other.numerator) * @denominator
}
