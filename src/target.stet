// Targets and scores, which are compared as exact fractions.

// What one event earns: 0 or 1 for being on time, or its stars.
pub type Points = Int where 0 <= it <= 5

pub type Total = Int where 0 <= it <= 5 << 56
pub type Numerator = Int where it >= 0
pub type Denominator = Int where it >= 1

// A number of events, and the points that they earned together.
pub data Tally { count: Size, points: Total }

// The points that an event has to earn on average. It's written as 95%, 4.8 or 2/3.
pub type Target {
  pub readonly numerator: Numerator,
  pub readonly denominator: Denominator,
  written: Text,
}

pub Target is Shown {
  fn text(self) -> Text { @written }
}

pub Target is FromText {
  is_number = true
  misfit = "must be a target such as 95%, 4.8 or 2/3"

  fn read(text: Str) -> Target? {
    (numerator, denominator) = try read_fraction(text)
    Target {
      numerator: try Numerator.of(numerator),
      denominator: try Denominator.of(denominator),
      written: text,
    }
  }
}

fn read_fraction(text: Str) -> (Int, Int)? {
  if text.cut('/') is (above, some(below)) {
    return (try above.parse_digits(10), try below.parse_digits(10))
  }

  percent = text.strip_suffix("%") else return read_decimal(text)
  (numerator, denominator) = try read_decimal(percent)
  (numerator, try denominator.checked_mul(100))
}

fn read_decimal(text: Str) -> (Int, Int)? {
  (whole, rest) = text.cut('.')
  places = rest else ""
  (try "{whole}{places}".parse_digits(10), try Int(10).checked_pow(places.size))
}

// Whether points / count is at least the target.
pub spec fn reaches(points: Int, count: Int, target: Target) -> Bool {
  points * target.denominator >= target.numerator * count
}

pub fn Tally.meets(self, target: Target) -> Bool {
  claim result == reaches(@points, @count, target)
  claim never panics

  i128(@points) * target.denominator >= i128(target.numerator) * @count
}

pub fn Target.is_above(self, points: Points) -> Bool {
  claim result == (@numerator > points * @denominator)

  not Tally { count: 1, points }.meets(self)
}

pub fn Target.is_at_most(self, other: Target) -> Bool {
  claim result == reaches(other.numerator, other.denominator, self)

  i128(@numerator) * other.denominator <= i128(other.numerator) * @denominator
}
