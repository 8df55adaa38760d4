import ./tests/fixtures { target_of }

fn terms(text: Str) -> (Int, Int) { (target_of(text).numerator, target_of(text).denominator) }

test "a target is a percentage, a decimal or a fraction" {
  expect terms("95%") == (95, 100)
  expect terms("99.05%") == (9905, 10_000)
  expect terms("4.8") == (48, 10)
  expect terms("5") == (5, 1)
  expect terms("2/3") == (2, 3)
  expect target_of("99.50%").text() == "99.50%"
}

test "anything else is refused" {
  text =
    each("", ".", "%", "1/0", "1/", "-1", "4,8", "1.2.3", "1/2%", "1e2", "0.9999999999999999999")
  expect Target.read(text) is none
}

test "a score that's exactly on the target meets it" {
  expect Tally { count: 20, points: 19 }.meets(target_of("95%"))
  expect Tally { count: 3, points: 2 }.meets(target_of("2/3"))
  expect Tally { count: 5, points: 24 }.meets(target_of("4.8"))
}

test "a score that would round up to the target misses it" {
  expect not Tally { count: 19, points: 18 }.meets(target_of("95%"))
  expect not Tally { count: 3, points: 2 }.meets(target_of("0.666666666666666667"))
  expect Tally { count: 3, points: 2 }.meets(target_of("0.666666666666666666"))
}
