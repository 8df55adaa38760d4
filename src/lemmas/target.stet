// The lemmas behind the claims in target.stet.
part of target

proof fn digits_join(whole: [u8], places: [u8]) {
  claim value_of_digits(whole + places, 10)
    == value_of_digits(whole, 10) * Int(10).power(places.size) + value_of_digits(places, 10)

  if places.size > 0 { digits_join(whole, places[..places.size - 1]) }
}
