test "the odd cents go to the first people" {
  expect share_fee(5.00, [9.00, 9.00, 9.00]) == [1.67, 1.67, 1.66]
  expect share_fee(0.01, [9.00, 9.00]) == [0.01, 0.00]
  expect share_fee(0.00, [0.00]) == [0.00]
}

test "an odd cent passes over someone who is at their limit" {
  expect share_fee(5.00, [1.66, 9.00, 1.67]) == [1.66, 1.67, 1.67]
  expect not can_share(5.00, [1.66, 9.00, 1.66])
}

test "nobody covers for someone who can't afford a share" {
  expect not can_share(4.00, [1.99, 100.00])
  expect not can_share(0.00, [-0.01])
}

test "a fee is refused only if no even split fits" {
  for fee in 0..=9 {
    for code in 0..125 {
      cents = [code % 5 - 1, code / 5 % 5 - 1, code / 25 - 1]
      var fits = false
      for a in 0..=cents[0] {
        for b in 0..=cents[1] {
          c = fee - a - b
          if 0 <= c <= cents[2] and max(a, max(b, c)) - min(a, min(b, c)) <= 1 { fits = true }
        }
      }

      rooms: List<Room> = [Usd.units(cents[0]), Usd.units(cents[1]), Usd.units(cents[2])]
      expect can_share(Usd.units(fee), rooms) == fits
    }
  }
}
