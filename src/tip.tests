import ./lunch { PersonId }
import ./samples

fn line_for(price: Amount, fee_share: Amount) -> Line {
  Line { person: PersonId(0), meal: samples.wrap, price, fee_share }
}

test "a tip is rounded to the nearest cent, and half a cent goes up" {
  expect in_full(6.50, 15) == 0.98
  expect in_full(8.45, 10) == 0.85
  expect in_full(8.44, 10) == 0.84
  expect in_full(0.04, 10) == 0.00
  expect in_full(10.00, 0) == 0.00
  expect in_full(1_000_000_000, 100) == 1_000_000_000
}

test "nothing is tipped on the fee" {
  expect within_limit(line_for(10.00, 5.00), 20.00, 15) == 1.50
}

test "a tip is cut to what's left of the limit" {
  line = line_for(10.00, 1.00)
  expect within_limit(line, 12.50, 15) == 1.50
  expect within_limit(line, 12.49, 15) == 1.49
  expect within_limit(line, 11.00, 15) == 0.00
}
