import ./samples { cart_of, curry, lunch_for, noodles, stall, taco, thai }

fn new_book() -> Book {
  Book.new(lunch_for([(15, [curry, taco]), (13, [noodles, taco]), (12.99, [noodles])]))
}

test "an order bills each meal and a share of the fee, up to the exact limit" {
  var book = new_book()
  order = book.place(cart_of(thai, [(0, curry), (1, noodles)]))
  expect order.lines.map(line => line.total()) == [15, 13]
  expect book.is_booked(PersonId(1)) and not book.is_booked(PersonId(2))
}

test "a cart that would break a rule is refused" {
  var book = new_book()
  expect book.place(cart_of(thai, [])) fails :empty
  expect book.place(cart_of(thai, [(0, curry)])) fails :unfit(:under_minimum)
  expect book.place(cart_of(thai, [(0, curry), (2, noodles)])) fails :unfit(:over_limit)
  expect book.place(cart_of(stall, [(2, taco)])) fails :unlisted_meal
  expect book.place(cart_of(stall, [(0, curry)])) fails :unlisted_meal
  expect book.place(cart_of(stall, [(0, taco), (0, taco)])) fails :double_booked
}

test "only a void order frees its people" {
  var book = new_book()
  status = each(Status.all)
  order = book.place(cart_of(thai, [(0, curry), (1, noodles)]))
  book.settle(order.number, status)
  if status == :void {
    expect book.place(cart_of(stall, [(0, taco)])).number == 1
  } else {
    expect book.place(cart_of(stall, [(0, taco)])) fails :double_booked
  }
}
