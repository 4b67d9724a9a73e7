import ./samples { cart_of, curry, lunch_for, noodles, stall, taco, thai }

fn new_book() -> Book {
  Book.new(lunch_for([(15, [curry, taco]), (13, [noodles, taco]), (12.99, [noodles])]))
}

test "an order bills each meal and a share of the fee, up to the exact limit" {
  var book = new_book()
  order = book.place(cart_of(thai, [(0, curry), (1, noodles)]))
  expect order.lines.map(line => line.total()) == [15, 13]
  expect book.is_booked(PersonId(1)) and not book.is_booked(PersonId(2))
}

test "a cart that would break a rule is refused" {
  var book = new_book()
  expect book.place(cart_of(thai, [])) fails :empty
  expect book.place(cart_of(thai, [(0, curry)])) fails :unfit(:under_minimum)
  expect book.place(cart_of(thai, [(0, curry), (2, noodles)])) fails :unfit(:over_limit)
  expect book.place(cart_of(stall, [(2, taco)])) fails :unlisted_meal
  expect book.place(cart_of(stall, [(0, curry)])) fails :unlisted_meal
  expect book.place(cart_of(stall, [(0, taco), (0, taco)])) fails :double_booked
}

test "only a void order frees its people" {
  var book = new_book()
  status = each(Status.all)
  order = book.place(cart_of(thai, [(0, curry), (1, noodles)]))
  book.settle(order.number, status)
  if status == :void {
    expect book.place(cart_of(stall, [(0, taco)])).number == 1
  } else {
    expect book.place(cart_of(stall, [(0, taco)])) fails :double_booked
  }
}

// Bo and Cy have asked for curries, and share a fee of 6.01. Ann, Di and Ed are yet to order.
fn with_two_curries(status: Status) -> Book {
  var lunch =
    lunch_for([(20, [curry]), (20, [curry]), (20, [curry]), (11.50, [noodles]), (11.49, [noodles])])
  lunch.restaurants[thai].delivery_fee = 6.01
  var book = Book.new(lunch)
  book.settle(book.place(cart_of(thai, [(1, curry), (2, curry)])).number, status)
  book
}

fn Book.addition(self, picks: [(Size, MealId)]) -> Cart {
  Cart { ..cart_of(thai, picks), earlier: @latest(thai)?.whole() else [] }
}

fn Order.shares(self) -> List<Amount> { @lines.map(line => line.fee_share) }

test "an addition splits the one fee again, in the file's order, and leaves the order as it was" {
  var book = with_two_curries(:confirmed)
  first = book.place(book.addition([(0, curry)]))
  expect first.adds_to == 0 and first.shares() == [2.01, 2.00, 2.00]
  expect first.lines[0].person == PersonId(0)
  expect book.orders[0].status == :confirmed and book.orders[0].shares() == [3.01, 3.00]
  expect book.portions_booked(curry) == 3

  book.settle(first.number, :confirmed)
  expect book.place(book.addition([(4, noodles)])) fails :unfit(:over_limit)
  second = book.place(book.addition([(3, noodles)]))
  expect second.adds_to == 0 and second.shares() == [1.51, 1.50, 1.50, 1.50]
}

test "a void addition frees its people, and no longer shares the fee" {
  var book = with_two_curries(:confirmed)
  book.settle(book.place(book.addition([(0, curry)])).number, :void)
  expect not book.is_booked(PersonId(0)) and book.is_booked(PersonId(1))
  expect book.place(book.addition([(3, noodles)])) fails :unfit(:over_limit)
}

test "only a confirmed order is added to" {
  var book = with_two_curries(each(:pending, :void))
  late = Cart { ..cart_of(thai, [(0, curry)]), earlier: book.orders[0].picks }
  expect book.place(late) fails :nothing_to_add_to
}

test "an addition waits for the one before it, and has to count its people" {
  var book = with_two_curries(:confirmed)
  stale = book.addition([(3, noodles), (4, noodles)])
  first = book.place(book.addition([(0, curry)]))
  expect book.place(book.addition([(3, noodles)])) fails :nothing_to_add_to
  book.settle(first.number, :confirmed)
  expect book.place(stale) fails :nothing_to_add_to
  expect book.place(book.addition([(0, curry)])) fails :double_booked
}
