import ./lunch { MealId }
import ./samples { curry, deli, lunch_for, noodles, soup, stall, taco, thai, wrap }

fn Dispatcher.answer(edit self, restaurant: RestaurantId, answer: dispatcher.Answer) {
  expect @next_request(restaurant) is not none
  @hear(restaurant, answer)
}

fn reason(ending: Dispatcher, person: Size, meal: MealId) -> Obstacle {
  groups = find_groups(ending, ending.book.unbooked_people())
  find(ending, groups, Pick { person: PersonId(person), meal })
}

test "another dish takes the place of someone's own in their stopped cart" {
  var desk = Dispatcher.new(lunch_for([(20, [wrap, soup]), (20, [soup])]))
  desk.close()
  expect reason(desk, 0, wrap) == :too_late and reason(desk, 0, soup) == :under_minimum
}

test "someone counts toward the minimum with the dish in question, and not their first" {
  var lunch = lunch_for([(12, [noodles, curry]), (12, [noodles])])
  lunch.restaurants[thai].minimum = 22
  desk = Dispatcher.new(lunch)
  expect reason(desk, 0, curry) == :fee and reason(desk, 0, noodles) == :under_minimum
}

test "someone whose only dish is sold out doesn't count toward the minimum" {
  var desk = Dispatcher.new(lunch_for([(11, [noodles]), (20, [curry]), (20, [curry])]))
  desk.answer(thai, :short(Map.of_pairs([(curry, Size(0))])))
  expect reason(desk, 0, noodles) == :under_minimum and reason(desk, 1, curry) == :sold_out
}

test "a meal is judged against the last order from its restaurant" {
  // Cy could pay a third of the fee, with Ann and Bo, but not half of it, with Di.
  var lunch = lunch_for([(20, [wrap]), (20, [wrap]), (9, [taco, wrap]), (20, [taco, wrap])])
  lunch.restaurants[deli].minimum = 0
  lunch.restaurants[deli].delivery_fee = 3
  var desk = Dispatcher.new(lunch)
  desk.call_last_orders()
  desk.answer(deli, :held)
  desk.answer(deli, :confirmed)
  desk.answer(stall, :declined)
  desk.answer(deli, :held)
  desk.answer(deli, :confirmed)
  expect desk.book.orders.map(order => order.lines.size) == [2, 1]
  expect reason(desk, 2, wrap) == :fee
}

// Ann and Bo's order from Thai is confirmed. Stall has declined Cy and Di, who can only afford to
// be added together. Ed could pay a sixth of the fee, and there would only be five of them.
fn with_two_to_add() -> Dispatcher {
  var lunch = lunch_for([
    (20, [curry]),
    (20, [curry]),
    (11.50, [taco, noodles]),
    (11.50, [taco, noodles]),
    (11, [noodles]),
  ])
  lunch.restaurants[thai].takes_additions = true
  var desk = Dispatcher.new(lunch)
  desk.call_last_orders()
  desk.answer(thai, :held)
  desk.answer(thai, :confirmed)
  desk.answer(stall, :declined)
  desk
}

test "a meal is judged against the whole order, and not just its last addition" {
  var desk = with_two_to_add()
  desk.answer(thai, :held)
  desk.answer(thai, each(:confirmed, :silence))
  expect reason(desk, 4, noodles) == :fee
}

test "an addition that the cutoff stopped counts as a stopped cart" {
  var desk = with_two_to_add()
  was_asked_for = each(true, false)
  if was_asked_for { desk.answer(thai, :held) }
  desk.close()
  if was_asked_for { desk.answer(thai, :released) }
  expect reason(desk, 2, noodles) == :too_late and reason(desk, 4, noodles) == :fee
}

test "a declined addition is no part of the order, whenever it was declined" {
  var desk = with_two_to_add()
  if each(true, false) { desk.answer(thai, :held) }
  desk.answer(thai, :declined)
  desk.close()
  expect reason(desk, 2, noodles) == :fee
}
