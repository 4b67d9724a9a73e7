import ./lunch { MealId }
import ./samples { curry, deli, lunch_for, noodles, soup, stall, taco, thai, wrap }

fn Dispatcher.answer(edit self, restaurant: RestaurantId, answer: dispatcher.Answer) {
  expect @next_request(restaurant) is not none
  @hear(restaurant, answer)
}

fn reason(ending: Dispatcher, person: Size, meal: MealId) -> Obstacle {
  groups = find_groups(ending, ending.book.unbooked_people())
  find(ending, groups, Pick { person: PersonId(person), meal })
}

test "another dish takes the place of someone's own in their stopped cart" {
  var desk = Dispatcher.new(lunch_for([(20, [wrap, soup]), (20, [soup])]))
  desk.close()
  expect reason(desk, 0, wrap) == :too_late and reason(desk, 0, soup) == :under_minimum
}

test "someone counts toward the minimum with the dish in question, and not their first" {
  var lunch = lunch_for([(12, [noodles, curry]), (12, [noodles])])
  lunch.restaurants[thai].minimum = 22
  desk = Dispatcher.new(lunch)
  expect reason(desk, 0, curry) == :fee and reason(desk, 0, noodles) == :under_minimum
}

test "someone whose only dish is sold out doesn't count toward the minimum" {
  var desk = Dispatcher.new(lunch_for([(11, [noodles]), (20, [curry]), (20, [curry])]))
  desk.answer(thai, :short(Map.of_pairs([(curry, Size(0))])))
  expect reason(desk, 0, noodles) == :under_minimum and reason(desk, 1, curry) == :sold_out
}

test "a meal is judged against the last order from its restaurant" {
  // Cy could pay a third of the fee, with Ann and Bo, but not half of it, with Di.
  var lunch = lunch_for([(20, [wrap]), (20, [wrap]), (9, [taco, wrap]), (20, [taco, wrap])])
  lunch.restaurants[deli].minimum = 0
  lunch.restaurants[deli].delivery_fee = 3
  var desk = Dispatcher.new(lunch)
  desk.call_last_orders()
  desk.answer(deli, :held)
  desk.answer(deli, :confirmed)
  desk.answer(stall, :declined)
  desk.answer(deli, :held)
  desk.answer(deli, :confirmed)
  expect desk.book.orders.map(order => order.lines.size) == [2, 1]
  expect reason(desk, 2, wrap) == :fee
}
