import random
import ./money { Amount }
import ./pantry { Pantry }
import ./samples {
  Digit, MealNumber, Sketch, curry, deli, lunch_for, noodles, soup, stall, taco, thai, wrap,
}

// Ann and Bo start at Thai, and Cy and Di at Deli.
fn two_pairs() -> Dispatcher {
  Dispatcher.new(lunch_for([
    (20, [curry, wrap]),
    (20, [noodles, wrap]),
    (20, [wrap]),
    (20, [wrap]),
  ]))
}

// Takes the kitchen's next request, and returns it in words.
fn Dispatcher.ask(edit self, restaurant: RestaurantId) -> Text {
  people = @book.lunch.people
  match @next_request(restaurant) else return "nothing" {
    :hold(_, cart) => "hold " + names(people, cart.picks, cart.kind())
    :confirm(_, order) => "confirm " + names(people, order.picks, order.kind())
    :release(_, :order) => "release"
    :release(_, :addition) => "release addition"
  }
}

fn names(people: [lunch.Person], picks: [Pick], kind: Kind) -> Text {
  picks.map(pick => people[Int(pick.person)].name).join(" ")
    + if kind is :addition { " too" } else { "" }
}

fn Dispatcher.exchange(edit self, restaurant: RestaurantId, request: Str, answer: Answer) {
  expect @ask(restaurant) == request
  @hear(restaurant, answer)
}

// Deli has confirmed, and Thai is about to be asked to.
fn one_order_to_go() -> Dispatcher {
  var desk = two_pairs()
  desk.exchange(thai, "hold Ann Bo", :held)
  desk.exchange(deli, "hold Cy Di", :held)
  desk.exchange(deli, "confirm Cy Di", :confirmed)
  desk
}

test "a held cart waits, so that people from a failed one can join it" {
  var desk = two_pairs()
  desk.exchange(deli, "hold Cy Di", :held)
  expect desk.ask(deli) == "nothing"
  desk.exchange(thai, "hold Ann Bo", :short(Map.of_pairs([(curry, Size(0))])))
  desk.exchange(deli, "hold Ann Bo Cy Di", :held)
  desk.exchange(deli, "confirm Ann Bo Cy Di", :confirmed)
  expect desk.is_finished()
}

test "a hold that was overtaken by a new plan isn't confirmed" {
  var desk = two_pairs()
  expect desk.ask(deli) == "hold Cy Di"
  desk.exchange(thai, "hold Ann Bo", :declined)
  desk.hear(deli, :held)
  expect desk.ask(deli) == "hold Ann Bo Cy Di"
}

test "a hold that's no longer wanted is released" {
  var desk = Dispatcher.new(lunch_for([(20, [curry, wrap]), (20, [curry]), (20, [wrap, taco])]))
  desk.exchange(stall, "hold Cy", :held)
  desk.exchange(thai, "hold Ann Bo", :declined)
  desk.exchange(stall, "release", :released)
  expect desk.ask(deli) == "hold Ann Cy"
}

test "at last call, a held cart stops waiting for the others" {
  var desk = two_pairs()
  desk.exchange(deli, "hold Cy Di", :held)
  desk.call_last_orders()
  expect desk.ask(deli) == "confirm Cy Di"
}

test "of two held carts with the same person in them, only the first is confirmed" {
  var desk = Dispatcher.new(lunch_for([(20, [curry, wrap]), (20, [curry]), (20, [wrap, taco])]))
  desk.call_last_orders()
  expect desk.ask(stall) == "hold Cy"
  desk.exchange(thai, "hold Ann Bo", :declined)
  expect desk.ask(deli) == "hold Ann Cy"
  if each(true, false) {
    desk.hear(stall, :held)
    desk.hear(deli, :held)
    expect desk.ask(stall) == "confirm Cy" and desk.ask(deli) == "release"
  } else {
    desk.hear(deli, :held)
    desk.hear(stall, :held)
    expect desk.ask(stall) == "release" and desk.ask(deli) == "confirm Ann Cy"
  }
}

test "when a kitchen backs out, its people make a second order elsewhere" {
  var desk = one_order_to_go()
  desk.exchange(thai, "confirm Ann Bo", :declined)
  expect desk.ask(deli) == "hold Ann Bo"
}

test "people stay in an unanswered order until the kitchen says what became of it" {
  var desk = one_order_to_go()
  for _ in 0..3 { desk.exchange(thai, "confirm Ann Bo", :silence) }
  for _ in 0..10 { desk.exchange(thai, "release", :silence) }
  expect desk.ask(deli) == "nothing" and not desk.is_finished()

  was_confirmed = each(true, false)
  desk.exchange(thai, "release", if was_confirmed { :confirmed } else { :released })
  expect desk.ask(deli) == if was_confirmed { "nothing" } else { "hold Ann Bo" }
}

test "people leave an unanswered hold, which can't be confirmed" {
  var desk = two_pairs()
  for _ in 0..3 { desk.exchange(thai, "hold Ann Bo", :silence) }
  expect desk.ask(deli) == "hold Ann Bo Cy Di"
  desk.exchange(thai, "release", :silence)
  expect desk.ask(thai) == "nothing"
}

test "only silences in a row get a kitchen dropped" {
  var desk = two_pairs()
  for _ in 0..2 { desk.exchange(thai, "hold Ann Bo", :silence) }
  desk.exchange(thai, "hold Ann Bo", :held)
  desk.call_last_orders()
  for _ in 0..2 { desk.exchange(thai, "confirm Ann Bo", :silence) }
  expect desk.dropout(thai) is none
  desk.exchange(thai, "confirm Ann Bo", :silence)
  expect desk.dropout(thai) == :silent
}

test "what a kitchen has left for a second order is on top of the first" {
  var desk = Dispatcher.new(lunch_for([(20, [taco]), (20, [curry, taco]), (20, [curry, taco])]))
  desk.exchange(stall, "hold Ann", :held)
  desk.call_last_orders()
  desk.exchange(stall, "confirm Ann", :confirmed)
  desk.exchange(thai, "hold Bo Cy", :declined)
  desk.exchange(stall, "hold Bo Cy", :short(Map.of_pairs([(taco, Size(1))])))
  expect desk.portions_left(taco) == 1
  desk.exchange(stall, "hold Bo", :held)
  expect desk.portions_left(taco) == 0
}

test "after the cutoff, what's open is released and nobody moves" {
  var desk = one_order_to_go()
  desk.close()
  desk.exchange(thai, "release", :released)
  expect desk.ask(deli) == "nothing" and desk.is_finished()
}

test "the cutoff stops the carts that are still planned" {
  var desk = two_pairs()
  desk.exchange(deli, "hold Cy Di", :held)
  desk.call_last_orders()
  desk.close()
  expect desk.stopped.restaurants == Set.of([thai])
  expect desk.stopped.people == Set.of([PersonId(0), PersonId(1)])
}

test "the cutoff only stops an order that the kitchen then releases" {
  var desk = one_order_to_go()
  desk.close()
  answer: Answer = each(:released, :confirmed, :silence)
  desk.exchange(thai, "release", answer)
  expect desk.stopped
    == if answer is :released {
      Stopped { people: Set.of([PersonId(0), PersonId(1)]), restaurants: Set.of([thai]) }
    } else {
      Stopped {}
    }
}

// Deli takes additions, and is about to be asked to confirm Ann and Bo. Thai has just backed out on
// Cy and Di. Stall is about to be asked to confirm Ed, who would be at Deli otherwise.
fn latecomers(late_choices: List<MealId> = [curry, wrap]) -> Dispatcher {
  var day = lunch_for([
    (20, [wrap]),
    (20, [wrap]),
    (20, late_choices),
    (20, late_choices),
    (20, [taco, wrap]),
  ])
  day.restaurants[deli].takes_additions = true
  var desk = Dispatcher.new(day)
  desk.exchange(thai, "hold Cy Di", :held)
  desk.exchange(deli, "hold Ann Bo", :held)
  desk.exchange(stall, "hold Ed", :held)
  desk.exchange(thai, "confirm Cy Di", :declined)
  desk
}

fn Dispatcher.planned_count(self, restaurant: RestaurantId) -> Size { @plan[restaurant].picks.size }

test "latecomers wait for the order's answer, and are then added, as often as needed" {
  var desk = latecomers()
  desk.exchange(deli, "confirm Ann Bo", :silence)
  desk.exchange(deli, "confirm Ann Bo", :confirmed)
  desk.exchange(deli, "hold Cy Di too", :held)
  desk.exchange(stall, "confirm Ed", :declined)
  desk.exchange(deli, "confirm Cy Di too", :confirmed)
  desk.exchange(deli, "hold Ed too", :held)
  desk.exchange(deli, "confirm Ed too", :confirmed)
  expect desk.is_finished() and desk.book.latest(deli)?.lines.size == 5
}

test "after the last call, a held addition is confirmed without those who came meanwhile" {
  var desk = latecomers()
  desk.exchange(deli, "confirm Ann Bo", :confirmed)
  desk.call_last_orders()
  expect desk.ask(deli) == "hold Cy Di too"
  desk.exchange(stall, "confirm Ed", :declined)
  desk.hear(deli, :held)
  desk.exchange(deli, "confirm Cy Di too", :confirmed)
  expect desk.ask(deli) == "hold Ed too"
}

test "after the last call, a portion only stays with a later person until their hold is declined" {
  var day = lunch_for([(20, [taco, wrap]), (20, [wrap]), (20, [curry, wrap]), (20, [curry])])
  day.restaurants[deli] = lunch.Restaurant {
    name: "Deli",
    minimum: 0,
    delivery_fee: 0,
    takes_additions: true,
  }

  var desk = Dispatcher.new(day)
  desk.call_last_orders()
  desk.exchange(deli, "hold Bo", :short(Map.of_pairs([(wrap, Size(2))])))
  desk.exchange(deli, "hold Bo", :held)
  desk.exchange(deli, "confirm Bo", :confirmed)
  desk.exchange(thai, "hold Cy Di", :declined)
  expect desk.ask(deli) == "hold Cy too"
  desk.exchange(stall, "hold Ann", :declined)
  if each(true, false) {
    desk.hear(deli, :held)
    expect desk.ask(deli) == "confirm Cy too"
  } else {
    desk.hear(deli, :declined)
    expect desk.ask(deli) == "hold Ann"
  }
}

test "those who wait for an order move on once its kitchen is dropped" {
  var desk = latecomers([curry, soup, taco])
  for _ in 0..3 {
    expect desk.planned_count(stall) == 0
    desk.exchange(deli, "confirm Ann Bo", :silence)
  }

  expect desk.planned_count(stall) == 2 and desk.planned_count(deli) == 0
}

test "after a declined addition, its people make a second order, which takes additions too" {
  var desk = latecomers()
  desk.exchange(deli, "confirm Ann Bo", :confirmed)
  if each(true, false) {
    desk.exchange(deli, "hold Cy Di too", :declined)
  } else {
    desk.exchange(deli, "hold Cy Di too", :held)
    desk.exchange(deli, "confirm Cy Di too", :declined)
  }

  expect desk.dropout(deli) is none and desk.book.is_booked(PersonId(0))
  desk.exchange(deli, "hold Cy Di", :held)
  desk.exchange(deli, "confirm Cy Di", :confirmed)
  desk.exchange(stall, "confirm Ed", :declined)
  desk.exchange(deli, "hold Ed too", :held)
  expect desk.book.latest(deli)?.whole().map(pick => Int(pick.person)) == [2, 3, 4]
}

test "those who wait for an addition that's declined join its people's second order" {
  var desk = latecomers()
  desk.exchange(deli, "confirm Ann Bo", :confirmed)
  desk.exchange(deli, "hold Cy Di too", :held)
  desk.exchange(stall, "confirm Ed", :declined)
  desk.exchange(deli, "confirm Cy Di too", :declined)
  expect desk.ask(deli) == "hold Cy Di Ed"
}

test "a decline is about what was asked, even if the plan has changed since" {
  var desk = latecomers()
  desk.exchange(deli, "confirm Ann Bo", :confirmed)
  expect desk.ask(deli) == "hold Cy Di too"
  desk.exchange(stall, "confirm Ed", :declined)
  desk.hear(deli, :declined)
  desk.exchange(deli, "hold Cy Di Ed", :declined)
  expect desk.dropout(deli) == :declined
}

test "people stay in an unanswered addition until the kitchen says what became of it" {
  var desk = latecomers([curry, wrap, taco])
  desk.exchange(deli, "confirm Ann Bo", :confirmed)
  desk.exchange(deli, "hold Cy Di too", :held)
  for _ in 0..3 { desk.exchange(deli, "confirm Cy Di too", :silence) }
  for _ in 0..10 { desk.exchange(deli, "release addition", :silence) }
  expect desk.planned_count(stall) == 0

  was_confirmed = each(true, false)
  desk.exchange(deli, "release addition", if was_confirmed { :confirmed } else { :released })
  expect desk.planned_count(stall) == if was_confirmed { 0 } else { 2 }
  expect desk.book.is_booked(PersonId(0))
}

test "the cutoff stops an addition, whether it's waiting or has been asked for" {
  var desk = latecomers()
  is_asked_for = each(true, false)
  if is_asked_for {
    desk.exchange(deli, "confirm Ann Bo", :confirmed)
    desk.exchange(deli, "hold Cy Di too", :held)
  }

  desk.close()
  if is_asked_for {
    desk.exchange(deli, "release addition", :released)
  } else {
    desk.exchange(deli, "release", :confirmed)
  }

  expect desk.ask(deli) == "nothing"
  expect desk.stopped
    == Stopped { people: Set.of([PersonId(2), PersonId(3)]), restaurants: Set.of([deli]) }
}

// A kitchen that answers when the test says so, and now and then declines.
data SlowKitchen { pantry: Pantry, asked: Request? = none, held: (Ticket, Cart)? = none }

fn SlowKitchen.answer(edit self, request: Request, is_willing: Bool) -> Answer {
  match request {
    :hold(_, _) | :confirm(_, _) if not is_willing => :declined
    :hold(ticket, cart) => {
      answer = @pantry.hold(ticket, cart.picks)
      if answer is :short(portions) { return :short(portions) }
      @held = (ticket, cart)
      :held
    }
    :confirm(ticket, order) => {
      expect @pantry.confirm(ticket, order.picks) is :confirmed
      :confirmed
    }
    :release(_, _) => :released
  }
}

test "from the last call on, a held cart is confirmed as it is, unless someone has another order" (
  sketch: Sketch,
  scarce: [(MealNumber, Digit); 3],
  last_call: Digit,
  seed: u64,
) {
  var rng = random.new(seed), desk = Dispatcher.new(sketch.lunch())
  var street = List.filled(3, SlowKitchen { pantry: Pantry.new(samples.portions_of(scarce)) })
  for step in 0..60 {
    if step == last_call { desk.call_last_orders() }

    at = rng.below(3)
    edit kitchen = street[at]
    if kitchen.asked.take() is some(request) {
      desk.hear(RestaurantId(at), kitchen.answer(request, rng.below(5) > 0))
      continue
    }

    kitchen.asked = desk.next_request(RestaurantId(at))
    if step >= last_call and kitchen.held is some((ticket, cart)) {
      expect if kitchen.asked is some(:confirm(asked, order)) {
        asked == ticket and order.picks == cart.picks and order.kind() == cart.kind()
      } else {
        cart.picks.any(pick => desk.book.is_booked(pick.person))
      }
    }

    if kitchen.asked is not none { kitchen.held = none }
  }
}

// Each kitchen's open request to hold a cart that's still all in the plan.
fn Dispatcher.intact_holds(self, street: [SlowKitchen]) -> List<Cart> {
  street
    .filter_map(kitchen => if kitchen.asked is some(:hold(_, cart)) { cart } else { none })
    .filter(cart => cart.picks.all(pick => @plan[cart.restaurant].picks.has(pick)))
}

// Six people who can afford anything, and only a portion or two of each dish.
fn day_of_shortages(edit rng: random.Rng) -> (Lunch, Portions) {
  var people = List<(Amount, List<MealId>)>()
  for _ in 0..6 {
    var choices: List<MealId> = [curry, noodles, soup, wrap, taco]
    rng.shuffle(edit choices)
    people.push((20, choices))
  }

  stock = Map.of_pairs(List.filled_by(5, at => (MealId(at), Size(1 + rng.below(2)))))
  (lunch_for(people), stock)
}

fn Move.is_down(self, lunch: Lunch) -> Bool {
  had = @from else return false
  now = @to else return true
  @person.rank(lunch, now) > @person.rank(lunch, had)
}

test "after the last call, nobody is moved down from a cart that's being held" (seed: u64) {
  var rng = random.new(seed)
  (lunch, stock) = day_of_shortages(edit rng)
  var desk = Dispatcher.new(lunch)
  var street = List.filled(3, SlowKitchen { pantry: Pantry.new(stock) })
  desk.call_last_orders()
  for _ in 0..60 {
    at = rng.below(3)
    request = street[at].asked.take() else {
      street[at].asked = desk.next_request(RestaurantId(at))
      continue
    }

    awaited = desk.intact_holds(street)
    _ = desk.take_moves()
    desk.hear(RestaurantId(at), street[at].answer(request, rng.below(5) > 0))
    losers = desk.take_moves().filter(move => move.is_down(lunch)).map(move => move.person)
    for cart in awaited {
      expect cart.picks.any(pick => desk.book.is_booked(pick.person))
        or not cart.picks.any(pick => losers.has(pick.person))
    }
  }
}
