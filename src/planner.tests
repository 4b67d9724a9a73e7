import random
import ./lunch { Meal, Person, Restaurant }
import ./money { Amount, Usd }
import ./samples {
  Digit, MealNumber, PersonSketch, RestaurantSketch, Sketch, curry, lunch_for, noodles, soup, taco,
  wrap,
}

// Each person's meal in the plan, or in an open order.
fn planned_meals(
  lunch: Lunch,
  portions: Portions,
  open: OpenOrders = Map(),
  allowed: Effort = Effort.unlimited(),
) -> List<MealId?> {
  var meals = List<MealId?>.filled(lunch.people.size, none), effort = allowed
  for planned in plan(lunch, latecomers(lunch, open), portions, open, Map(), edit effort).items {
    for pick in planned.earlier + planned.picks {
      expect meals[Int(pick.person)] is none and pick.meal.restaurant == planned.restaurant
      meals[Int(pick.person)] = pick.meal
    }
  }

  meals
}

fn plain_effort() -> Effort {
  var effort = Effort.unlimited()
  effort.spend(Int.max_value())
  effort
}

// A careful search, a plain one, and none.
fn any_effort() -> Effort {
  each(Effort.unlimited(), plain_effort(), Effort.for_cutoff(0s))
}

fn latecomers(lunch: Lunch, open: OpenOrders) -> List<PersonId> {
  booked = open.values().flat_map(picks => picks.map(pick => pick.person))
  lunch.everyone().filter(person => not booked.has(person))
}

fn dishes(lunch: Lunch, portions: [(MealId, Size)] = [], open: OpenOrders = Map()) -> Text {
  planned_meals(lunch, Map.of_pairs(portions), open)
    .map(choice => if choice is some(meal) { meal.dish } else { "-" })
    .join(" ")
}

test "everyone gets their first choice if they can" {
  expect dishes(lunch_for([(20, [curry, taco]), (20, [noodles, taco])])) == "Curry Noodles"
  expect dishes(lunch_for([(20, [])])) == "-"
  expect dishes(lunch_for([])) == ""
}

test "a sold-out dish drops a cart below its minimum" {
  lunch = lunch_for([(20, [curry, taco]), (20, [noodles, taco])])
  expect dishes(lunch, [(curry, 0)]) == "Taco Taco"
}

test "a sold-out dish raises the shares, which moves one person after another" {
  lunch = lunch_for([
    (20, [noodles, taco]),
    (13.20, [curry, wrap]),  // can pay a fifth of the fee
    (13.50, [curry, wrap]),  // can pay a quarter
    (15, [curry]),
    (15, [curry]),
  ])
  expect dishes(lunch) == "Noodles Curry Curry Curry Curry"
  expect dishes(lunch, [(noodles, 0)]) == "Taco Wrap Wrap Curry Curry"
}

test "the last portions go to those who signed up first" {
  lunch = lunch_for([(20, [curry, noodles]), (20, [curry, noodles]), (20, [curry])])
  expect dishes(lunch, [(curry, 1)]) == "Curry Noodles -"
}

test "two carts below their minimums merge, and don't swap" {
  expect dishes(lunch_for([(20, [curry, wrap]), (20, [wrap, curry])])) == "Wrap Wrap"
}

test "someone with another choice moves before someone with none" {
  expect dishes(lunch_for([(20, [curry]), (20, [wrap, curry, taco])])) == "Curry Curry"
  expect dishes(lunch_for([(20, [soup]), (20, [soup, wrap])])) == "Soup Wrap"
}

test "someone with no other choice stays in a cart while the others try theirs" {
  lunch = lunch_for([(20, [soup]), (20, [soup, wrap, curry]), (20, [curry])])
  expect dishes(lunch) == "Soup Wrap -"
}

test "the person with the least room leaves first, whoever has the lowest limit" {
  var lunch =
    lunch_for([(11.60, [noodles, taco]), (13.40, [curry, taco]), (20, [curry]), (20, [curry])])

  // Bo gets to the last Taco first, but only keeps it if Ann has something else to eat.
  expect dishes(lunch, [(taco, 1)]) == "Taco - Curry Curry"
  lunch.people[PersonId(0)].choices.push(MealId(lunch.meals.size))
  lunch.meals.push(Meal { restaurant: samples.stall, dish: "Corn", price: 3 })
  expect dishes(lunch, [(taco, 1)]) == "Corn Taco Curry Curry"
}

test "someone who's needed to pay an odd cent keeps their portion, and the one before gives way" {
  var lunch = lunch_for([(5.50, [noodles, taco]), (5.50, [taco]), (20, [taco])])
  lunch.restaurants[samples.stall].delivery_fee = 1.01
  lunch.meals[noodles].price = 1
  expect dishes(lunch, [(taco, 2)]) == "Taco - Taco"
}

test "someone who gives up a portion may get another ahead of a later person" {
  var lunch = lunch_for([(20, [curry, taco]), (20, [taco, wrap]), (20, [wrap])])
  lunch.restaurants[samples.deli].minimum = 0
  expect dishes(lunch, [(taco, 1), (wrap, 1)]) == "Taco Wrap -"
}

test "someone who gives up a portion takes their next choice, though a later one needs them" {
  var lunch = lunch_for([(20, [curry, soup]), (20, [soup, taco, noodles]), (20, [noodles])])
  lunch.restaurants[samples.deli].minimum = 0
  lunch.meals[curry].price = 5
  expect dishes(lunch, [(soup, 1)]) == "Soup Taco -"
}

test "someone who couldn't pay their share comes back once the cart has grown" {
  lunch = lunch_for([(13.50, [curry, taco]), (20, [curry]), (20, [curry]), (20, [wrap, curry])])
  expect dishes(lunch) == "Curry Curry Curry Curry"
}

test "a plain search still moves up those who can pay, and with no effort nobody moves up" {
  lunch = lunch_for([
    (13.50, [curry, taco]),
    (20, [curry]),
    (20, [curry]),
    (20, [wrap, curry]),
    (12.50, [curry, taco]),
  ])
  expect planned_meals(lunch, Map(), Map(), plain_effort()) == [curry, curry, curry, curry, taco]
  expect planned_meals(lunch, Map(), Map(), Effort.for_cutoff(0s))
    == [taco, curry, curry, curry, taco]
}

test "a portion that's given up goes to the next person who wants it" {
  lunch = lunch_for([(12, [curry, taco]), (20, [curry, noodles]), (20, [noodles])])
  expect dishes(lunch, [(curry, 1)]) == "Taco Curry Noodles"
}

test "people who failed apart order together" {
  expect dishes(lunch_for([(20, [curry, soup]), (20, [soup, curry])])) == "Curry Curry"
}

test "nobody is switched to a cheaper dish to reach a minimum" {
  var lunch = lunch_for([(20, [curry, noodles]), (20, [noodles, curry])])
  lunch.restaurants[samples.thai].minimum = 24
  expect dishes(lunch) == "Curry Curry"
}

test "a dish that someone can't have doesn't cost two people the order that they could make" {
  steak = MealId(5)
  var lunch = lunch_for([(15, [wrap, soup, steak]), (15, [soup, wrap])])
  lunch.restaurants[samples.deli].minimum = 16

  // It's over Ann's limit, or sold out, or leaves her no room for the fee.
  (price, left) = each((Amount(18), Size(9)), (12, 0), (15, 9))
  lunch.meals.push(Meal { restaurant: samples.deli, dish: "Steak", price })
  expect dishes(lunch, [(steak, left)]) == "Wrap Wrap"
}

test "someone who can't order alone doesn't block someone who can" {
  sketch = Sketch {
    restaurants: [
      RestaurantSketch { minimum: 1, fee: 2, prices: [0, 2] },
      RestaurantSketch { minimum: 2, fee: 0, prices: [2, 0] },
      RestaurantSketch { minimum: 0, fee: 0, prices: [0, 0] },
    ],
    people: [
      PersonSketch { limit: 0, choices: [1, 0, 2] },
      PersonSketch { limit: 1, choices: [1, 1, 2] },
      PersonSketch { limit: 0, choices: [1, 2, 0] },
    ],
  }

  expect dishes(sketch.lunch(), [(MealId(0), 1), (MealId(1), 1)]) == "M2 M1 M2"
}

// The dishes when Ann and Bo have ordered curries already, and these people come later.
fn dishes_after_two_curries(late: List<(Amount, List<MealId>)>) -> Text {
  early: List<(Amount, List<MealId>)> = [(20, [curry]), (20, [curry])]
  order = samples.cart_of(samples.thai, [(0, curry), (1, curry)])
  dishes(lunch_for(early + late), open: Map.of_pairs([(samples.thai, order.picks)]))
}

test "an addition has no minimum, and only needs room for a share of the order's fee" {
  expect dishes_after_two_curries([(12, [noodles, taco])]) == "Curry Curry Noodles"
  expect dishes_after_two_curries([(11.99, [noodles, taco])]) == "Curry Curry Taco"
}

test "people who can only afford an addition together are added together" {
  expect dishes_after_two_curries([(11.50, [noodles, taco])]) == "Curry Curry Taco"
  expect dishes_after_two_curries([(11.50, [noodles, taco]), (11.50, [wrap, noodles, taco])])
    == "Curry Curry Noodles Noodles"
}

// The orders that every second person would make without the others.
fn early_orders(lunch: Lunch) -> OpenOrders {
  early = lunch.everyone().filter(person => Int(person) % 2 == 1)
  var effort = Effort.unlimited()
  carts = plan(lunch, early, Map(), Map(), Map(), edit effort).items
    .filter(planned => not planned.picks.is_empty())
  Map.of(carts, planned => (planned.restaurant, planned.picks))
}

// The portions that there were before these orders took theirs.
fn portions_before(open: OpenOrders, left: Portions) -> Portions {
  taken = open.values().flat_map(picks => picks.map(pick => pick.meal))
  Map.of_pairs(left.map((meal, count) => (meal, Size(count + taken.count(other => other == meal)))))
}

// Whether these meals could be ordered, worked out from the spec with none of the program's rules.
fn is_allowed(lunch: Lunch, portions: Portions, meals: [MealId?]) -> Bool {
  if portions.any((meal, left) => meals.count(other => other == meal) > left) { return false }
  for id: RestaurantId, restaurant in lunch.restaurants {
    var food = 0, spare_cents = List<Int>()
    for at, person in lunch.people {
      meal = meals[at] else continue
      if not person.choices.has(meal) { return false }
      if meal.restaurant != id { continue }
      food += meal.price.units
      spare_cents.push(person.limit.units - meal.price.units)
    }

    if spare_cents.is_empty() { continue }

    // Deals the fee out a cent at a time, starting with whoever has the most to spare.
    spare_cents.sort_by(cents => -cents)
    for cent in 0..restaurant.delivery_fee.units { spare_cents[cent % spare_cents.size] -= 1 }
    if food < restaurant.minimum.units or spare_cents.any(cents => cents < 0) { return false }
  }

  true
}

test "every plan could be ordered" (sketch: Sketch, scarce: [(MealNumber, Digit); 3]) {
  lunch = sketch.lunch()
  portions = samples.portions_of(scarce)
  open: OpenOrders = each(Map(), early_orders(lunch))
  expect is_allowed(
    lunch,
    portions_before(open, portions),
    planned_meals(lunch, portions, open, any_effort()),
  )
}

test "nobody could have a better meal while everyone else keeps theirs" (
  sketch: Sketch,
  scarce: [(MealNumber, Digit); 3],
) {
  lunch = sketch.lunch()
  portions = samples.portions_of(scarce)
  open: OpenOrders = each(Map(), early_orders(lunch))
  meals = planned_meals(lunch, portions, open)
  for person in latecomers(lunch, open) {
    for better in lunch.people[person].choices {
      if meals[Int(person)] == better { break }
      var changed = copy meals
      changed[Int(person)] = better
      expect not is_allowed(lunch, portions_before(open, portions), changed)
    }
  }
}

// A few people with choices from one menu, so that every way to seat them can be tried.
data Party {
  minimum: Digit,
  fee: Digit,
  menu: [(Digit, Digit); 4],  // each dish's price and portions
  people: [(Digit, [DishNumber; 3]); 4],
}

type DishNumber = Int where 0 <= it < 4

fn Party.lunch(self) -> Lunch {
  Lunch {
    restaurants: [
      Restaurant { name: "R", minimum: Usd.units(@minimum * 3), delivery_fee: Usd.units(@fee) },
    ],
    meals: @menu.map(((price, _)) => Meal {
      restaurant: RestaurantId(0),
      dish: "M",
      price: Usd.units(price),
    }),
    people: @people.map(((limit, numbers)) => Person {
      name: "P",
      limit: Usd.units(limit + 3),
      choices: Set.of(numbers.map(number => MealId(number))).keys(),
    }),
  }
}

fn Party.portions(self) -> Portions {
  Map.of_pairs(List.filled_by(4, at => (MealId(at), Size(@menu[at].1 / 2))))
}

// Every way to give meals to some of those who have none, while everyone else keeps theirs.
fn ways_to_feed_more(lunch: Lunch, meals: List<MealId?>) -> List<List<MealId?>> {
  var ways: List<List<MealId?>> = [meals]
  for at, person in lunch.people {
    if meals[at] is not none { continue }
    ways += ways.flat_map(way => person.choices.map(meal => {
      var changed = copy way
      changed[at] = meal
      changed
    }))
  }

  ways.filter(way => way != meals)
}

fn expect_nobody_left_out(lunch: Lunch, left: Portions) {
  open: OpenOrders = each(Map(), early_orders(lunch))
  portions = portions_before(open, left)
  meals = planned_meals(lunch, left, open, any_effort())
  expect is_allowed(lunch, portions, meals)
  for way in ways_to_feed_more(lunch, meals) { expect not is_allowed(lunch, portions, way) }
}

test "people who could order or be added together aren't left without lunch" (party: Party) {
  expect_nobody_left_out(party.lunch(), party.portions())
}

// One restaurant, and people who can mostly afford some dish there with just the smaller share of
// the fee. The minimum is what some mix of their choices comes to, so a cent often decides.
fn lunch_to_the_cent(edit rng: random.Rng, size: Int, list_size: Int) -> Lunch {
  share = rng.below(4)
  prices = List.filled_by(4, _ => 1 + rng.below(9))
  var people = List<Person>(), minimum = 0
  for _ in 0..size {
    var choices = List.filled_by(prices.size, at => MealId(at))
    rng.shuffle(edit choices)
    choices.truncate(list_size)
    price = prices[Int(choices[rng.below(list_size)])]
    people.push(Person { name: "P", limit: Usd.units(price + share + rng.below(4) / 3), choices })
    minimum += min(price, prices[Int(choices[rng.below(list_size)])])
  }

  fee = share * size + rng.below(size)
  Lunch {
    restaurants: [
      Restaurant { name: "R", minimum: Usd.units(minimum), delivery_fee: Usd.units(fee) },
    ],
    meals: prices.map(price => Meal {
      restaurant: RestaurantId(0),
      dish: "M",
      price: Usd.units(price),
    }),
    people,
  }
}

test "nobody is left without lunch over who pays an odd cent" (seed: u64) {
  var rng = random.new(seed)
  lunch = lunch_to_the_cent(edit rng, 2 + rng.below(4), 3)
  expect_nobody_left_out(lunch, each(Map(), samples.portions_of([(0, 1), (1, 2), (2, 1)])))
}

// Whether some people could order together, with no scarce portions. It takes them in turn,
// and keeps the most food for each number who order and each number of them who can't pay an odd
// cent.
fn can_any_order(lunch: Lunch) -> Bool {
  people = lunch.everyone()
  restaurant = RestaurantId(0)
  for size in 1..=people.size {
    (share, odd_cents) =
      (restaurant.delivery_fee.units / size, restaurant.delivery_fee.units % size)
    var foods = Map.of_pairs([((0, 0), 0)])
    for person in people {
      for (count, spared), food in copy foods {
        for meal in person.choices {
          room = person.limit.units - meal.price.units
          if room < share { continue }
          edit best =
            foods.get_or_insert((count + 1, spared + if room == share { 1 } else { 0 }), 0)
          best = max(best, food + meal.price.units)
        }
      }
    }

    for spared in 0..=size - odd_cents {
      if foods.get((size, spared)) is some(food) and food >= restaurant.minimum.units {
        return true
      }
    }
  }

  false
}

test "with no scarce portions, a group of any size is found if it could order" (seed: u64) {
  var rng = random.new(seed)
  lunch = lunch_to_the_cent(edit rng, 9 + rng.below(6), 2)
  expect planned_meals(lunch, Map()).any(meal => meal is not none) == can_any_order(lunch)
}

// The plain way to move people up, which starts from scratch after each wish that it drops.
fn Draft.slowly_improved_at(
  self,
  lunch: Lunch,
  unbooked: [PersonId],
  restaurant: RestaurantId,
) -> Draft? {
  var wishes = unbooked.flat_map(person => @wishes(lunch, person, restaurant))
  loop {
    var trial = copy self
    granted = trial.grant(lunch, wishes)
    if granted.is_empty() { return none }

    problem = trial.carts[restaurant].problem(lunch) else return trial
    dropped = try match problem {
      :over_limit => granted.min_by(pick => pick.room(lunch))
      :under_minimum => granted.first_where(pick => has_pricier_wish(lunch, wishes, pick))
        else granted.min_by(pick => pick.meal.price)
    }

    wishes.retain(wish => wish != dropped)
  }
}

fn has_pricier_wish(lunch: Lunch, wishes: [Pick], pick: Pick) -> Bool {
  wishes.any(wish => wish.person == pick.person and wish.meal.price > pick.meal.price)
}

// A day with longer menus and lists than a Sketch has, so that people often move within a cart.
fn crowded_lunch(edit rng: random.Rng) -> (Lunch, Portions) {
  var lunch = Lunch { restaurants: [], meals: [], people: [] }, portions: Portions = Map()
  for at in 0..3 {
    lunch.restaurants.push(Restaurant {
      name: "R",
      minimum: Usd.units(rng.below(50)),
      delivery_fee: Usd.units(rng.below(25)),
    })

    for _ in 0..4 {
      if rng.below(3) == 0 { portions[MealId(lunch.meals.size)] = rng.below(4) }
      price = Usd.units(2 + rng.below(6))
      lunch.meals.push(Meal { restaurant: RestaurantId(at), dish: "M", price })
    }
  }

  for _ in 0..rng.below(20) {
    var choices = List.filled_by(lunch.meals.size, at => MealId(at))
    rng.shuffle(edit choices)
    choices.truncate(rng.below(8))
    lunch.people.push(Person { name: "P", limit: Usd.units(5 + rng.below(8)), choices })
  }

  (lunch, portions)
}

test "people move up just as they would if every try started from scratch" (seed: u64) {
  var rng = random.new(seed)
  (lunch, portions) = crowded_lunch(edit rng)
  open: OpenOrders = each(Map(), early_orders(lunch))
  unbooked = latecomers(lunch, open)

  // People start anywhere on their lists, so that many of them have wishes.
  var draft = Draft.new(lunch, portions, open)
  for person in unbooked {
    for _ in 0..rng.below(4) { draft.seat(lunch, person, draft.next_choice(lunch, person)) }
  }

  while draft.next_departure(lunch) is some(departure) {
    for pick in departure.picks {
      draft.seat(lunch, pick.person, draft.next_choice(lunch, pick.person))
    }
  }

  var effort = Effort.unlimited()
  for turn in 0..9 {
    restaurant = RestaurantId(turn % 3)
    improved = draft.improved_at(
      lunch,
      unbooked,
      restaurant,
      fans_among(lunch, unbooked)[restaurant],
      edit effort,
    )
    expect improved?.meals == draft.slowly_improved_at(lunch, unbooked, restaurant)?.meals
    if improved is some(better) { draft = better }
  }
}

// Expects that nobody without a meal could have one in the place of a later person who isn't
// booked.
fn expect_portions_in_order(lunch: Lunch, portions: Portions, open: OpenOrders, effort: Effort) {
  meals = planned_meals(lunch, portions, open, effort)
  expect is_allowed(lunch, portions_before(open, portions), meals)

  unbooked = latecomers(lunch, open)
  for at, person in unbooked {
    if meals[Int(person)] is not none { continue }
    for later in unbooked[at + 1..] {
      var changed = copy meals
      changed.swap(Int(person), Int(later))
      expect changed == meals or not is_allowed(lunch, portions_before(open, portions), changed)
    }
  }
}

test "nobody goes without a portion that they could have had in a later person's place" (
  seed: u64,
) {
  var rng = random.new(seed)
  var (lunch, portions) = crowded_lunch(edit rng)
  open: OpenOrders = each(Map(), early_orders(lunch))
  effort = any_effort()
  expect_portions_in_order(lunch, portions, open, effort)

  for meal: MealId, _ in lunch.meals { portions[meal] = rng.below(4) }
  expect_portions_in_order(lunch, portions, open, effort)
}
