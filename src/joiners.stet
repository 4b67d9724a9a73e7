// Finds the most people who could join a cart together, whichever of their choices that takes.
import ./cart { Cart, Pick }
import ./lunch { Lunch, MealId, PersonId, Portions }

// What each person needs room for: their share with an odd cent, or just what they'd pay.
pub type Shares = rounded_up | exact

// With scarce portions, no quick way is known to choose who's spared an odd cent. Every choice is
// tried for a group of up to this many.
const max_searched_group = 8

// Grants at most one wish to each person. With shares rounded up, no other choice seats more people
// or costs more, so if this one doesn't bring the cart to its minimum, none would.
pub fn find(
  lunch: Lunch,
  planned: Cart,
  wishes: [Pick],
  portions: Portions,
  shares: Shares,
) -> List<Pick> {
  claim every pick in result { wishes.has(pick) }

  match shares {
    :rounded_up => {
      fee = planned.restaurant.delivery_fee.units
      seat_most(lunch, wishes, portions, count => fee.ceil_div(planned.size() + count))
    }
    :exact => seat_to_the_cent(lunch, planned, wishes, portions)
  }
}

// Whether it's certain that none of these wishes could make this empty cart fit between them. It
// asks each person for no more than the smaller share of the fee, so it misses no order.
pub fn is_hopeless(lunch: Lunch, empty: Cart, wishes: [Pick], portions: Portions) -> Bool {
  fee = empty.restaurant.delivery_fee.units
  picks = seat_most(lunch, wishes, portions, count => fee / (empty.earlier.size + count))
  picks.is_empty() or Cart { ..empty, picks }.subtotal(lunch) < empty.restaurant.minimum
}

// Starts with all who could pay the smaller share. If too few of them could pay an odd cent on top,
// it goes on to the smaller group that could pay a higher share.
fn seat_to_the_cent(lunch: Lunch, planned: Cart, wishes: [Pick], portions: Portions) -> List<Pick> {
  claim every pick in result { wishes.has(pick) }

  fee = planned.restaurant.delivery_fee.units
  var possible = wishes.filter(wish => portions.get(wish.meal) != 0)
  loop {
    invariant every wish in possible { wishes.has(wish) }

    priciest = seat_most(lunch, possible, portions, count => fee / (planned.size() + count))
    if priciest.is_empty() { return [] }

    joined = planned.joined_by(priciest)
    problem = joined.problem(lunch) else return priciest
    if problem is :under_minimum { return [] }

    share = fee / joined.size()
    possible.retain(wish => wish.room(lunch).units >= share)
    for spared in ways_to_spare(lunch, planned, priciest, possible, portions) {
      allowed = possible.filter(wish => wish.room(lunch).units > share or spared.has(wish.person))
      picks = served(allowed, serve(lunch, allowed, portions))
      if not picks.is_empty() and planned.joined_by(picks).problem(lunch) is none { return picks }
    }

    possible.retain(wish => wish.room(lunch).units > share)
  }
}

// Some wishes are tight: they leave room for the smaller share, and not a cent more. Too many of
// `priciest` are, so these are the sets of people to try sparing the odd cent. The first has those
// whom that matters to most, and is the best there is unless portions are scarce.
fn ways_to_spare(
  lunch: Lunch,
  planned: Cart,
  priciest: [Pick],
  possible: [Pick],
  portions: Portions,
) -> List<Set<PersonId>> {
  fee = planned.restaurant.delivery_fee.units
  size = planned.size() + priciest.size
  (share, odd_cents) = (fee / size, fee % size)
  most = size - odd_cents - planned.rooms(lunch).count(room => room.units == share)

  // Each person's priciest meal that would leave them room for an odd cent.
  roomy = possible.filter(wish => wish.room(lunch).units > share)
  fallbacks =
    Map.of(roomy.sorted_by(wish => wish.meal.price), wish => (wish.person, wish.meal.price))
  neediest = priciest
    .filter(pick => pick.room(lunch).units == share)
    .sorted_by(
      pick => (fallbacks.has(pick.person), (fallbacks.get(pick.person) else 0) - pick.meal.price)
    )
  best = Set.of(neediest.first_items(most).map(pick => pick.person))

  group = Set.of(possible.map(wish => wish.person))
  if group.size > max_searched_group or not possible.any(wish => portions.has(wish.meal)) {
    return [best]
  }

  var ways: List<List<PersonId>> = [[]]
  for person in group {
    ways += ways.filter(way => way.size < most).map(way => way + [person])
  }

  [best] + ways.map(way => Set.of(way))
}

// `share_among` gives the cents that each has to have room for, if that many come.
fn seat_most(
  lunch: Lunch,
  wishes: [Pick],
  portions: Portions,
  share_among: fn(Int) -> Int,
) -> List<Pick> {
  claim every pick in result { wishes.has(pick) }

  // It starts by hoping for everyone. Each time fewer can come, the shares go up.
  var hoped_for = wishes.size
  while hoped_for > 0 {
    share = share_among(hoped_for)
    meals = serve(lunch, wishes.filter(wish => wish.room(lunch).units >= share), portions)
    if meals.size >= hoped_for { return served(wishes, meals) }
    hoped_for = meals.size
  }

  []
}

type Servings = Map<PersonId, MealId>

fn served(wishes: [Pick], servings: Servings) -> List<Pick> {
  wishes.filter(wish => servings.get(wish.person) == wish.meal)
}

// Serves as many as it can of the priciest meal, then of the next, and so on.
fn serve(lunch: Lunch, wishes: [Pick], portions: Portions) -> Servings {
  var takers = Map<MealId, List<PersonId>>(), servings: Servings = Map()
  for wish in wishes { takers.get_or_insert(wish.meal, []).push(wish.person) }

  for meal in takers.keys().sorted_by(meal => -meal.price) {
    left = portions.get(meal) else takers[meal].size
    unserved = takers[meal].filter(person => not servings.has(person))
    for person in unserved.first_items(left) { servings[person] = meal }

    // Any that are over can only feed someone by way of a swap.
    for _ in unserved.size..left {
      swaps = swaps_to_serve(meal, takers, servings) else break
      for swap in swaps { servings[swap.person] = swap.meal }
    }
  }

  servings
}

// How one more of this meal could feed one more person. It goes to someone who has none, or else to
// someone who passes their own on in the same way.
fn swaps_to_serve(
  meal: MealId,
  takers: Map<MealId, List<PersonId>>,
  servings: Servings,
) -> List<Pick>? {
  var offered = Set.of([meal]), offers = Deque<(MealId, List<Pick>)>()
  offers.push_back((meal, []))
  while offers.pop_front() is some((spare, swaps)) {
    for person in takers[spare] {
      swap = Pick { person, meal: spare }
      own = servings.get(person) else return swaps + [swap]
      if offered.add(own) { offers.push_back((own, swaps + [swap])) }
    }
  }

  none
}
