// Finds the most people who could join a cart together, whichever of their choices that takes.
import ./cart { Cart, Pick }
import ./lunch { Lunch, MealId, PersonId }
import ./planner { Portions }

// Grants at most one wish to each person, and only if they have room for their share of the fee,
// rounded up. No other such choice seats more people or costs more, so if this one doesn't bring
// the cart to its minimum, none would.
pub fn find(lunch: Lunch, planned: Cart, wishes: [Pick], portions: Portions) -> List<Pick> {
  claim every pick in result { wishes.has(pick) }

  fee = planned.restaurant.delivery_fee.units
  seated = planned.earlier.size + planned.picks.size
  seat_most(lunch, wishes, portions, count => fee.ceil_div(seated + count))
}

// Whether it's certain that none of these wishes could make this empty cart fit between them. It
// asks each person for no more than the smaller share of the fee, so it misses no order.
pub fn is_hopeless(lunch: Lunch, empty: Cart, wishes: [Pick], portions: Portions) -> Bool {
  fee = empty.restaurant.delivery_fee.units
  picks = seat_most(lunch, wishes, portions, count => fee / (empty.earlier.size + count))
  picks.is_empty() or Cart { ..empty, picks }.subtotal(lunch) < empty.restaurant.minimum
}

// `share_among` gives the cents that each has to have room for, if that many come.
fn seat_most(
  lunch: Lunch,
  wishes: [Pick],
  portions: Portions,
  share_among: fn(Int) -> Int,
) -> List<Pick> {
  claim every pick in result { wishes.has(pick) }

  // It starts by hoping for everyone. Each time fewer can come, the shares go up.
  var hoped_for = wishes.size
  while hoped_for > 0 {
    share = share_among(hoped_for)
    meals = serve(lunch, wishes.filter(wish => wish.room(lunch).units >= share), portions)
    if meals.size >= hoped_for {
      return wishes.filter(wish => meals.get(wish.person) == wish.meal)
    }

    hoped_for = meals.size
  }

  []
}

type Servings = Map<PersonId, MealId>

// Serves as many as it can of the priciest meal, then of the next, and so on.
fn serve(lunch: Lunch, wishes: [Pick], portions: Portions) -> Servings {
  var takers = Map<MealId, List<PersonId>>(), servings: Servings = Map()
  for wish in wishes { takers.get_or_insert(wish.meal, []).push(wish.person) }

  for meal in takers.keys().sorted_by(meal => -meal.price) {
    left = portions.get(meal) else takers[meal].size
    unserved = takers[meal].filter(person => not servings.has(person))
    for person in unserved.first_items(left) { servings[person] = meal }

    // Any that are over can only feed someone by way of a swap.
    for _ in unserved.size..left {
      swaps = swaps_to_serve(meal, takers, servings) else break
      for swap in swaps { servings[swap.person] = swap.meal }
    }
  }

  servings
}

// How one more of this meal could feed one more person. It goes to someone who has none, or else to
// someone who passes their own on in the same way.
fn swaps_to_serve(
  meal: MealId,
  takers: Map<MealId, List<PersonId>>,
  servings: Servings,
) -> List<Pick>? {
  var offered = Set.of([meal]), offers = Deque<(MealId, List<Pick>)>()
  offers.push_back((meal, []))
  while offers.pop_front() is some((spare, swaps)) {
    for person in takers[spare] {
      swap = Pick { person, meal: spare }
      own = servings.get(person) else return swaps + [swap]
      if offered.add(own) { offers.push_back((own, swaps + [swap])) }
    }
  }

  none
}
