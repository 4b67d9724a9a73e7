// Explains, once ordering is over, why someone without lunch didn't get a meal on their list.
import ./cart { Cart, Pick }
import ./dispatcher { Dispatcher }
import ./lunch { Lunch, PersonId, RestaurantId }
import ./money { Amount, Usd }

pub table Obstacle | words: Str {
  price            | "costs more than their limit"
  sold_out         | "sold out"
  declined         | "the kitchen declined"
  silent           | "the kitchen didn't answer"
  under_minimum    | "too few others to reach the minimum"
  fee              | "over their limit with the delivery fee"
  too_late         | "it was too late to order"
  already_placed   | "its order was already placed, and a second one couldn't be made"
}

// The people without lunch who might have ordered together from one restaurant. Each is counted
// with the first dish there on their list that isn't sold out or over their limit.
pub type Group { prices: Map<PersonId, Amount> = Map(), food: Usd = 0 }

pub type Groups = SideTable<RestaurantId, Group>

// These are worked out once, since going through everyone again for each line would be slow.
pub fn find_groups(ending: Dispatcher, hungry: [PersonId]) -> Groups {
  proved require every person in hungry { Int(person) < ending.book.lunch.people.size }
  claim every person in hungry { is_counted(ending, result, person) }
  claim never panics except [prelude.Slice.sum, Group.add]

  lunch = ending.book.lunch
  var groups = Groups.filled(lunch.restaurants, Group {})
  for at, person in hungry {
    invariant groups.items.size == lunch.restaurants.size
    invariant every earlier in hungry[..at] { is_counted(ending, groups, earlier) }

    for rank, meal in lunch.people[person].choices {
      invariant groups.items.size == lunch.restaurants.size
      invariant every earlier in hungry[..at] { is_counted(ending, groups, earlier) }
      invariant every better in lunch.people[person].choices[..rank] {
        is_in_group(ending, groups, Pick { person, meal: better })
      }

      if Pick { person, meal }.room(lunch) < 0 or ending.portions_left(meal) == 0 { continue }

      edit group = groups[lunch.meals[meal].restaurant]
      if not group.prices.has(person) { group.add(person, lunch.meals[meal].price) }
    }
  }

  groups
}

// This is public so that the report's claim can name it.
pub fn Group.add(edit self, person: PersonId, price: Amount) {
  @prices[person] = price
  @food += price
}

pub fn find(ending: Dispatcher, groups: Groups, pick: Pick) -> Obstacle {
  proved require is_in_group(ending, groups, pick)
  claim never panics except [prelude.Slice.sum]

  lunch = ending.book.lunch
  restaurant = lunch.meals[pick.meal].restaurant
  if pick.room(lunch) < 0 { return :price }
  if ending.portions_left(pick.meal) == 0 { return :sold_out }

  match ending.dropout(restaurant) {
    some(:declined) => return :declined
    some(:silent) => return :silent
    none => {}
  }

  others = latest_picks(ending, restaurant).filter(other => other.person != pick.person)
  joined = Cart { restaurant, picks: others + [pick] }
  prove Int(restaurant) < lunch.restaurants.size
  prove every other in joined.picks {
    Int(other.person) < lunch.people.size and Int(other.meal) < lunch.meals.size
  }

  match joined.problem(lunch) {
    some(:under_minimum) => {
      is_fee =
        not had_cart(ending, restaurant) and groups[restaurant].is_fee_in_the_way(lunch, pick)
      if is_fee { :fee } else { :under_minimum }
    }
    some(:over_limit) => :fee
    none => if did_time_run_out(ending, pick.person, restaurant) {
      :too_late
    } else {
      :already_placed
    }
  }
}

// Whether the restaurant has an order in the report, or a cart that the cutoff stopped.
fn had_cart(ending: Dispatcher, restaurant: RestaurantId) -> Bool {
  ending.stopped.restaurants.has(restaurant)
    or ending.book.orders.any(order => order.restaurant == restaurant and order.status is not :void)
}

// Whether the group reaches the minimum when this person has this meal, but they can't pay an even
// share of the fee.
fn Group.is_fee_in_the_way(self, lunch: Lunch, pick: Pick) -> Bool {
  proved require lunch.is_complete() and @prices.has(pick.person)
  proved require Int(pick.person) < lunch.people.size and Int(pick.meal) < lunch.meals.size
  claim never panics

  counted = @prices.get(pick.person) else panic("anyone who could have this meal is in its group")
  restaurant = pick.meal.restaurant
  @food >= restaurant.minimum + counted - pick.meal.price
    and restaurant.delivery_fee.units / @prices.size > pick.room(lunch).units
}

// Whether the cutoff stopped this person's own cart, or one at this restaurant.
fn did_time_run_out(ending: Dispatcher, person: PersonId, restaurant: RestaurantId) -> Bool {
  ending.stopped.people.has(person) or ending.stopped.restaurants.has(restaurant)
}

// What was still planned for this restaurant at the end, or else what was last ordered from it. If
// that's an addition, this is the whole order with it.
fn latest_picks(ending: Dispatcher, restaurant: RestaurantId) -> List<Pick> {
  proved require Int(restaurant) < ending.book.lunch.restaurants.size
  claim every pick in result { cart.is_listed(ending.book.lunch, restaurant, pick) }
  claim never panics

  planned = ending.plan[restaurant]
  if not planned.picks.is_empty() { return planned.earlier + planned.picks }

  // What the cutoff took back still counts, but an addition that was declined doesn't.
  was_stopped = ending.stopped.restaurants.has(restaurant)
  order = ending.book.orders.last_where(
    placed => placed.restaurant == restaurant and (was_stopped or placed.status is not :void)
  ) else return []
  order.whole()
}

// The rest is for claims.

// Whether this person is in the group for each meal on their list that they could have.
pub spec fn is_counted(ending: Dispatcher, groups: Groups, id: PersonId) -> Bool {
  person = ending.book.lunch.people.get(Int(id)) else return false
  every meal in person.choices { is_in_group(ending, groups, Pick { person: id, meal }) }
}

spec fn is_in_group(ending: Dispatcher, groups: Groups, pick: Pick) -> Bool {
  person = ending.book.lunch.people.get(Int(pick.person)) else return false
  meal = ending.book.lunch.meals.get(Int(pick.meal)) else return false
  group = groups.items.get(Int(meal.restaurant)) else return false
  group.prices.has(pick.person) or meal.price > person.limit or ending.is_sold_out(pick.meal)
}
