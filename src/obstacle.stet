// Explains, once ordering is over, why someone without lunch didn't get a meal on their list.
import ./cart { Cart, Pick }
import ./dispatcher { Dispatcher }
import ./lunch { Lunch, PersonId, RestaurantId }
import ./money { Amount, Usd }

pub table Obstacle | words: Str {
  price            | "costs more than their limit"
  sold_out         | "sold out"
  declined         | "the kitchen declined"
  silent           | "the kitchen didn't answer"
  under_minimum    | "too few others to reach the minimum"
  fee              | "over their limit with the delivery fee"
  too_late         | "it was too late to order"
  already_placed   | "its order was already placed, and a second one couldn't be made"
}

// The people without lunch who might have ordered together from one restaurant. Each is counted
// with the first dish there on their list that isn't sold out or over their limit.
pub type Group { prices: Map<PersonId, Amount> = Map(), food: Usd = 0 }

pub type Groups = SideTable<RestaurantId, Group>

// These are worked out once, since going through everyone again for each line would be slow.
pub fn find_groups(ending: Dispatcher, hungry: [PersonId]) -> Groups {
  lunch = ending.book.lunch
  var groups = Groups.filled(lunch.restaurants, Group {})
  for person in hungry {
    for meal in lunch.people[person].choices {
      if Pick { person, meal }.room(lunch) < 0 or ending.portions_left(meal) == 0 { continue }

      edit group = groups[lunch.meals[meal].restaurant]
      if group.prices.has(person) { continue }
      group.prices[person] = lunch.meals[meal].price
      group.food += lunch.meals[meal].price
    }
  }

  groups
}

pub fn find(ending: Dispatcher, groups: Groups, pick: Pick) -> Obstacle {
  lunch = ending.book.lunch
  restaurant = lunch.meals[pick.meal].restaurant
  if pick.room(lunch) < 0 { return :price }
  if ending.portions_left(pick.meal) == 0 { return :sold_out }

  match ending.dropout(restaurant) {
    some(:declined) => return :declined
    some(:silent) => return :silent
    none => {}
  }

  others = latest_picks(ending, restaurant).filter(other => other.person != pick.person)
  joined = Cart { restaurant, picks: others + [pick] }
  match joined.problem(lunch) {
    some(:under_minimum) => {
      is_fee =
        not had_cart(ending, restaurant) and groups[restaurant].is_fee_in_the_way(lunch, pick)
      if is_fee { :fee } else { :under_minimum }
    }
    some(:over_limit) => :fee
    none => if did_time_run_out(ending, pick.person, restaurant) {
      :too_late
    } else {
      :already_placed
    }
  }
}

// Whether the restaurant has an order in the report, or a cart that the cutoff stopped.
fn had_cart(ending: Dispatcher, restaurant: RestaurantId) -> Bool {
  ending.stopped.restaurants.has(restaurant)
    or ending.book.orders.any(order => order.restaurant == restaurant and order.status is not :void)
}

// Whether the group reaches the minimum when this person has this meal, but they can't pay an even
// share of the fee.
fn Group.is_fee_in_the_way(self, lunch: Lunch, pick: Pick) -> Bool {
  counted = @prices.get(pick.person) else panic("anyone who could have this meal is in its group")
  restaurant = pick.meal.restaurant
  @food - counted + pick.meal.price >= restaurant.minimum
    and restaurant.delivery_fee.units / @prices.size > pick.room(lunch).units
}

// Whether the cutoff stopped this person's own cart, or one at this restaurant.
fn did_time_run_out(ending: Dispatcher, person: PersonId, restaurant: RestaurantId) -> Bool {
  ending.stopped.people.has(person) or ending.stopped.restaurants.has(restaurant)
}

// What was still planned for this restaurant at the end, or else what was last ordered from it.
fn latest_picks(ending: Dispatcher, restaurant: RestaurantId) -> List<Pick> {
  planned = ending.plan[restaurant].picks
  if not planned.is_empty() { return planned }
  order = ending.book.orders.last_where(placed => placed.restaurant == restaurant) else return []
  order.picks()
}
