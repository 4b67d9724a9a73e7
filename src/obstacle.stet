// Explains, once ordering is over, why someone without lunch didn't get a meal on their list.
import ./cart { Cart, Pick }
import ./dispatcher { Dispatcher }
import ./lunch { PersonId, RestaurantId }

pub table Obstacle | words: Str {
  price            | "costs more than their limit"
  sold_out         | "sold out"
  declined         | "the kitchen declined"
  silent           | "the kitchen didn't answer"
  under_minimum    | "too few others to reach the minimum"
  fee              | "over their limit with the delivery fee"
  too_late         | "it was too late to order"
  already_placed   | "its order was already placed, and a second one couldn't be made"
}

pub fn find(ending: Dispatcher, pick: Pick) -> Obstacle {
  lunch = ending.book.lunch
  restaurant = lunch.meals[pick.meal].restaurant
  if pick.room(lunch) < 0 { return :price }
  if ending.portions_left(pick.meal) == 0 { return :sold_out }

  match ending.dropout(restaurant) {
    some(:declined) => return :declined
    some(:silent) => return :silent
    none => {}
  }

  others = latest_picks(ending, restaurant).filter(other => other.person != pick.person)
  joined = Cart { restaurant, picks: others + [pick] }
  match joined.problem(lunch) {
    some(:under_minimum) => :under_minimum
    some(:over_limit) => :fee
    none => if did_time_run_out(ending, pick.person, restaurant) {
      :too_late
    } else {
      :already_placed
    }
  }
}

// Whether the cutoff stopped this person's own cart, or one at this restaurant.
fn did_time_run_out(ending: Dispatcher, person: PersonId, restaurant: RestaurantId) -> Bool {
  ending.stopped.people.has(person) or ending.stopped.restaurants.has(restaurant)
}

// What was still planned for this restaurant at the end, or else what was last ordered from it.
fn latest_picks(ending: Dispatcher, restaurant: RestaurantId) -> List<Pick> {
  planned = ending.plan[restaurant].picks
  if not planned.is_empty() { return planned }
  order = ending.book.orders.last_where(placed => placed.restaurant == restaurant) else return []
  order.picks()
}
