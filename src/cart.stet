// A cart is some people's meals from one restaurant. It may or may not be fit to order.
import ./lunch { Lunch, MealId, PersonId, RestaurantId }
import ./money { Room, Usd }

pub data Pick { person: PersonId, meal: MealId }

pub data Cart { restaurant: RestaurantId, picks: List<Pick> = [] }

pub type Problem = under_minimum | over_limit

// How much of the fee this person could pay on top of this meal.
pub fn Pick.room(self, lunch: Lunch) -> Room { @person.limit - @meal.price }

pub fn Cart.rooms(self, lunch: Lunch) -> List<Room> { @picks.map(pick => pick.room(lunch)) }

pub fn Cart.subtotal(self, lunch: Lunch) -> Usd { @picks.sum(pick => pick.meal.price) }

// Why this cart can't stay as it is. An empty one can, since it's never ordered.
pub fn Cart.problem(self, lunch: Lunch) -> Problem? {
  if @picks.is_empty() { return none }
  if @subtotal(lunch) < @restaurant.minimum { return :under_minimum }
  if not money.can_share(@restaurant.delivery_fee, @rooms(lunch)) { return :over_limit }
  none
}
