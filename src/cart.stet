// A cart is some people's meals from one restaurant. It may or may not be fit to order.
import ./lunch { Lunch, MealId, PersonId, RestaurantId }
import ./money { Room, Usd }

pub data Pick { person: PersonId, meal: MealId }

pub data Cart {
  restaurant: RestaurantId,
  picks: List<Pick> = [],
  earlier: List<Pick> = [],  // if it's an addition, what's already in the order that it joins
}

// A cart for each restaurant, which is empty if nothing is wanted from it.
pub type Plan = SideTable<RestaurantId, Cart>

// The meals of people whom nobody may push out of their cart. They may still move up.
pub type KeptMeals = Map<PersonId, MealId>

pub type Problem = under_minimum | over_limit

pub type Kind = order | addition

pub fn Cart.kind(self) -> Kind {
  if @earlier.is_empty() { :order } else { :addition }
}

// How many people would share the fee.
pub fn Cart.size(self) -> Int { @picks.size + @earlier.size }

pub fn Cart.joined_by(self, newcomers: [Pick]) -> Cart {
  Cart { ..self, picks: @picks + newcomers }
}

// The whole order that this cart would make or add to, in the file's order.
pub fn Cart.merged(self) -> Cart {
  claim result.restaurant == @restaurant and result.earlier.is_empty()
  claim is_permutation(result.picks, @picks + @earlier) and is_in_file_order(result.picks)

  Cart { restaurant: @restaurant, picks: (@picks + @earlier).sorted_by(pick => pick.person) }
}

// How much of the fee this person could pay on top of this meal.
pub fn Pick.room(self, lunch: Lunch) -> Room { @person.limit - @meal.price }

// These three are inline so that a caller can prove that their lookups don't panic.
pub inline fn Cart.rooms(self, lunch: Lunch) -> List<Room> {
  @picks.map(pick => pick.room(lunch)) + @earlier.map(pick => pick.room(lunch))
}

pub inline fn Cart.subtotal(self, lunch: Lunch) -> Usd {
  @picks.sum(pick => pick.meal.price) + @earlier.sum(pick => pick.meal.price)
}

// Why this cart can't stay as it is. An empty one can, since it's never ordered. An addition is
// judged along with the order that it joins, which has already reached the minimum.
pub inline fn Cart.problem(self, lunch: Lunch) -> Problem? {
  claim (result is none) == (@picks.is_empty() or meets_terms(lunch, self))

  if @picks.is_empty() { return none }
  if @subtotal(lunch) < @restaurant.minimum { return :under_minimum }
  if not money.can_share(@restaurant.delivery_fee, @rooms(lunch)) { return :over_limit }
  none
}

// The rest is for claims.

// Whether the food reaches the minimum, and everyone can pay an even share of the fee.
pub spec fn meets_terms(lunch: Lunch, cart: Cart) -> Bool {
  restaurant = lunch.restaurants.get(Int(cart.restaurant)) else return false
  if cart.picks.is_empty() { return false }

  whole = cart.picks + cart.earlier
  base = restaurant.delivery_fee.units / whole.size
  odd_cents = restaurant.delivery_fee.units % whole.size
  whole.sum(pick => price_in_cents(lunch, pick)) >= restaurant.minimum.units
    and whole.all(pick => room_in_cents(lunch, pick) >= base)
    and whole.count(pick => room_in_cents(lunch, pick) > base) >= odd_cents
}

// Whether the meal is from this restaurant, and on the person's list.
pub spec fn is_listed(lunch: Lunch, restaurant: RestaurantId, pick: Pick) -> Bool {
  person = lunch.people.get(Int(pick.person)) else return false
  meal = lunch.meals.get(Int(pick.meal)) else return false
  person.choices.has(pick.meal) and meal.restaurant == restaurant
}

// Whether the cart could be ordered, if none of its people had another lunch.
pub spec fn is_fit(lunch: Lunch, cart: Cart) -> Bool {
  meets_terms(lunch, cart)
    and every pick in cart.picks { is_listed(lunch, cart.restaurant, pick) }
    and cart.picks.all_distinct(pick => pick.person)
}

// This person's share of the fee, in cents, if these are all the meals in the order.
pub spec fn usual_share(lunch: Lunch, fee: Int, picks: [Pick], pick: Pick) -> Int {
  if picks.is_empty() { return fee }

  ahead = picks.count(
    other => other.person < pick.person and room_in_cents(lunch, other) > fee / picks.size
  )
  money.share_of(fee, picks.size, room_in_cents(lunch, pick), ahead)
}

pub spec fn is_in_file_order(picks: [Pick]) -> Bool {
  every i, a in picks {
    every j, b in picks { j <= i or a.person <= b.person }
  }
}

pub spec fn price_in_cents(lunch: Lunch, pick: Pick) -> Int {
  meal = lunch.meals.get(Int(pick.meal)) else return 0
  meal.price.units
}

pub spec fn room_in_cents(lunch: Lunch, pick: Pick) -> Int {
  person = lunch.people.get(Int(pick.person)) else return 0
  person.limit.units - price_in_cents(lunch, pick)
}

pub proof fn has_only_own_meals(lunch: Lunch, cart: Cart) {
  require every pick in cart.picks { is_listed(lunch, cart.restaurant, pick) }
  claim every id: MealId {
    cart.picks.count(pick => pick.meal == id) == 0
      or (lunch.meals.get(Int(id)) is some(meal) and meal.restaurant == cart.restaurant)
  }
}

// A cart that's added to an order is fit just when the whole order would be.
pub proof fn merging_keeps_fit(lunch: Lunch, cart: Cart, whole: Cart) {
  require whole.restaurant == cart.restaurant and whole.earlier.is_empty()
  require is_permutation(whole.picks, cart.picks + cart.earlier) and not cart.picks.is_empty()
  require every pick in cart.earlier { is_listed(lunch, cart.restaurant, pick) }
  require cart.earlier.all_distinct(pick => pick.person)
  require every a in cart.earlier {
    every b in cart.picks { a.person != b.person }
  }

  claim is_fit(lunch, whole) == is_fit(lunch, cart)

  prove whole.picks.all_distinct(pick => pick.person)
    == cart.picks.all_distinct(pick => pick.person)
}

// Either the even share falls by a cent or more, or else there are no more odd cents than there
// were, and no fewer people ahead to take them.
pub proof fn newcomers_raise_no_share(
  lunch: Lunch,
  fee: Int,
  earlier: [Pick],
  added: [Pick],
  whole: [Pick],
  pick: Pick,
) {
  require fee >= 0 and not earlier.is_empty() and is_permutation(whole, added + earlier)
  claim usual_share(lunch, fee, whole, pick) <= usual_share(lunch, fee, earlier, pick)

  base = fee / whole.size
  prove base <= fee / earlier.size
  prove if base == fee / earlier.size { fee % whole.size <= fee % earlier.size }
}

// In the file's order, those who are ahead of someone are just those who come before them.
pub proof fn ahead_is_before(lunch: Lunch, picks: [Pick], rooms: [Room], at: Int, base: Int) {
  require rooms.size == picks.size
  require every i, room in rooms { room.units == room_in_cents(lunch, picks[i]) }
  require is_in_file_order(picks)
    and picks.all_distinct(pick => pick.person)
    and 0 <= at < picks.size
  claim picks.count(other => other.person < picks[at].person and room_in_cents(lunch, other) > base)
    == rooms[..at].count(room => room.units > base)
}
