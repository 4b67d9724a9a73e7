// The record of every order that a kitchen may have been asked to confirm. Only this module can
// make an Order, so whatever the planner proposes and whatever the kitchens do, the claims on Book
// hold of all that's ordered and billed.
import ./cart { Cart, Kind, Pick }
import ./lunch { Lunch, MealId, PersonId, RestaurantId }
import ./money { Amount, Usd }

// One person's bill.
pub data Line { person: PersonId, meal: MealId, price: Amount, fee_share: Amount }

pub fn Line.total(self) -> Usd { @price + @fee_share }

pub type Status =
  | pending  // The kitchen may or may not have confirmed it.
  | confirmed
  | void  // The kitchen has promised never to confirm it.

// An addition is an Order too, with a fate of its own. It never changes the one that it adds to.
pub type Order {
  pub readonly number: Size,  // its position in the book
  pub readonly restaurant: RestaurantId,
  pub readonly adds_to: Size?,  // the order that paid the fee, if this is an addition to it
  pub readonly picks: List<Pick>,

  // The bills once it's confirmed, in the file's order. An addition's are for the whole order, and
  // take the place of the earlier ones.
  pub readonly lines: List<Line>,
  pub readonly status: Status = :pending,
}

pub type Book { pub readonly lunch: Lunch, pub readonly orders: List<Order> = [] }
  claim @lunch.is_complete()

  // Nobody is in two orders that could both be confirmed.
  claim every i, first in @orders {
    every j, second in @orders {
      if i != j and first.status != :void and second.status != :void {
        every a in first.picks {
          every b in second.picks { a.person != b.person }
        }
      }
    }
  }
  claim every order in @orders { is_fair(@lunch, order.restaurant, order.lines) }
  claim every order in @orders { is_even(order.lines) }

  // An order bills its own people, and nobody else but those whose meals are already confirmed.
  claim every order in @orders {
    every pick in order.picks { picks_of(order.lines).has(pick) }
  }
  claim every order in @orders {
    every pick in picks_of(order.lines) {
      order.picks.has(pick) or is_confirmed_in(@orders, order.first_number(), pick)
    }
  }

  // An addition is to a confirmed order from the same restaurant.
  claim every at, order in @orders { order.number == at }
  claim every at, order in @orders {
    if order.adds_to is some(first) {
      first < at
        and @orders[first].adds_to is none
        and @orders[first].status == :confirmed
        and @orders[first].restaurant == order.restaurant
    }
  }

  // Whatever becomes of an addition, those who were in the order before it still have their lunch
  // confirmed. Its bills give them the same meal, for no more money.
  claim every i, before in @orders {
    every j, addition in @orders {
      if i < j and before.status != :void and before.first_number() == addition.first_number() {
        before.status == :confirmed and is_no_worse(before.lines, addition.lines)
      }
    }
  }

  // That rests on every split following the same rule.
  claim every order in @orders { is_split_as_usual(@lunch, order.restaurant, order.lines) }

// Whether everyone who had a bill still has one, for the same meal and no more money.
spec fn is_no_worse(before: [Line], after: [Line]) -> Bool {
  every was in before {
    any now in after {
      now.person == was.person
        and now.meal == was.meal
        and now.price == was.price
        and now.fee_share <= was.fee_share
    }
  }
}

spec fn is_split_as_usual(lunch: Lunch, id: RestaurantId, lines: [Line]) -> Bool {
  restaurant = lunch.restaurants.get(Int(id)) else return false
  every at, line in lines {
    line.fee_share.units == cart.usual_share(
      lunch,
      restaurant.delivery_fee.units,
      picks_of(lines),
      picks_of(lines)[at],
    )
  }
}

pub spec fn is_fair(lunch: Lunch, id: RestaurantId, lines: [Line]) -> Bool {
  restaurant = lunch.restaurants.get(Int(id)) else return false
  lines.sum(line => line.fee_share.units) == restaurant.delivery_fee.units
    and lines.sum(line => line.price) >= restaurant.minimum
    and every line in lines { is_fair_line(lunch, id, line) }
    and every i, a in lines {
      every j, b in lines { i == j or a.person != b.person }
    }
}

// Nobody's share of the fee is more than a cent above anyone else's.
spec fn is_even(lines: [Line]) -> Bool {
  every a in lines {
    every b in lines { a.fee_share.units - b.fee_share.units <= 1 }
  }
}

spec fn is_fair_line(lunch: Lunch, restaurant: RestaurantId, line: Line) -> Bool {
  person = lunch.people.get(Int(line.person)) else return false
  meal = lunch.meals.get(Int(line.meal)) else return false
  person.choices.has(line.meal)
    and meal.restaurant == restaurant
    and line.price == meal.price
    and line.price + line.fee_share <= person.limit
}

// Whether this person is in no order that is confirmed, or could be.
pub spec fn is_free(orders: [Order], person: PersonId) -> Bool {
  every order in orders {
    order.status == :void or every pick in order.picks { pick.person != person }
  }
}

pub spec fn portions_in(orders: [Order], meal: MealId) -> Int {
  claim result >= 0

  orders.sum(order => if order.status == :void {
    0
  } else {
    order.picks.count(pick => pick.meal == meal)
  })
}

pub spec fn picks_of(lines: [Line]) -> [Pick] {
  lines.map(line => Pick { person: line.person, meal: line.meal })
}

// Whether the kitchen has confirmed this meal as part of this order, or of an addition to it.
spec fn is_confirmed_in(orders: [Order], first_number: Size, pick: Pick) -> Bool {
  any order in orders {
    order.status == :confirmed and order.first_number() == first_number and order.picks.has(pick)
  }
}

// Whether this is its restaurant's last order or addition that isn't void.
pub spec fn is_latest(orders: [Order], at: Int) -> Bool {
  0 <= at < orders.size and orders[at].status != :void and every later, order in orders {
    later <= at or order.restaurant != orders[at].restaurant or order.status == :void
  }
}

// Whether the cart is an order of its own, or else adds to all of its restaurant's latest one.
pub spec fn is_up_to_date(orders: [Order], restaurant: RestaurantId, earlier: [Pick]) -> Bool {
  earlier.is_empty() or any at, order in orders {
    order.restaurant == restaurant and is_latest(orders, at) and picks_of(order.lines) == earlier
  }
}

// Whether the restaurant's latest order or addition, if it has one, has been confirmed.
pub spec fn is_answered(orders: [Order], restaurant: RestaurantId) -> Bool {
  every at, order in orders {
    order.restaurant != restaurant or order.status != :pending or not is_latest(orders, at)
  }
}

spec fn can_follow(orders: [Order], proposed: Cart) -> Bool {
  is_up_to_date(orders, proposed.restaurant, proposed.earlier)
    and (proposed.earlier.is_empty() or is_answered(orders, proposed.restaurant))
}

pub type Refusal = empty | unlisted_meal | double_booked | nothing_to_add_to | unfit(cart.Problem)

pub fn Book.new(take lunch: Lunch) -> Book {
  proved require lunch.is_complete()

  Book { lunch }
}

pub fn Order.kind(self) -> Kind {
  if @adds_to is none { :order } else { :addition }
}

// What the whole order has once this is confirmed.
pub fn Order.whole(self) -> List<Pick> {
  claim result == picks_of(@lines)

  @lines.map(line => Pick { person: line.person, meal: line.meal })
}

// The bills of its own people while an addition is in doubt. The others' already cover the fee.
pub fn Order.lines_without_fee(self) -> List<Line> {
  claim every line in result { line.fee_share == 0 }

  own = Set.of(@picks.map(pick => pick.person))
  @lines.filter(line => own.has(line.person)).map(line => Line { ..line, fee_share: 0 })
}

// An order and all its additions have the same one.
pub fn Order.first_number(self) -> Size { @adds_to else @number }

// The restaurant's last order or addition that is confirmed, or could be.
pub fn Book.latest(self, restaurant: RestaurantId) -> read Order? {
  @orders.last_where(order => order.restaurant == restaurant and order.status is not :void)
}

pub fn Book.last_addition(self, order: Order, status: Status) -> read Order? {
  @orders.last_where(other => other.adds_to == order.number and other.status == status)
}

// Whether this person is in an order that is confirmed, or could be.
pub fn Book.is_booked(self, person: PersonId) -> Bool {
  claim result == not is_free(@orders, person)

  @orders.any(order => order.status != :void and order.picks.any(pick => pick.person == person))
}

pub fn Book.unbooked_people(self) -> List<PersonId> {
  // Everyone who isn't booked is listed once, and nobody else is.
  claim every person in result {
    Int(person) < @lunch.people.size and is_free(@orders, person)
  }

  claim every person: PersonId {
    if Int(person) < @lunch.people.size and is_free(@orders, person) { result.has(person) }
  }

  claim result.all_distinct(person => person)

  @lunch.everyone().filter(person => not @is_booked(person))
}

// How many of this meal are in orders that are confirmed, or could be.
pub fn Book.portions_booked(self, meal: MealId) -> Int {
  claim result == portions_in(@orders, meal)

  @orders.sum(order => if order.status is :void {
    0
  } else {
    order.picks.count(pick => pick.meal == meal)
  })
}

// Enters the cart as a pending order. This comes before the kitchen is asked, because from then on
// it may confirm at any time, whether or not its answer arrives.
pub fn Book.place(edit self, proposed: Cart) -> Order {
  claim identical(@lunch, old @lunch)
  claim if succeeds {
    @orders == old @orders + [result] and result.status == :pending
  } else {
    @orders == old @orders
  }

  // Every fit cart is accepted, unless someone in it is booked already, or it would be added to
  // anything but the whole of a confirmed order.
  claim succeeds
    == (cart.is_fit(@lunch, proposed)
      and can_follow(old @orders, proposed)
      and every pick in proposed.picks { is_free(old @orders, pick.person) })

  // The order is for just what was proposed.
  claim if succeeds {
    result.restaurant == proposed.restaurant and result.picks == proposed.picks
  }

  claim if succeeds {
    is_permutation(picks_of(result.lines), proposed.picks + proposed.earlier)
  }

  claim if succeeds { result.number == old @orders.size }
  claim if succeeds {
    every meal: MealId {
      portions_in(@orders, meal)
        == portions_in(old @orders, meal) + proposed.picks.count(pick => pick.meal == meal)
    }
  }

  if proposed.picks.is_empty() { fail Refusal.empty }
  if proposed.picks.any(pick => @is_booked(pick.person)) { fail Refusal.double_booked }
  adds_to = @order_joined_by(proposed)

  // The odd cents always go by the file's order, or a new split could hand one to someone else who
  // had already ordered.
  whole = proposed.merged()
  proof cart.merging_keeps_fit(@lunch, proposed, whole)
  order = Order {
    number: @orders.size,
    restaurant: proposed.restaurant,
    adds_to,
    picks: proposed.picks,
    lines: bill(@lunch, whole),
  }

  // The new bills are no worse than the latest ones, and so no worse than any before those.
  prove every before in @orders {
    if before.restaurant == order.restaurant and picks_of(before.lines) == proposed.earlier {
      is_no_worse(before.lines, order.lines)
    }
  } by {
    adding_is_no_worse(@lunch, order.restaurant, before.lines, proposed.picks, order.lines)
  }

  prove every before in @orders {
    if before.status != :void and before.first_number() == order.first_number() {
      before.status == :confirmed and is_no_worse(before.lines, order.lines)
    }
  }

  @orders.push(order)
  order
}

// An addition has to follow on from the restaurant's latest order, once all of that is confirmed.
fn Book.order_joined_by(self, proposed: Cart) -> Size? {
  claim succeeds == can_follow(@orders, proposed)
  claim if succeeds { (result is none) == proposed.earlier.is_empty() }
  claim if succeeds and result is some(first) {
    any at, latest in @orders {
      is_latest(@orders, at)
        and latest.restaurant == proposed.restaurant
        and latest.status == :confirmed
        and latest.first_number() == first
        and picks_of(latest.lines) == proposed.earlier
    }
  }

  claim if succeeds and result is some(first) {
    every pick in proposed.earlier { is_confirmed_in(@orders, first, pick) }
  }

  claim if succeeds {
    proposed.earlier.all_distinct(pick => pick.person)
      and every pick in proposed.earlier { cart.is_listed(@lunch, proposed.restaurant, pick) }
  }

  if proposed.kind() is :order { return none }

  latest = @latest(proposed.restaurant) else fail Refusal.nothing_to_add_to
  if latest.status is not :confirmed or latest.whole() != proposed.earlier {
    fail Refusal.nothing_to_add_to
  }

  latest.first_number()
}

// Records the kitchen's last word on a pending order.
pub fn Book.settle(edit self, number: Size, status: Status) {
  require number < @orders.size and @orders[number].status == :pending
  claim identical(@lunch, old @lunch) and @orders.size == old @orders.size
  claim every at, order in old @orders {
    @orders[at] == if at == number { Order { ..order, status } } else { order }
  }

  claim every meal: MealId { portions_in(@orders, meal) <= portions_in(old @orders, meal) }

  @orders[number].status = status
}

fn bill(lunch: Lunch, proposed: Cart) -> List<Line> {
  proved require proposed.earlier.is_empty() and cart.is_in_file_order(proposed.picks)
  claim if succeeds { is_split_as_usual(lunch, proposed.restaurant, result) }
  claim if succeeds { is_fair(lunch, proposed.restaurant, result) }
  claim if succeeds { is_even(result) }
  claim if succeeds { picks_of(result) == proposed.picks }
  claim succeeds == cart.is_fit(lunch, proposed)

  picks = proposed.picks
  if picks.is_empty() { fail Refusal.empty }
  if has_someone_twice(picks) { fail Refusal.double_booked }
  if not picks.all(
    pick => pick.person.choices.has(pick.meal) and pick.meal.restaurant == proposed.restaurant
  ) {
    fail Refusal.unlisted_meal
  }

  if proposed.problem(lunch) is some(problem) { fail Refusal.unfit(problem) }

  rooms = proposed.rooms(lunch)
  shares = money.share_fee(proposed.restaurant.delivery_fee, rooms)
  var lines = List<Line>()
  for at, pick in picks {
    // The lines carry every cent of the shares.
    invariant lines.size == at
    invariant lines.sum(line => line.fee_share.units) == shares[..at].sum(share => share.units)

    lines.push(Line {
      person: pick.person,
      meal: pick.meal,
      price: pick.meal.price,
      fee_share: shares[at],
    })
  }

  proof shares_are_usual(lunch, proposed, rooms, lines)
  lines
}

fn has_someone_twice(picks: [Pick]) -> Bool {
  claim result == any i, a in picks {
    any j, b in picks { i != j and a.person == b.person }
  }

  for at, pick in picks {
    if picks[..at].any(earlier => earlier.person == pick.person) { return true }
  }

  false
}

proof fn shares_are_usual(lunch: Lunch, whole: Cart, rooms: [money.Room], lines: [Line]) {
  require Int(whole.restaurant) < lunch.restaurants.size
  require picks_of(lines) == whole.picks and rooms.size == lines.size
  require cart.is_in_file_order(whole.picks) and whole.picks.all_distinct(pick => pick.person)
  require every at, room in rooms { room.units == cart.room_in_cents(lunch, whole.picks[at]) }
  require every at, line in lines {
    line.fee_share.units
      == money.share_at(lunch.restaurants[whole.restaurant].delivery_fee.units, rooms, at)
  }

  claim is_split_as_usual(lunch, whole.restaurant, lines)

  fee = lunch.restaurants[whole.restaurant].delivery_fee.units
  prove every at, pick in whole.picks {
    money.share_at(fee, rooms, at) == cart.usual_share(lunch, fee, whole.picks, pick)
  } by {
    cart.ahead_is_before(lunch, whole.picks, rooms, at, fee / rooms.size)
  }
}

proof fn adding_is_no_worse(
  lunch: Lunch,
  id: RestaurantId,
  before: [Line],
  added: [Pick],
  after: [Line],
) {
  require is_fair(lunch, id, before) and is_split_as_usual(lunch, id, before)
  require is_fair(lunch, id, after) and is_split_as_usual(lunch, id, after)
  require is_permutation(picks_of(after), added + picks_of(before))
  claim is_no_worse(before, after)

  fee = lunch.restaurants[id].delivery_fee.units
  prove every at, pick in picks_of(before) {
    picks_of(after).has(pick)
      and cart.usual_share(lunch, fee, picks_of(after), pick) <= before[at].fee_share.units
  } by {
    cart.newcomers_raise_no_share(lunch, fee, picks_of(before), added, picks_of(after), pick)
  }
}
