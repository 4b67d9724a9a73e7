// Finds people who could move up their lists together, to better meals from one restaurant.
import ./cart { Pick, Plan, Problem }
import ./effort { Effort }
import ./lunch { Lunch, MealId, PersonId, Portions, RestaurantId }
import ./money { Amount, Room }
import ./tally { Seat, Tally }

// A meal that someone has, or would like.
data Option { meal: MealId, restaurant: RestaurantId, room: Room, seat: Seat }

// Someone who would like to move. Their wishes are best first.
data Mover { person: PersonId, has: Option?, wishes: List<Option> }

// A mover, by their position, and the wish that they were granted.
data Grant { mover: Size, wish: Option, has_pricier_wish: Bool }

// The movers' carts, and the portions, as they'd be after these grants, which are in movers' order.
type Trial { carts: Map<RestaurantId, Tally>, portions: Portions, grants: List<Grant> = [] }

// Tries all the wishes, and drops them one by one until the cart is fit and nobody has left a cart
// that needs them. Returns those that are then granted. The wishes are for one restaurant, and come
// a person at a time, best first. `meals` has what everyone has in `carts`.
//
// That can take millions of steps. A plain search drops at once every wish that has too little room
// for the fee, and tries no other mix to reach a minimum.
pub fn find(
  lunch: Lunch,
  carts: Plan,
  meals: SideTable<PersonId, MealId?>,
  portions: Portions,
  wishes: [Pick],
  edit effort: Effort,
) -> List<Pick> {
  claim every pick in result { wishes.has(pick) }

  first = wishes.first() else return []
  restaurant = first.meal.restaurant
  var movers = wishes.chunks_by(wish => wish.person).map(own => Mover {
    person: own[0].person,
    has: meals[own[0].person].map(meal => option(lunch, Pick { person: own[0].person, meal })),
    wishes: own.map(wish => option(lunch, wish)),
  })

  var trial = Trial.new(lunch, carts, portions, restaurant, movers), from = 0
  loop {
    for at in from..movers.size { trial.grant(at, movers[at]) }
    effort.spend(movers.size - from)
    if trial.grants.is_empty() { return [] }

    problem = trial.carts[restaurant].problem() else break
    dropped = trial.grant_to_drop(problem) else panic("there are grants")

    if effort.is_careful() {
      from = dropped.mover  // Those who come earlier aren't affected.
      movers[from].wishes.retain(wish => wish.meal != dropped.wish.meal)
    } else {
      if problem is :under_minimum { return [] }

      from = 0
      least = max(trial.carts[restaurant].share(), dropped.wish.room.units + 1)
      for edit mover in movers { mover.wishes.retain(wish => wish.room.units >= least) }
    }

    trial.take_back(from, movers)
  }

  granted = Map.of(trial.grants, grant => (movers[grant.mover].person, grant.wish.meal))
  wishes.filter(wish => granted.get(wish.person) == wish.meal)
}

fn option(lunch: Lunch, pick: Pick) -> Option {
  Option {
    meal: pick.meal,
    restaurant: pick.meal.restaurant,
    room: pick.room(lunch),
    seat: Seat.new(lunch, pick),
  }
}

fn Trial.new(
  lunch: Lunch,
  plan: Plan,
  portions: Portions,
  restaurant: RestaurantId,
  movers: [Mover],
) -> Trial {
  var carts = Map<RestaurantId, Tally>()
  carts[restaurant] = Tally.new(lunch, plan[restaurant], plan[restaurant].picks.size + movers.size)
  for mover in movers {
    if mover.has is some(had) and not carts.has(had.restaurant) {
      planned = plan[had.restaurant]
      carts[had.restaurant] = Tally.new(lunch, planned, planned.picks.size)
    }
  }

  Trial { carts, portions }
}

// Grants the mover's first available wish, unless the cart that they'd leave depends on them.
fn Trial.grant(edit self, at: Size, mover: Mover) {
  for wish in mover.wishes {
    if wish.room < 0 or @portions.get(wish.meal) == 0 { continue }

    @switch(mover.has, wish)
    if mover.has is some(had) and @carts[had.restaurant].problem() is not none {
      @switch(wish, had)

      // Another dish can only make a difference to a cart that they'd stay in.
      if had.restaurant == wish.restaurant { continue }
      return
    }

    has_pricier_wish = mover.wishes.any(other => other.seat.price > wish.seat.price)
    @grants.push(Grant { mover: at, wish, has_pricier_wish })
    return
  }
}

fn Trial.grant_to_drop(self, problem: Problem) -> Grant? {
  match problem {
    :over_limit => @grants.min_by(grant => grant.wish.room)
    // Dropping a wish can let in a pricier one, whether that person's or someone else's.
    :under_minimum => @grants.first_where(grant => grant.has_pricier_wish)
      else @grants.min_by(grant => grant.wish.seat.price)
  }
}

// Undoes the grants to this mover and all later ones.
fn Trial.take_back(edit self, from: Size, movers: [Mover]) {
  while @grants.last() is some(grant) and grant.mover >= from {
    @switch(grant.wish, movers[grant.mover].has)
    _ = @grants.pop()
  }
}

fn Trial.switch(edit self, from: Option?, to: Option?) {
  if from is some(had) {
    @carts[had.restaurant].remove(had.seat)
    if edit @portions.get(had.meal) is some(left) { left += 1 }
  }

  if to is some(given) {
    @carts[given.restaurant].add(given.seat)
    if edit @portions.get(given.meal) is some(left) { left -= 1 }
  }
}
