// Groups people into carts that are fit to order. It looks for a good plan, not the best one.
import ./cart { Cart, Pick }
import ./lunch { Lunch, MealId, PersonId, RestaurantId }

// How many portions are left of each meal that's known to be scarce.
pub type Portions = Map<MealId, Size>

// A cart for each restaurant, which is empty if nothing is wanted from it.
pub type Plan = SideTable<RestaurantId, Cart>

type Draft { carts: Plan, meals: SideTable<PersonId, MealId?>, portions: Portions }
  claim every at, planned in @carts.items { Int(planned.restaurant) == at }

// People who have to leave a cart, and whether they've run out of choices.
data Departure { picks: List<Pick>, goes_hungry: Bool }

// Starts everyone at their first choice, and moves people down their lists until every cart is fit.
// Then it moves them back up wherever that has become possible. Scarce portions are offered in the
// order of `hungry`.
pub fn plan(lunch: Lunch, hungry: [PersonId], portions: Portions) -> Plan {
  claim every at, planned in result.items { Int(planned.restaurant) == at }

  var draft = Draft.new(lunch, portions)
  for person in hungry { draft.seat(lunch, person, draft.next_choice(lunch, person)) }

  while draft.next_departure(lunch) is some(departure) {
    for pick in departure.picks {
      draft.seat(lunch, pick.person, draft.next_choice(lunch, pick.person))
    }
  }

  while draft.move_people_up(lunch, hungry) {}

  // The same people with the same meals then make equal carts, however they got there.
  for edit planned in draft.carts.items { planned.picks.sort_by(pick => pick.person) }
  draft.carts
}

fn Draft.new(lunch: Lunch, portions: Portions) -> Draft {
  var carts = SideTable<RestaurantId, Cart>.new()
  for restaurant: RestaurantId, _ in lunch.restaurants { carts.push(Cart { restaurant }) }
  Draft { carts, meals: SideTable<PersonId, MealId?>.filled(lunch.people, none), portions }
}

// Gives the person this meal, or no meal, in place of the one that they had.
fn Draft.seat(edit self, lunch: Lunch, person: PersonId, choice: MealId?) {
  if replace(edit @meals[person], choice) is some(had) {
    @carts[had.restaurant].picks.retain(pick => pick.person != person)
    if edit @portions.get(had) is some(left) { left += 1 }
  }

  if choice is some(meal) {
    @carts[meal.restaurant].picks.push(Pick { person, meal })
    if edit @portions.get(meal) is some(left) { left -= 1 }
  }
}

fn Draft.is_available(self, lunch: Lunch, pick: Pick) -> Bool {
  @portions.get(pick.meal) != 0 and pick.room(lunch) >= 0
}

// The best available meal below the one that this person has, or the best of all if they have none.
fn Draft.next_choice(self, lunch: Lunch, person: PersonId) -> MealId? {
  from = if @meals[person] is some(meal) { person.rank(lunch, meal) + 1 } else { 0 }
  person.choices[from..].first_where(meal => @is_available(lunch, Pick { person, meal }))
}

// Carts are broken up one at a time, since those who leave one may rescue another. The first to go
// is the one that disturbs the fewest people, but leaving anyone hungry is put off until last.
fn Draft.next_departure(self, lunch: Lunch) -> Departure? {
  departures = @carts.items.filter_map(planned => @departure_from(lunch, planned))
  departures.min_by(departure => (departure.goes_hungry, departure.picks.size))
}

fn Draft.departure_from(self, lunch: Lunch, planned: Cart) -> Departure? {
  leaving: List<Pick> = match try planned.problem(lunch) {
    :under_minimum => planned.picks
    :over_limit => [
      planned.picks.min_by(pick => pick.room(lunch)) else panic("an empty cart has no problem"),
    ]
  }

  movable = leaving.filter(pick => @next_choice(lunch, pick.person) is not none)
  if movable.is_empty() { return Departure { picks: leaving, goes_hungry: true } }
  Departure { picks: movable, goes_hungry: false }
}

// Someone who left a cart early may fit in it now that others have joined, and people who tried a
// restaurant one at a time may reach its minimum together. Returns whether anyone moved.
fn Draft.move_people_up(edit self, lunch: Lunch, hungry: [PersonId]) -> Bool {
  var has_moved = false
  for restaurant: RestaurantId, _ in lunch.restaurants {
    if @improved_at(lunch, hungry, restaurant) is some(better) {
      self = better
      has_moved = true
    }
  }

  has_moved
}

// A draft in which some people have a better meal from this restaurant, and nobody has a worse one.
// It tries all who'd like one, and drops their wishes one by one until the cart is fit.
fn Draft.improved_at(self, lunch: Lunch, hungry: [PersonId], restaurant: RestaurantId) -> Draft? {
  var wishes = hungry.flat_map(person => @wishes(lunch, person, restaurant))
  while not wishes.is_empty() {
    var trial = copy self
    granted = trial.grant(lunch, wishes)
    if granted.is_empty() { return none }

    problem = trial.carts[restaurant].problem(lunch) else return trial
    dropped = try match problem {
      :over_limit => granted.min_by(pick => pick.room(lunch))
      // Dropping a wish can let in a pricier one, whether that person's or someone else's.
      :under_minimum => granted.first_where(pick => has_pricier_wish(lunch, wishes, pick))
        else granted.min_by(pick => pick.meal.price)
    }

    wishes.retain(wish => wish != dropped)
  }

  none
}

fn has_pricier_wish(lunch: Lunch, wishes: [Pick], pick: Pick) -> Bool {
  wishes.any(wish => wish.person == pick.person and wish.meal.price > pick.meal.price)
}

// The meals from this restaurant that the person would rather have, best first.
fn Draft.wishes(self, lunch: Lunch, person: PersonId, restaurant: RestaurantId) -> List<Pick> {
  rank = if @meals[person] is some(meal) { person.rank(lunch, meal) } else { person.choices.size }
  person.choices[..rank]
    .filter(meal => meal.restaurant == restaurant)
    .map(meal => Pick { person, meal })
}

// Grants each person's first available wish, unless the cart that they'd leave depends on them.
fn Draft.grant(edit self, lunch: Lunch, wishes: [Pick]) -> List<Pick> {
  var granted = List<Pick>()
  for wish in wishes {
    if granted.last()?.person == wish.person or not @is_available(lunch, wish) { continue }

    previous = @meals[wish.person]
    @seat(lunch, wish.person, wish.meal)
    if previous is some(meal) and @carts[meal.restaurant].problem(lunch) is not none {
      @seat(lunch, wish.person, previous)
    } else {
      granted.push(wish)
    }
  }

  granted
}
