// Groups people into carts that are fit to order. It looks for a good plan, not the best one.
//
// The `unbooked` are all those in no order yet, whom a plan is for. The `hungry` are those of them
// who have no meal in it, as in the report.
import ./cart { Cart, KeptMeals, Pick, Plan }
import ./effort { Effort }
import ./handovers
import ./joiners { Shares }
import ./lunch { Lunch, MealId, PersonId, Portions, RestaurantId }
import ./movers

// What's in each order that people can be added to.
pub type OpenOrders = Map<RestaurantId, List<Pick>>

type Draft {
  carts: Plan,
  meals: SideTable<PersonId, MealId?>,
  portions: Portions,
  supply: ProofOnly<Portions>,  // the portions before anyone was seated
  open: ProofOnly<OpenOrders>,
}
  claim every method {
    identical(@supply, old @supply) and identical(@open, old @open)
  }
  claim every planned in @carts.items { planned.earlier == (@open.get(planned.restaurant) else []) }
  claim every at, planned in @carts.items { Int(planned.restaurant) == at }

// What it costs to go through one meal on someone's list, in looking for those who could move up.
const steps_per_choice = 2

// People who have to leave a cart, and whether they've run out of choices.
data Departure { picks: List<Pick>, goes_hungry: Bool }

// `unbooked` is in the file's order. Only moving people up is limited by `effort`.
pub fn plan(
  lunch: Lunch,
  unbooked: [PersonId],
  portions: Portions,
  open: OpenOrders,
  kept: KeptMeals,
  edit effort: Effort,
) -> Plan {
  claim result.items.size == lunch.restaurants.size
  claim every at, planned in result.items { Int(planned.restaurant) == at }
  claim every planned in result.items { planned.earlier == (open.get(planned.restaurant) else []) }
  claim every planned in result.items { planned.picks.is_empty() or cart.is_fit(lunch, planned) }
  claim every planned in result.items {
    every pick in planned.picks { unbooked.has(pick.person) }
  }

  claim has_nobody_twice(result.items)
  claim every planned in result.items {
    every meal, left in portions { planned.picks.count(pick => pick.meal == meal) <= left }
  }

  var draft = Draft.new(lunch, portions, open)
  draft.seat_everyone(lunch, unbooked, kept)
  draft.move_people_down(lunch, unbooked)
  draft.improve(lunch, unbooked, kept, edit effort)
  draft.sort_picks(lunch, unbooked)
  draft.carts
}

// Starts everyone at their kept meal, or else the best that's left, whether or not its cart is fit.
fn Draft.seat_everyone(edit self, lunch: Lunch, unbooked: [PersonId], kept: KeptMeals) {
  proved require is_sound(self, lunch, unbooked)
  claim is_sound(self, lunch, unbooked)
  claim @carts.items.size == old @carts.items.size

  for person in unbooked {
    invariant is_sound(self, lunch, unbooked)

    meal = kept.get(person) else continue
    if person.choices.has(meal) and @is_available(lunch, Pick { person, meal }) {
      @seat(lunch, person, meal)
    }
  }

  for person in unbooked {
    if @meals[person] is none { @seat(lunch, person, @next_choice(lunch, person)) }
  }
}

// Moves people down their lists until every cart is fit.
fn Draft.move_people_down(edit self, lunch: Lunch, unbooked: [PersonId]) {
  proved require is_sound(self, lunch, unbooked)
  claim is_sound(self, lunch, unbooked) and are_fit(@carts.items, lunch)
  claim @carts.items.size == old @carts.items.size

  while @next_departure(lunch) is some(departure) {
    invariant is_sound(self, lunch, unbooked)

    for pick in departure.picks { @seat(lunch, pick.person, @next_choice(lunch, pick.person)) }
  }
}

// Moves people back up wherever that has become possible, and seats any who are hungry but could
// order together. Any who are still hungry get a scarce portion ahead of later people.
fn Draft.improve(
  edit self,
  lunch: Lunch,
  unbooked: [PersonId],
  kept: KeptMeals,
  edit effort: Effort,
) {
  proved require is_sound(self, lunch, unbooked) and are_fit(@carts.items, lunch)
  claim is_sound(self, lunch, unbooked) and are_fit(@carts.items, lunch)
  claim @carts.items.size == old @carts.items.size

  effort.begin_plan()

  // This ends, since each step helps someone, and only at the cost of people later in the file.
  while @move_people_up(lunch, unbooked, edit effort)
      or @seat_hungry(lunch, unbooked, :rounded_up)
      or @seat_hungry(lunch, unbooked, :exact)
      or @hand_over_portions(lunch, unbooked, kept) {
    // Every cart stays fit, since a step is only taken if it keeps them so.
    invariant is_sound(self, lunch, unbooked) and are_fit(@carts.items, lunch)
    invariant @carts.items.size == old @carts.items.size
  }
}

// The same people with the same meals then make equal carts, however they got there.
fn Draft.sort_picks(edit self, lunch: Lunch, unbooked: [PersonId]) {
  proved require is_sound(self, lunch, unbooked) and are_fit(@carts.items, lunch)
  claim is_sound(self, lunch, unbooked) and are_fit(@carts.items, lunch)
  claim @carts.items.size == old @carts.items.size

  spec unsorted = @carts.items
  for edit planned in @carts.items { planned.picks.sort_by(pick => pick.person) }

  prove every at, planned in @carts.items {
    can_stay(lunch, planned)
      and planned.picks.all_distinct(pick => pick.person)
      and every pick in planned.picks { unsorted[at].picks.has(pick) }
      and every pick in unsorted[at].picks { planned.picks.has(pick) }
      and every meal: MealId {
        planned.picks.count(pick => pick.meal == meal)
          == unsorted[at].picks.count(pick => pick.meal == meal)
      }
  } by {
    order_is_ignored(lunch, planned, unsorted[at])
  }
}

fn Draft.new(lunch: Lunch, portions: Portions, open: OpenOrders) -> Draft {
  claim result.carts.items.size == lunch.restaurants.size
  claim every planned in result.carts.items { planned.picks.is_empty() }
  claim identical(result.portions, portions) and identical(result.supply, portions)
  claim identical(result.open, open)
  claim every meal in result.meals.items { meal is none }

  var carts = SideTable<RestaurantId, Cart>.new()
  for restaurant: RestaurantId, _ in lunch.restaurants {
    carts.push(Cart { restaurant, earlier: open.get(restaurant) else [] })
  }

  Draft {
    carts,
    meals: SideTable<PersonId, MealId?>.filled(lunch.people, none),
    portions,
    supply: proof_only(portions),
    open: proof_only(open),
  }
}

// Gives the person this meal, or no meal, in place of the one that they had.
fn Draft.seat(edit self, lunch: Lunch, person: PersonId, choice: MealId?) {
  proved require is_consistent(self, lunch)
  proved require if choice is some(meal) {
    lunch.people.get(Int(person)) is some(p) and p.choices.has(meal)
  }

  claim is_consistent(self, lunch)
  claim @meals.items == (old @meals.items).with_item_at(Int(person), choice)
  claim @carts.items.size == old @carts.items.size
  claim every at, was in old @carts.items {
    others = was.picks.filter(pick => pick.person != person)
    @carts.items[at].picks
      == if choice is some(meal) and Int(lunch.meals[meal].restaurant) == at {
        others + [Pick { person, meal }]
      } else {
        others
      }
  }

  if replace(edit @meals[person], choice) is some(had) {
    proof moving_to_end_reorders(@carts[lunch.meals[had].restaurant].picks, Pick {
      person,
      meal: had,
    })

    @carts[had.restaurant].picks.retain(pick => pick.person != person)
    if edit @portions.get(had) is some(left) { left += 1 }
  }

  if choice is some(meal) {
    @carts[meal.restaurant].picks.push(Pick { person, meal })
    if edit @portions.get(meal) is some(left) { left -= 1 }
  }
}

fn Draft.hungry_among(self, unbooked: [PersonId]) -> List<PersonId> {
  unbooked.filter(person => @meals[person] is none)
}

fn Draft.is_available(self, lunch: Lunch, pick: Pick) -> Bool {
  @portions.get(pick.meal) != 0 and pick.room(lunch) >= 0
}

// The best available meal below the one that this person has, or the best of all if they have none.
fn Draft.next_choice(self, lunch: Lunch, person: PersonId) -> MealId? {
  claim if result is some(meal) { lunch.people[person].choices.has(meal) }

  from = if @meals[person] is some(meal) { person.rank(lunch, meal) + 1 } else { 0 }
  person.choices[from..].first_where(meal => @is_available(lunch, Pick { person, meal }))
}

// Whether `next_choice` would find one. This is asked far more often, so it doesn't look up a rank.
fn Draft.has_next_choice(self, lunch: Lunch, pick: Pick) -> Bool {
  for meal in reverse pick.person.choices {
    if meal == pick.meal { break }
    if @is_available(lunch, Pick { ..pick, meal }) { return true }
  }

  false
}

// Carts are broken up one at a time, since those who leave one may rescue another. The first to go
// is the one that disturbs the fewest people, but leaving anyone hungry is put off until last.
fn Draft.next_departure(self, lunch: Lunch) -> Departure? {
  claim if result is none { are_fit(@carts.items, lunch) }
  claim if result is some(departure) {
    every pick in departure.picks {
      any planned in @carts.items { planned.picks.has(pick) }
    }
  }

  var departures = List<Departure>()
  for planned in @carts.items {
    departure = @departure_from(lunch, planned) else continue

    // No other could come before this one, and a big day has thousands like it.
    if not departure.goes_hungry and departure.picks.size == 1 { return departure }
    departures.push(departure)
  }

  departures.min_by(departure => (departure.goes_hungry, departure.picks.size))
}

fn Draft.departure_from(self, lunch: Lunch, planned: Cart) -> Departure? {
  claim if result is none { can_stay(lunch, planned) }
  claim if result is some(departure) {
    every pick in departure.picks { planned.picks.has(pick) }
  }

  leaving: List<Pick> = match try planned.problem(lunch) {
    :under_minimum => planned.picks
    :over_limit => [
      planned.picks.min_by(pick => pick.room(lunch)) else panic("an empty cart has no problem"),
    ]
  }

  movable = leaving.filter(pick => @has_next_choice(lunch, pick))
  if movable.is_empty() { return Departure { picks: leaving, goes_hungry: true } }
  Departure { picks: movable, goes_hungry: false }
}

// Someone who left a cart early may fit in it now that others have joined, and people who tried a
// restaurant one at a time may reach its minimum together. Returns whether anyone moved.
fn Draft.move_people_up(
  edit self,
  lunch: Lunch,
  unbooked: [PersonId],
  edit effort: Effort,
) -> Bool {
  proved require is_sound(self, lunch, unbooked) and are_fit(@carts.items, lunch)
  claim is_sound(self, lunch, unbooked) and are_fit(@carts.items, lunch)
  claim @carts.items.size == old @carts.items.size

  if not effort.remains() { return false }
  effort.spend(unbooked.sum(person => person.choices.size) * steps_per_choice)

  fans = fans_among(lunch, unbooked)
  var has_moved = false
  for restaurant: RestaurantId, _ in lunch.restaurants {
    if @improved_at(lunch, unbooked, restaurant, fans[restaurant], edit effort) is some(better) {
      self = better
      has_moved = true
    }
  }

  has_moved
}

// A draft in which some people have a better meal from this restaurant, and nobody has a worse one.
fn Draft.improved_at(
  self,
  lunch: Lunch,
  unbooked: [PersonId],
  restaurant: RestaurantId,
  fans: [PersonId],
  edit effort: Effort,
) -> Draft? {
  proved require is_sound(self, lunch, unbooked) and are_fit(@carts.items, lunch)
  proved require every person in fans { unbooked.has(person) }
  claim if result is some(better) {
    identical(better.supply, @supply) and identical(better.open, @open)
  }

  claim if result is some(better) { better.carts.items.size == @carts.items.size }
  claim if result is some(better) {
    is_sound(better, lunch, unbooked) and are_fit(better.carts.items, lunch)
  }

  wishes = fans.flat_map(person => @wishes(lunch, person, restaurant))

  // A careful search would drop every wish in turn before it gave up.
  if effort.is_careful()
      and @carts[restaurant].picks.is_empty()
      and joiners.is_hopeless(lunch, @carts[restaurant], wishes, @portions) {
    return none
  }

  picks = movers.find(lunch, @carts, @meals, @portions, wishes, edit effort)
  @with_granted(lunch, unbooked, restaurant, picks)
}

// A copy with these wishes for one restaurant granted, if some can be and its cart is then fit. The
// searches that propose them needn't be trusted, since this checks what they found.
fn Draft.with_granted(
  self,
  lunch: Lunch,
  unbooked: [PersonId],
  restaurant: RestaurantId,
  wishes: [Pick],
) -> Draft? {
  proved require is_sound(self, lunch, unbooked) and are_fit(@carts.items, lunch)
  proved require every wish in wishes {
    unbooked.has(wish.person) and cart.is_listed(lunch, restaurant, wish)
  }

  claim if result is some(better) {
    identical(better.supply, @supply) and identical(better.open, @open)
  }

  claim if result is some(better) { better.carts.items.size == @carts.items.size }
  claim if result is some(better) {
    is_sound(better, lunch, unbooked) and are_fit(better.carts.items, lunch)
  }

  if wishes.is_empty() { return none }

  var trial = copy self
  if trial.grant(lunch, wishes).is_empty() or trial.carts[restaurant].problem(lunch) is not none {
    return none
  }

  trial
}

// Moving up follows people's rankings, so it can miss the one mix of dishes that makes a cart fit.
// This finds such a mix for some who are hungry, and returns whether there was one.
fn Draft.seat_hungry(edit self, lunch: Lunch, unbooked: [PersonId], shares: Shares) -> Bool {
  proved require is_sound(self, lunch, unbooked) and are_fit(@carts.items, lunch)
  claim is_sound(self, lunch, unbooked) and are_fit(@carts.items, lunch)
  claim @carts.items.size == old @carts.items.size

  hungry_fans = fans_among(lunch, @hungry_among(unbooked))
  for restaurant: RestaurantId, _ in lunch.restaurants {
    wishes = hungry_fans[restaurant].flat_map(person => @wishes(lunch, person, restaurant))
    picks = joiners.find(lunch, @carts[restaurant], wishes, @portions, shares)
    if @with_granted(lunch, unbooked, restaurant, picks) is some(better) {
      self = better
      return true
    }
  }

  false
}

// Someone who comes to a dish late may find that people after them in the file have taken it all.
// Returns whether anyone gave up a portion.
fn Draft.hand_over_portions(
  edit self,
  lunch: Lunch,
  unbooked: [PersonId],
  kept: KeptMeals,
) -> Bool {
  proved require is_sound(self, lunch, unbooked) and are_fit(@carts.items, lunch)
  claim is_sound(self, lunch, unbooked) and are_fit(@carts.items, lunch)
  claim @carts.items.size == old @carts.items.size

  found = handovers.find(lunch, @carts, @portions, kept, @hungry_among(unbooked))
  if found.is_empty() { return false }

  var trial = copy self
  for handover in found {
    invariant is_sound(trial, lunch, unbooked)

    trial.seat(lunch, handover.from, none)
    trial.seat(lunch, handover.to.person, handover.to.meal)
  }

  if trial.carts.items.any(planned => planned.problem(lunch) is not none) { return false }

  givers = Set.of(found.map(handover => handover.from))
  self = trial
  for person in unbooked {
    if givers.has(person) { @seat_alone(lunch, unbooked, person) }
  }

  true
}

// Gives someone who has no meal the best that they can have without anyone else moving, if any.
fn Draft.seat_alone(edit self, lunch: Lunch, unbooked: [PersonId], person: PersonId) {
  proved require is_sound(self, lunch, unbooked) and are_fit(@carts.items, lunch)
  proved require unbooked.has(person)
  claim is_sound(self, lunch, unbooked) and are_fit(@carts.items, lunch)
  claim @carts.items.size == old @carts.items.size

  if @meals[person] is not none { return }

  best = person.choices.first_where(meal => @could_join(lunch, Pick { person, meal }))
  @seat(lunch, person, best)
}

fn Draft.could_join(self, lunch: Lunch, pick: Pick) -> Bool {
  @is_available(lunch, pick)
    and @carts[pick.meal.restaurant].joined_by([pick]).problem(lunch) is none
}

// For each restaurant, which of these people list a meal there, in the same order.
fn fans_among(lunch: Lunch, people: [PersonId]) -> SideTable<RestaurantId, List<PersonId>> {
  claim every listed in result.items {
    every person in listed { people.has(person) }
  }

  var fans = SideTable<RestaurantId, List<PersonId>>.filled(lunch.restaurants, [])
  for person in people {
    for meal in person.choices {
      if fans[meal.restaurant].last() != person { fans[meal.restaurant].push(person) }
    }
  }

  fans
}

// The meals from this restaurant that the person would rather have, best first.
fn Draft.wishes(self, lunch: Lunch, person: PersonId, restaurant: RestaurantId) -> List<Pick> {
  claim every wish in result {
    wish.person == person and cart.is_listed(lunch, restaurant, wish)
  }

  rank = if @meals[person] is some(meal) { person.rank(lunch, meal) } else { person.choices.size }
  person.choices[..rank]
    .filter(meal => meal.restaurant == restaurant)
    .map(meal => Pick { person, meal })
}

// Grants each person's first available wish, unless the cart that they'd leave depends on them.
fn Draft.grant(edit self, lunch: Lunch, wishes: [Pick]) -> List<Pick> {
  proved require is_consistent(self, lunch)
  proved require every wish in wishes {
    lunch.people.get(Int(wish.person)) is some(p) and p.choices.has(wish.meal)
  }

  claim is_consistent(self, lunch)
  claim is_granted(old self, self, lunch, wishes)

  var granted = List<Pick>()
  for wish in wishes {
    invariant is_consistent(self, lunch)
    invariant is_granted(old self, self, lunch, wishes)

    if granted.last()?.person == wish.person or not @is_available(lunch, wish) { continue }

    spec before = self
    previous = @meals[wish.person]
    @seat(lunch, wish.person, wish.meal)
    if previous is some(meal) and @carts[meal.restaurant].problem(lunch) is not none {
      @seat(lunch, wish.person, previous)
      spec left = lunch.meals[meal].restaurant
      proof moving_to_end_reorders(before.carts[left].picks, Pick { person: wish.person, meal })
      proof order_is_ignored(lunch, @carts[left], before.carts[left])
    } else {
      granted.push(wish)
    }
  }

  granted
}

// The rest is for claims.

pub spec fn has_nobody_twice(carts: [Cart]) -> Bool {
  every i, first in carts {
    every j, second in carts {
      i == j or every a in first.picks {
        every b in second.picks { a.person != b.person }
      }
    }
  }
}

// Whether the carts hold just the meals that people have, once each, and those are on their lists.
spec fn is_consistent(draft: Draft, lunch: Lunch) -> Bool {
  has_every_portion(draft, lunch)
    and every planned in draft.carts.items {
      planned.picks.all_distinct(pick => pick.person) and every pick in planned.picks {
        cart.is_listed(lunch, planned.restaurant, pick) and has_meal(draft, pick)
      }
    }
    and every at, choice in draft.meals.items {
      if choice is some(id) {
        lunch.meals.get(Int(id)) is some(meal)
          and draft.carts.items.get(Int(meal.restaurant)) is some(planned)
          and any pick in planned.picks { Int(pick.person) == at }
      }
    }
}

// Whether each scarce portion is in a cart or still left.
spec fn has_every_portion(draft: Draft, lunch: Lunch) -> Bool {
  every id, total in draft.supply {
    if lunch.meals.get(Int(id)) is some(meal)
        and draft.carts.items.get(Int(meal.restaurant)) is some(planned) {
      draft.portions.get(id) is some(left)
        and left + planned.picks.count(pick => pick.meal == id) == total
    }
  }
}

spec fn has_meal(draft: Draft, pick: Pick) -> Bool {
  Int(pick.person) < draft.meals.items.size and draft.meals.items[Int(pick.person)] == pick.meal
}

// Whether it's consistent, and only unbooked people have meals.
spec fn is_sound(draft: Draft, lunch: Lunch, unbooked: [PersonId]) -> Bool {
  is_consistent(draft, lunch) and every planned in draft.carts.items {
    every pick in planned.picks { unbooked.has(pick.person) }
  }
}

spec fn can_stay(lunch: Lunch, planned: Cart) -> Bool {
  planned.picks.is_empty() or cart.meets_terms(lunch, planned)
}

spec fn are_fit(carts: [Cart], lunch: Lunch) -> Bool {
  every planned in carts { can_stay(lunch, planned) }
}

// Whether carts have gained nothing but wishes, and any that's no longer fit is one that was wished
// for.
spec fn is_granted(before: Draft, after: Draft, lunch: Lunch, wishes: [Pick]) -> Bool {
  after.carts.items.size == before.carts.items.size and every at, now in after.carts.items {
    was = before.carts.items[at]
    (every pick in now.picks { was.picks.has(pick) or wishes.has(pick) })
      and (can_stay(lunch, now)
        or not can_stay(lunch, was)
        or any wish in wishes { cart.is_listed(lunch, now.restaurant, wish) })
  }
}

spec fn is_reordering(a: Cart, b: Cart) -> Bool {
  a.restaurant == b.restaurant and a.earlier == b.earlier and is_permutation(a.picks, b.picks)
}

proof fn order_is_ignored(lunch: Lunch, a: Cart, b: Cart) {
  require is_reordering(a, b)
  claim can_stay(lunch, a) == can_stay(lunch, b)
  claim a.picks.all_distinct(pick => pick.person) == b.picks.all_distinct(pick => pick.person)
  claim every pick in a.picks { b.picks.has(pick) }
  claim every meal: MealId {
    a.picks.count(pick => pick.meal == meal) == b.picks.count(pick => pick.meal == meal)
  }
}

proof fn moving_to_end_reorders(picks: [Pick], moved: Pick) {
  require picks.all_distinct(pick => pick.person) and picks.has(moved)
  claim is_permutation(picks.filter(pick => pick.person != moved.person) + [moved], picks)
}
