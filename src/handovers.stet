// Finds sold-out portions that should pass to people who signed up earlier.
import ./cart { KeptMeals, Pick, Plan }
import ./lunch { Lunch, MealId, PersonId, Portions, RestaurantId }
import ./tally { Seat, Tally }

pub data Handover { from: PersonId, to: Pick }

// Each of `hungry`, who have no meal and are in the file's order, gets the first sold-out meal on
// their list that they could have in a later person's place. The last such person gives it up.
pub fn find(
  lunch: Lunch,
  carts: Plan,
  portions: Portions,
  kept: KeptMeals,
  hungry: [PersonId],
) -> List<Handover> {
  claim every handover in result {
    hungry.has(handover.to.person)
      and lunch.people.get(Int(handover.to.person)) is some(person)
      and person.choices.has(handover.to.meal)
  }

  var holders = sold_out_holders(carts, portions, kept), tallies = Map<RestaurantId, Tally>()
  var handovers = List<Handover>()
  for person in hungry {
    for meal in person.choices {
      edit others = holders.get(meal) else continue
      planned = carts[meal.restaurant]
      edit tally = tallies.get_or_insert_by(
        meal.restaurant,
        () => Tally.new(lunch, planned, planned.picks.size),
      )

      wish = Pick { person, meal }
      at = replace_last(edit tally, lunch, others, wish) else continue
      handovers.push(Handover { from: others.remove(at), to: wish })
      break
    }
  }

  handovers
}

// Who has each sold-out meal and could be made to give it up, in the file's order.
fn sold_out_holders(
  carts: Plan,
  portions: Portions,
  kept: KeptMeals,
) -> Map<MealId, List<PersonId>> {
  picks = carts.items.flat_map(
    planned => planned.picks.filter(
      pick => portions.get(pick.meal) == 0 and not kept.has(pick.person)
    )
  )
  var holders = Map<MealId, List<PersonId>>()
  for pick in picks.sorted_by(pick => pick.person) {
    holders.get_or_insert(pick.meal, []).push(pick.person)
  }

  holders
}

// Seats the wish in place of the last later holder that the cart would fit without, and returns
// their position. That isn't always the last of all, who may be needed to pay an odd cent.
fn replace_last(edit tally: Tally, lunch: Lunch, holders: [PersonId], wish: Pick) -> Size? {
  for at, holder in reverse holders {
    if holder < wish.person { break }

    (theirs, own) = (Seat.new(lunch, Pick { ..wish, person: holder }), Seat.new(lunch, wish))
    tally.remove(theirs)
    tally.add(own)
    if tally.problem() is none { return at }

    tally.remove(own)
    tally.add(theirs)
  }

  none
}
