import ./lunch { MealId, PersonId }
import ./samples { Digit, Sketch }

test "a tally agrees with its cart as people join and leave" (
  sketch: Sketch,
  steps: List<(Digit, Bool)>,
) {
  lunch = sketch.lunch()
  var planned = Cart { restaurant: RestaurantId(0) }
  var tally = Tally.new(lunch, planned, lunch.people.size)
  for (at, wants_second_dish) in steps {
    if at >= lunch.people.size { continue }

    person = PersonId(at)
    if planned.picks.find_where(pick => pick.person == person) is some(position) {
      tally.remove(Seat.new(lunch, planned.picks.remove(position)))
    } else {
      pick = Pick { person, meal: MealId(if wants_second_dish { 1 } else { 0 }) }
      planned.picks.push(pick)
      tally.add(Seat.new(lunch, pick))
    }

    expect tally.problem() == planned.problem(lunch)
  }
}
