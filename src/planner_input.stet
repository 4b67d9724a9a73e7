// Turns what the dispatcher knows into the planner's input: who needs a meal, what's left of each,
// whose places are kept and which orders can be added to.
part of dispatcher

// This isn't a method, since a dispatcher can't be made without its first plan.
fn make_plan(
  booked: Book,
  contacts: Contacts,
  stock: Portions,
  stage: Stage,
  edit effort: Effort,
) -> Plan {
  claim is_in_stock(result, booked.orders, stock)
  claim is_up_to_date(result, booked.orders)
  claim every planned in result.items {
    every pick in planned.picks { book.is_free(booked.orders, pick.person) }
  }

  lunch = booked.lunch
  var portions: Portions = Map()
  for id: MealId, meal in lunch.meals {
    invariant every other, total in stock {
      Int(other) >= Int(id)
        or (portions.get(other) is some(left)
          and (left == 0 or left + book.portions_in(booked.orders, other) <= total))
    }

    if contacts[meal.restaurant].dropout is not none {
      portions[id] = 0
    } else if stock.get(id) is some(total) {
      portions[id] = total - booked.portions_booked(id)
    }
  }

  kept: KeptMeals = if stage is :last_call { awaited_meals(booked, contacts) } else { Map() }
  open = open_orders(booked, contacts)
  planner.plan(lunch, booked.unbooked_people(), portions, open, kept, edit effort)
}

// What's in the carts that will be ordered as soon as their kitchens say that they're held. If a
// newcomer took someone's place in one, that person might be booked elsewhere, which would spoil
// it. Anyone who's in two counts as being in the later one.
fn awaited_meals(booked: Book, contacts: Contacts) -> KeptMeals {
  awaited = contacts.items.filter_map(contact => {
    :on_hold(ticket, cart, :awaited) = contact.standing else return none
    is_spoiled = cart.picks.any(pick => booked.is_booked(pick.person))
    if is_spoiled { none } else { (ticket, cart.picks) }
  })

  picks = awaited.sorted_by(hold => hold.0).flat_map(hold => hold.1)
  Map.of(picks, pick => (pick.person, pick.meal))
}

// These include what's still pending, so that those who could join it wait and don't move on. A
// kitchen isn't asked to hold their cart until it has answered, and a void order means a new plan.
fn open_orders(booked: Book, contacts: Contacts) -> OpenOrders {
  claim every restaurant, picks in result { book.is_up_to_date(booked.orders, restaurant, picks) }
  claim every restaurant, picks in result {
    every pick in picks { cart.is_listed(booked.lunch, restaurant, pick) }
  }

  var open: OpenOrders = Map()
  for id: RestaurantId, restaurant in booked.lunch.restaurants {
    if not restaurant.takes_additions { continue }

    latest = booked.latest(id) else continue
    if latest.first_number() != contacts[id].closed_order { open[id] = latest.whole() }
  }

  open
}
