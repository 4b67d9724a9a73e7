// A stand-in kitchen's stock and orders. It keeps the promises that the Kitchens port describes.
import ./cart { Pick }
import ./kitchens { Kitchens, Ticket }
import ./lunch { Portions }

pub type Pantry {
  stock: Portions,  // A meal that isn't listed never runs out.
  latest: Ticket = 0,
  held: List<Pick>? = none,  // under the latest ticket
  pub readonly confirmed: Map<Ticket, List<Pick>> = Map(),
}
  // What's confirmed stays confirmed, and what's released is never confirmed.
  claim every method {
    every ticket, picks in old @confirmed { @confirmed.get(ticket) == picks }
  }
  claim every method {
    every ticket: Ticket {
      if (old self).is_dead(ticket) { @is_dead(ticket) }
    }
  }

  // Nothing is cooked unless the kitchen is asked to confirm it.
  claim every method except [confirm] { @confirmed == old @confirmed }

spec fn Pantry.is_dead(self, ticket: Ticket) -> Bool {
  not @confirmed.has(ticket) and (ticket < @latest or (ticket == @latest and @held is none))
}

pub fn Pantry.new(take stock: Portions) -> Pantry { Pantry { stock } }

pub fn Pantry.is_holding(self) -> Bool { @held is not none }

pub fn Pantry.hold(edit self, ticket: Ticket, picks: [Pick]) -> Kitchens.hold {
  if ticket <= @latest { return :declined }
  @latest = ticket
  @held = none

  var scarce = copy @stock
  scarce.retain((meal, left) => picks.count(pick => pick.meal == meal) > left)
  if not scarce.is_empty() { return :short(scarce) }

  @held = copy picks
  :held
}

pub fn Pantry.confirm(edit self, ticket: Ticket, picks: List<Pick>) -> Kitchens.confirm {
  claim (result is :confirmed) == @confirmed.has(ticket)
  claim every other, cooking in @confirmed {
    (old @confirmed).has(other) or (other == ticket and cooking == picks)
  }

  if @confirmed.has(ticket) { return :confirmed }
  if ticket != @latest or @held != picks { return :declined }

  for pick in picks {
    if edit @stock.get(pick.meal) is some(left) { left -= 1 }
  }

  @held = none
  @confirmed[ticket] = picks
  :confirmed
}

pub fn Pantry.release(edit self, ticket: Ticket) -> Kitchens.release {
  claim if result is :released { @is_dead(ticket) }
  claim (result is :already_confirmed) == @confirmed.has(ticket)

  if @confirmed.has(ticket) { return :already_confirmed }
  if ticket >= @latest {
    @latest = ticket
    @held = none
  }

  :released
}
