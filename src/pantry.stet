// A stand-in kitchen's stock and orders. It keeps the promises that the Kitchens port describes.
import ./cart { Pick }
import ./kitchens { Kitchens, Ticket }
import ./planner { Portions }

pub type Pantry {
  stock: Portions,  // A meal that isn't listed never runs out.
  latest: Ticket = 0,
  held: List<Pick>? = none,  // under the latest ticket
  pub readonly confirmed: Map<Ticket, List<Pick>> = Map(),
}

pub fn Pantry.new(take stock: Portions) -> Pantry { Pantry { stock } }

pub fn Pantry.is_holding(self) -> Bool { @held is not none }

pub fn Pantry.hold(edit self, ticket: Ticket, picks: [Pick]) -> Kitchens.hold {
  if ticket <= @latest { return :declined }
  @latest = ticket
  @held = none

  var scarce = copy @stock
  scarce.retain((meal, left) => picks.count(pick => pick.meal == meal) > left)
  if not scarce.is_empty() { return :short(scarce) }

  @held = copy picks
  :held
}

pub fn Pantry.confirm(edit self, ticket: Ticket, picks: List<Pick>) -> Kitchens.confirm {
  if @confirmed.has(ticket) { return :confirmed }
  if ticket != @latest or @held != picks { return :declined }

  for pick in picks {
    if edit @stock.get(pick.meal) is some(left) { left -= 1 }
  }

  @held = none
  @confirmed[ticket] = picks
  :confirmed
}

pub fn Pantry.release(edit self, ticket: Ticket) -> Kitchens.release {
  if @confirmed.has(ticket) { return :already_confirmed }
  if ticket >= @latest {
    @latest = ticket
    @held = none
  }

  :released
}
