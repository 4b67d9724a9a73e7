// What the worker may ask of a restaurant's kitchen.
import ./book { Order }
import ./cart { Cart }
import ./lunch { Portions, RestaurantId }

// Names one hold. Later holds have higher tickets, so a kitchen can tell a request that came late.
pub type Ticket = distinct Int

// Any request or answer may be lost, so `confirm` and `release` are safe to repeat. The caller
// chooses how long to wait, and gets any answer that comes in that time, even if it's busy planning
// until long afterward. An addition is to the kitchen's latest confirmed order, which stands
// whatever becomes of it.
pub port Kitchens {
  // Sets the cart's meals aside, in place of any earlier hold that wasn't confirmed. If there are
  // too few of some meals, it holds nothing and says how many of those are left.
  hold(ticket: Ticket, cart: Cart) within forever -> held | short(Portions) | declined

  // Both answers are final.
  confirm(ticket: Ticket, order: Order) within forever -> confirmed | declined

  // After `released`, the ticket can never be confirmed, even by a request that's on its way.
  release(ticket: Ticket, restaurant: RestaurantId) within forever -> released | already_confirmed
}
