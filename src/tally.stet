// Follows a cart as people join and leave it, and says whether it's fit without going through them.
import ./cart { Cart, Pick, Problem }
import ./lunch { Lunch, RestaurantId }
import ./money { Amount, Usd }

// What a pick means for its cart: its price, and how many have to share the fee for this person to
// afford the smaller share, or that and an odd cent.
pub type Seat { pub readonly price: Amount, for_share: Size, for_odd_cent: Size }

pub fn Seat.new(lunch: Lunch, pick: Pick) -> Seat {
  fee = pick.meal.restaurant.delivery_fee.units
  room = pick.room(lunch).units
  Seat {
    price: pick.meal.price,
    for_share: sharers_needed(fee, room),
    for_odd_cent: sharers_needed(fee, room - 1),
  }
}

// The fewest people for whom an even share, rounded down, is no more than this many cents.
fn sharers_needed(fee: Int, cents: Int) -> Size {
  if cents < 0 { Size.largest() } else { fee / (cents + 1) + 1 }
}

pub type Tally { minimum: Amount, fee: Amount, food: Usd = 0, shares: Needs, odd_cents: Needs }

// The cart may then grow to `capacity` picks.
pub fn Tally.new(lunch: Lunch, planned: Cart, capacity: Size) -> Tally {
  var tally = Tally {
    minimum: planned.restaurant.minimum,
    fee: planned.restaurant.delivery_fee,
    shares: Needs.new(planned.earlier.size + capacity),
    odd_cents: Needs.new(planned.earlier.size + capacity),
  }

  for pick in planned.earlier { tally.add(Seat.new(lunch, pick)) }
  for pick in planned.picks { tally.add(Seat.new(lunch, pick)) }
  tally
}

pub fn Tally.add(edit self, seat: Seat) {
  @food += seat.price
  @shares.add(seat.for_share)
  @odd_cents.add(seat.for_odd_cent)
}

pub fn Tally.remove(edit self, seat: Seat) {
  @food -= seat.price
  @shares.remove(seat.for_share)
  @odd_cents.remove(seat.for_odd_cent)
}

// The smaller share of the fee, in cents.
pub fn Tally.share(self) -> Int {
  require @shares.people > 0

  @fee.units / @shares.people
}

// The same answer as the cart's own `problem`, as long as any order that it joins is fit.
pub fn Tally.problem(self) -> Problem? {
  size = @shares.people
  if size == 0 { return none }
  if @food < @minimum { return :under_minimum }
  if @shares.unmet > 0 or size - @odd_cents.unmet < @fee.units % size { return :over_limit }
  none
}

// People who each need the cart to be of some size, and how many of them it's too small for.
type Needs { people: Size = 0, unmet: Size = 0, by_size: List<Size> }

fn Needs.new(capacity: Size) -> Needs { Needs { by_size: List.filled(capacity + 1, Size(0)) } }

fn Needs.add(edit self, need: Size) {
  @people += 1
  @unmet -= @by_size[@people]
  if need > @people { @unmet += 1 }
  if need < @by_size.size { @by_size[need] += 1 }
}

fn Needs.remove(edit self, need: Size) {
  if need < @by_size.size { @by_size[need] -= 1 }
  if need > @people { @unmet -= 1 }
  @unmet += @by_size[@people]
  @people -= 1
}
