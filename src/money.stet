// Amounts of money, and how a fee is shared.

pub type Usd = Decimal(2)

// A price, a fee, a minimum or a limit. The upper bound only keeps totals from overflowing.
pub type Amount = Usd where 0 <= it <= 1_000_000_000

// What's left of someone's limit once their meal is paid for. It's negative if the meal is too
// dear.
pub type Room = Usd where -1_000_000_000 <= it <= 1_000_000_000

// Whether people with this much room can share the fee evenly, to within a cent.
pub fn can_share(fee: Amount, rooms: [Room]) -> Bool {
  require rooms.size > 0

  base = fee.units / rooms.size
  odd_cents = fee.units % rooms.size
  rooms.all(room => room.units >= base) and rooms.count(room => room.units > base) >= odd_cents
}

// A fee is only refused if there's no way to share it evenly within everyone's room.
pub proof fn any_even_split_is_found(fee: Amount, rooms: [Room], cents: [Int]) {
  require rooms.size > 0 and cents.size == rooms.size
  require cents.sum() == fee.units
  require every at, share in cents { share <= rooms[at].units }
  require every a in cents {
    every b in cents { a - b <= 1 }
  }

  claim can_share(fee, rooms)

  // Everyone pays the lowest share, and some but not all pay a cent more.
  low = cents.min() else return
  odd_cents = cents.count(share => share > low)
  prove odd_cents < cents.size
  shares_add_up(rooms, cents, low)
}

proof fn shares_add_up(rooms: [Room], cents: [Int], low: Int) {
  require cents.size == rooms.size
  require every at, share in cents { low <= share <= low + 1 and share <= rooms[at].units }
  claim cents.sum() == low * cents.size + cents.count(share => share > low)
  claim cents.count(share => share > low) <= rooms.count(room => room.units > low)

  if cents.size > 0 { shares_add_up(rooms[1..], cents[1..], low) }
}

// Returns each person's share of the fee. The odd cents go to the first who have room for one.
pub fn share_fee(fee: Amount, rooms: [Room]) -> List<Amount> {
  require rooms.size > 0
  proved require can_share(fee, rooms)
  claim result.size == rooms.size
  claim result.sum(share => share.units) == fee.units
  claim every at, share in result { share <= rooms[at] }
  claim every a in result {
    every b in result { a.units - b.units <= 1 }
  }

  claim every at, share in result { share.units == share_at(fee.units, rooms, at) }

  base = fee.units / rooms.size
  var odd_cents = fee.units % rooms.size, shares = List<Amount>()
  for at, room in rooms {
    invariant shares.size == at
    invariant shares.sum(share => share.units) + odd_cents + base * (rooms.size - at) == fee.units
    invariant every i, share in shares { share <= rooms[i] and base <= share.units <= base + 1 }
    invariant odd_cents
      == max(fee.units % rooms.size - rooms[..at].count(other => other.units > base), 0)

    // Enough of those who are left have room for the odd cents that are left.
    invariant 0 <= odd_cents <= rooms[at..].count(other => other.units > base)

    extra = if odd_cents > 0 and room.units > base { 1 } else { 0 }
    odd_cents -= extra
    shares.push(Usd.units(base + extra))
  }

  shares
}

// Someone's share in cents, if this many of those before them have room for an odd cent.
pub spec fn share_of(fee: Int, people: Int, room: Int, ahead: Int) -> Int {
  if people <= 0 { return fee }
  fee / people + if room > fee / people and ahead < fee % people { 1 } else { 0 }
}

// The share, in cents, of the person at this position.
pub spec fn share_at(fee: Int, rooms: [Room], at: Int) -> Int {
  room = rooms.get(at) else return 0
  share_of(fee, rooms.size, room.units, rooms[..at].count(other => other.units > fee / rooms.size))
}
