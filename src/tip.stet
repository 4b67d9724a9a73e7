// The driver's tip. It's worked out from a finished bill, so it has no say in who eats what, or in
// how the fee is shared.
import ./book { Line }
import ./money { Amount }

pub type Percent = Int where 0 <= it <= 100, "must be a whole number from 0 to 100"

// What someone tips on this bill. It's the full tip, or else all that's left of their limit.
pub fn within_limit(line: Line, limit: Amount, percent: Percent) -> Amount {
  proved require line.total() <= limit

  // Nobody goes over their limit, and nobody tips less than the full tip with money to spare.
  claim line.price + line.fee_share + result <= limit
  claim result <= in_full(line.price, percent)
  claim result == in_full(line.price, percent) or line.price + line.fee_share + result == limit

  min(in_full(line.price, percent), limit - line.total())
}

fn in_full(price: Amount, percent: Percent) -> Amount {
  // It's the nearest cent, and half a cent goes up.
  claim -50 < result.units * 100 - price.units * percent <= 50

  (price * percent).div(100, :half_up)
}

// An addition can only lower someone's share of the fee. A tip that was cut may then grow, but
// never by more than they saved.
pub proof fn lower_share_raises_no_bill(was: Line, now: Line, limit: Amount, percent: Percent) {
  require now.price == was.price and now.fee_share <= was.fee_share and was.total() <= limit
  claim now.total() + within_limit(now, limit, percent)
    <= was.total() + within_limit(was, limit, percent)
}
