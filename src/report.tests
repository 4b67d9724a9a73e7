// These tests order generated lunches from stand-in kitchens, and read the printed reasons back.
import sim
import ./interrupt { Notice }
import ./kitchens { Kitchens }
import ./lunch { RestaurantId }
import ./progress { Progress }
import ./samples {
  Digit, MealNumber, Sketch, curry, deli, lunch_for, soup, stall, taco, thai, wrap,
}
import ./stand_ins { Behavior, Counter, Setup, StandIns, Street }
import ./worker { Timing }

with Notice = samples.NoNotice {}, Progress = Declines {}

// Notes the orders and additions that a kitchen declined to confirm.
shared type Declines { numbers: Set<Size> = Set() }

Declines is Progress {
  fn heard(
    edit self,
    _restaurant: RestaurantId,
    request: dispatcher.Request,
    answer: dispatcher.Answer,
  ) {
    if request is :confirm(_, order) and answer is :declined { @numbers.add(order.number) }
  }

  fn moved(self, _move: dispatcher.Move) {}
}

fn Declines.forget(edit self) { @numbers.clear() }

const too_late = "it was too late to order"
const already_placed = "its order was already placed, and a second one couldn't be made"
const too_few = "too few others to reach the minimum"
const over_with_fee = "over their limit with the delivery fee"

// These fall before, among and after the kitchens' answers.
const cutoffs = [25ms, 75ms, 150ms, 400ms, 5s]

data Day {
  sketch: Sketch,
  kitchens: [(Behavior, Digit); 3],
  scarce: [(MealNumber, Digit); 3],
  driver_leaves: Digit?,
}

// The day as it is, or with one kitchen backing out and two answering, since few days have
// latecomers otherwise.
fn Day.or_with_latecomers(self) -> Day {
  var changed = copy self
  changed.kitchens[0].0 = :backs_out
  changed.kitchens[1].0 = :reliable
  changed.kitchens[2].0 = :quiet_on_addition
  each(self, changed)
}

fn Day.order_lunch(self, cutoff: Duration) -> Dispatcher {
  sim.set_max_delay(0ms)
  Progress.forget()
  setups = @kitchens.map(((behavior, delay)) => Setup {
    stock: samples.portions_of(@scarce),
    delay: 10ms * (delay + 1),
    behavior,
    driver_leaves: @driver_leaves.map(time => 20ms * time) else forever,
  })

  with Counter = Street.new(setups), Kitchens = StandIns {} {
    worker.order_lunch(@sketch.lunch(), Timing { cutoff, patience: 1s })
  }
}

// What the report says of each meal on the list of each person without lunch.
fn printed_reasons(ending: Dispatcher) -> Map<Pick, Text> {
  lunch = ending.book.lunch
  printed = write(ending, tip_percent: 0)
  var reasons = Map<Pick, Text>()
  for id in ending.book.unbooked_people() {
    person = lunch.people[id]
    for meal in person.choices {
      section = text_after(printed, "  {person.name}, with a limit")
      reason = text_after(section, "{lunch.describe(meal)}: ")
      reasons[Pick { person: id, meal }] = reason.cut('\n').0
    }
  }

  reasons
}

fn text_after(text: Str, marker: Str) -> Text {
  text.cut_text(marker).1 else panic("the report doesn't have {marker}")
}

fn has_order(ending: Dispatcher, restaurant: RestaurantId) -> Bool {
  ending.book.orders.any(order => order.restaurant == restaurant and order.status is not :void)
}

fn not_declined(ending: Dispatcher) -> List<Order> {
  ending.book.orders.filter(order => not Progress.numbers.has(order.number))
}

// What was never ordered, or was taken back, for lack of time. A stand-in that has been dropped for
// its silence never answers again, so an order is only void if it was declined or time ran out.
fn stopped_picks(ending: Dispatcher) -> List<Pick> {
  taken_back = not_declined(ending).filter(order => order.status is :void)
  ending.plan.items.flat_map(cart => cart.picks) + taken_back.flat_map(order => order.picks)
}

test "with time to spare, nobody is told that it was too late" (day: Day) {
  expect not write(day.or_with_latecomers().order_lunch(1m), tip_percent: 0).contains(too_late)
}

test "it's too late where time ran out on a cart, and elsewhere an order was missed" (drawn: Day) {
  day = drawn.or_with_latecomers()
  for cutoff in cutoffs {
    ending = day.order_lunch(cutoff)
    lunch = ending.book.lunch
    stopped = stopped_picks(ending)
    for pick, reason in printed_reasons(ending) {
      restaurant = lunch.meals[pick.meal].restaurant
      did_time_run_out = stopped.any(
        other => other.person == pick.person or lunch.meals[other.meal].restaurant == restaurant
      )

      if reason == too_late { expect did_time_run_out }
      if reason == already_placed {
        expect not did_time_run_out and has_order(ending, restaurant)
      }
    }
  }
}

// Whether the meal reaches the minimum along with what's still planned from its restaurant, or else
// the last order from it, if there is either. An addition counts along with all that it follows.
fn Dispatcher.reaches_minimum_with_cart(self, pick: Pick) -> Bool {
  restaurant = pick.meal.restaurant
  var carts = not_declined(self)
    .filter(order => order.restaurant == restaurant)
    .map(order => (order.kind(), order.picks))
  planned = @plan[restaurant]
  if not planned.picks.is_empty() { carts.push((planned.kind(), planned.picks)) }

  start = carts.find_last_where(((kind, _)) => kind is :order) else 0
  latest = carts[start..].flat_map(((_, picks)) => picks)
  others = latest.filter(other => other.person != pick.person)
  others.sum(other => other.meal.price) + pick.meal.price >= restaurant.minimum
}

// The rule for who might have ordered together, from its words and with none of the program's code.
fn Dispatcher.were_enough_but_for_fee(self, pick: Pick) -> Bool {
  restaurant = pick.meal.restaurant
  if has_order(self, restaurant) { return false }
  if stopped_picks(self).any(other => other.meal.restaurant == restaurant) { return false }

  var cents: List<Int> = [pick.meal.price.units]
  for other in @book.unbooked_people() {
    if other == pick.person { continue }
    dish = other.choices.first_where(
      meal => meal.restaurant == restaurant
        and @portions_left(meal) != 0
        and meal.price <= other.limit
    ) else continue
    cents.push(dish.price.units)
  }

  bill = pick.meal.price.units + restaurant.delivery_fee.units / cents.size
  cents.sum() >= restaurant.minimum.units and bill > pick.person.limit.units
}

test "people are told to find others or to raise their limit, whichever was in the way" (
  drawn: Day,
) {
  day = drawn.or_with_latecomers()
  for cutoff in cutoffs {
    ending = day.order_lunch(cutoff)
    for pick, reason in printed_reasons(ending) {
      if reason != too_few and reason != over_with_fee { continue }
      is_fee = ending.reaches_minimum_with_cart(pick) or ending.were_enough_but_for_fee(pick)
      expect reason == if is_fee { over_with_fee } else { too_few }
    }
  }
}

test "an addition in doubt comes straight after its order and the confirmed additions" {
  var lunch =
    lunch_for([(20, [curry, wrap]), (20, [wrap]), (20, [wrap]), (20, [curry, taco, soup])])
  lunch.restaurants[deli].takes_additions = true
  var desk = Dispatcher.new(lunch)
  desk.call_last_orders()
  answers: List<(RestaurantId, dispatcher.Answer)> = [
    (deli, :held),
    (deli, :confirmed),
    (thai, :declined),
    (deli, :held),
    (deli, :confirmed),
    (stall, :declined),
    (deli, :held),
  ]
  for (restaurant, answer) in answers {
    expect desk.next_request(restaurant) is not none
    desk.hear(restaurant, answer)
  }

  expect write(desk, tip_percent: 0) == """
    Confirmed: Deli
      Name   Meal  Price   Fee   Bill  Limit
      Ann    Wrap   8.00  0.34   8.34  20.00
      Bo     Wrap   8.00  0.33   8.33  20.00
      Cy     Wrap   8.00  0.33   8.33  20.00
      Total        24.00  1.00  25.00
      Added later: Ann

    IN DOUBT: Deli may have added this to its order. Ask them before you order anything else.
      Name   Meal  Price   Fee  Bill  Limit
      Di     Soup   6.00  0.00  6.00  20.00
      Total         6.00  0.00  6.00

    Lunch is confirmed for 3 of 4, and in doubt for 1.

    """
}

// The amounts in a row of a table, in cents.
fn cents_in(line: Str) -> List<Int> {
  line.words().filter_map(word => Usd.read(word)).map(amount => amount.units)
}

test "tips change nothing but the bills, which add up and stay within limits" (
  drawn: Day,
  percent: Percent,
) {
  ending = drawn.or_with_latecomers().order_lunch(each(150ms, 5s))
  (plain_text, tipped_text) = (write(ending, tip_percent: 0), write(ending, percent))
  if percent == 0 {
    expect not tipped_text.contains("Tip")
    return
  }

  (plain, tipped) = (plain_text.lines(), tipped_text.lines())
  expect tipped.size == plain.size

  var sums = [0; 4]
  for at, line in tipped {
    if line.starts_with("  Name ") {
      expect line.words().list() == ["Name", "Meal", "Price", "Fee", "Tip", "Bill", "Limit"]
      sums = [0; 4]
    } else if line.starts_with("  Total ") {
      expect cents_in(line) == sums[..]
    } else if cents_in(line) is [price, fee, tip_paid, bill, limit] {
      expect line.words().list()[..4] == plain[at].words().list()[..4]
      expect bill == price + fee + tip_paid and bill <= limit
      expect tip_paid == min((price * percent + 50) / 100, limit - price - fee)
      for column, amount in [price, fee, tip_paid, bill] { sums[column] += amount }
    } else {
      expect line == plain[at]
    }
  }
}
