// Kitchens that live in this process, and are as slow and unreliable as the day's file says.
import tasks
import ./book { Order }
import ./cart { Cart }
import ./kitchens { Kitchens, Ticket }
import ./lunch { Portions, RestaurantId }
import ./pantry { Pantry }

pub type Behavior =
  | reliable
  | closed             // declines every hold
  | backs_out          // holds a cart, and then declines to confirm it
  | flaky              // does as it's asked, but every second answer is lost
  | silent             // does as it's asked, but every answer is lost
  | goes_quiet         // confirms an order, and is silent from then on
  | quiet_on_addition  // confirms an addition, and is silent from then on

// The stock is the kitchen's secret. The worker only learns of it by asking for too much.
pub data Setup {
  stock: Portions = Map(),
  delay: Duration = 0s,
  behavior: Behavior = :reliable,
  driver_leaves: Duration = forever,  // this long after an order is confirmed
}

type Kitchen {
  pantry: Pantry,
  delay: Duration,
  behavior: Behavior,
  driver_leaves: Duration,
  answer_count: Size = 0,
  ordered_at: MonotonicTime? = none,  // when it confirmed its latest order
  has_added: Bool = false,
}

pub type Street { kitchens: SideTable<RestaurantId, Kitchen> }

// A shared value's methods can't wait, so the kitchens' state is behind this port, and StandIns
// does the waiting. Provide them both.
pub shared port Counter = Street { hold, confirm, release, answer_delay }

pub data StandIns {}

pub StandIns is Kitchens {
  fn hold(self, ticket: Ticket, cart: Cart) -> Kitchens.hold {
    answer = Counter.hold(ticket, cart, Clock.monotonic())
    if answer_arrives(cart.restaurant) { answer } else { :timed_out }
  }

  fn confirm(self, ticket: Ticket, order: Order) -> Kitchens.confirm {
    answer = Counter.confirm(ticket, order, Clock.monotonic())
    if answer_arrives(order.restaurant) { answer } else { :timed_out }
  }

  fn release(self, ticket: Ticket, restaurant: RestaurantId) -> Kitchens.release {
    answer = Counter.release(ticket, restaurant)
    if answer_arrives(restaurant) { answer } else { :timed_out }
  }
}

// Waits out the kitchen's delay, and returns false if the caller gave up first.
fn answer_arrives(restaurant: RestaurantId) -> Bool {
  delay = Counter.answer_delay(restaurant)
  is_in_time = delay <= tasks.deadline_left()
  due = Clock.monotonic() + delay

  // If another task holds this one up past its deadline, the sleep times out even though it ended
  // first. The answer was there by then.
  tasks.sleep(delay) is :woke or (is_in_time and Clock.monotonic() >= due)
}

// Takes a setup for each restaurant, in order.
pub fn Street.new(setups: [Setup]) -> Street {
  items = setups.map(setup => Kitchen {
    pantry: Pantry.new(setup.stock),
    delay: setup.delay,
    behavior: setup.behavior,
    driver_leaves: setup.driver_leaves,
  })

  Street { kitchens: SideTable { items } }
}

fn Street.hold(edit self, ticket: Ticket, cart: Cart, now: MonotonicTime) -> Kitchens.hold {
  edit kitchen = @kitchens[cart.restaurant]
  if cart.kind() is :addition { kitchen.refuse_if_driver_left(ticket, now) }
  if kitchen.behavior is :closed { :declined } else { kitchen.pantry.hold(ticket, cart.picks) }
}

fn Street.confirm(edit self, ticket: Ticket, order: Order, now: MonotonicTime) -> Kitchens.confirm {
  edit kitchen = @kitchens[order.restaurant]
  if kitchen.behavior is :backs_out { return :declined }

  is_addition = order.kind() is :addition
  if is_addition { kitchen.refuse_if_driver_left(ticket, now) }

  is_repeat = kitchen.pantry.confirmed.has(ticket)
  answer = kitchen.pantry.confirm(ticket, order.picks)
  if answer is :confirmed and not is_repeat {
    if is_addition { kitchen.has_added = true } else { kitchen.ordered_at = now }
  }

  answer
}

// The pantry then declines this ticket for good, unless it was confirmed in time. That matters when
// the first answer was lost, since a decline would send people who have lunch to order another.
fn Kitchen.refuse_if_driver_left(edit self, ticket: Ticket, now: MonotonicTime) {
  if @ordered_at is some(start) and now - start >= @driver_leaves { _ = @pantry.release(ticket) }
}

fn Street.release(edit self, ticket: Ticket, restaurant: RestaurantId) -> Kitchens.release {
  @kitchens[restaurant].pantry.release(ticket)
}

// How long the kitchen's next answer takes, which is forever if it's lost.
fn Street.answer_delay(edit self, restaurant: RestaurantId) -> Duration {
  edit kitchen = @kitchens[restaurant]
  kitchen.answer_count += 1
  is_lost = match kitchen.behavior {
    :reliable | :closed | :backs_out => false
    :flaky => kitchen.answer_count % 2 == 0
    :silent => true
    :goes_quiet => not kitchen.pantry.confirmed.is_empty()
    :quiet_on_addition => kitchen.has_added
  }

  if is_lost { forever } else { kitchen.delay }
}
