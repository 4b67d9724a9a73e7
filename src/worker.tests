import sim
import sockets
import ./book { Order, Status }
import ./cart { Cart, Pick }
import ./kitchens { Ticket }
import ./lunch { MealId, Portions }
import ./pantry { Pantry }
import ./samples { Digit, MealNumber, Sketch, curry, lunch_for, noodles, taco, wrap }
import ./stand_ins { Counter, Setup, StandIns, Street }

const usual = Timing { cutoff: 20s, patience: 1s }
const patient = Timing { cutoff: 20s, patience: 30s }

with interrupt.Notice = samples.NoNotice {}

// Kitchens as they are on a good day. The simulator loses and delays their calls.
shared type WatchedKitchens {
  pantries: List<Pantry> = [],
  latest_orders: Map<RestaurantId, List<Pick>> = Map(),  // with their additions
}

WatchedKitchens is Kitchens {
  fn hold(edit self, ticket: Ticket, cart: Cart) -> Kitchens.hold {
    if sim.should_fail("hold") { return :declined }
    answer = @pantries[Int(cart.restaurant)].hold(ticket, cart.picks)

    // An addition is to just what the kitchen is cooking for its latest order.
    if answer is :held and cart.kind() is :addition {
      expect Set.of(cart.earlier) == Set.of(@latest_orders[cart.restaurant])
    }

    answer
  }

  fn confirm(edit self, ticket: Ticket, order: Order) -> Kitchens.confirm {
    edit pantry = @pantries[Int(order.restaurant)]
    if sim.should_fail("the hold lapses") { _ = pantry.release(ticket) }
    is_repeat = pantry.confirmed.has(ticket)
    answer = pantry.confirm(ticket, order.picks)
    if answer is :confirmed and not is_repeat {
      if order.kind() is :order { @latest_orders[order.restaurant] = [] }
      @latest_orders[order.restaurant].extend(order.picks)
      expect Set.of(order.whole()) == Set.of(@latest_orders[order.restaurant])
    }

    diners = @cooking().flat_map(picks => picks.map(pick => pick.person))
    expect Set.of(diners).size == diners.size  // Nobody ever gets two lunches.
    answer
  }

  fn release(edit self, ticket: Ticket, restaurant: RestaurantId) -> Kitchens.release {
    @pantries[Int(restaurant)].release(ticket)
  }
}

fn WatchedKitchens.open(edit self, stock: Portions) {
  @pantries = List.filled(3, Pantry.new(stock))
}

fn WatchedKitchens.cooking(self) -> List<List<Pick>> {
  @pantries.flat_map(pantry => pantry.confirmed.values())
}

fn office() -> Lunch {
  lunch_for([
    (20, [curry, wrap, taco]),
    (20, [curry, noodles, taco]),
    (14, [curry, wrap]),
    (20, [wrap, noodles]),
    (20, [wrap, noodles, taco]),
    (20, [taco, wrap]),
  ])
}

fn picks_with(ending: Dispatcher, status: Status) -> List<List<Pick>> {
  ending.book.orders.filter(order => order.status == status).map(order => order.picks)
}

fn fed_count(ending: Dispatcher) -> Int { picks_with(ending, :confirmed).sum(picks => picks.size) }

// What the worker calls confirmed is cooking, and nothing else is unless it's called pending.
fn expect_truthful(ending: Dispatcher, cooking: [List<Pick>]) {
  confirmed = picks_with(ending, :confirmed)
  pending = picks_with(ending, :pending)
  expect confirmed.all(picks => cooking.has(picks))
  expect cooking.all(picks => confirmed.has(picks) or pending.has(picks))
}

test "whatever fails, the book agrees with the kitchens" with Kitchens = WatchedKitchens {} {
  Kitchens.open(Map.of_pairs([(curry, Size(1))]))
  ending = simulate(() => order_lunch(office(), usual))
  expect_truthful(ending, Kitchens.cooking())
}

test "whenever the cutoff comes, the book agrees with the kitchens"
    with Kitchens = WatchedKitchens {} {
  Kitchens.open(Map.of_pairs([(curry, Size(1))]))
  cutoff = each(0ms, 2ms, 5ms, 10ms, 20ms, 500ms, 1100ms)
  ending = simulate(() => order_lunch(office(), Timing { ..usual, cutoff }))
  expect_truthful(ending, Kitchens.cooking())
}

test "whatever fails while latecomers are added, the book agrees with the kitchens"
    with Kitchens = WatchedKitchens {} {
  var lunch = office()
  for edit restaurant in lunch.restaurants { restaurant.takes_additions = true }
  Kitchens.open(Map.of_pairs([(wrap, Size(4))]))

  // The first kitchen to be asked backs out, so there are latecomers even if nothing else fails.
  Kitchens.confirm.answer_next(:declined)
  cutoff = each(10ms, 1100ms, 20s)
  ending = simulate(() => order_lunch(lunch, Timing { ..usual, cutoff }))
  expect_truthful(ending, Kitchens.cooking())
}

test "in any order of answers, everyone eats and no hold is left"
    with Kitchens = WatchedKitchens {} {
  Kitchens.open(Map.of_pairs([(curry, Size(0))]))
  ending = simulate(only: [], () => order_lunch(office(), usual))
  expect fed_count(ending) == 6
  expect not Kitchens.pantries.any(pantry => pantry.is_holding())
}

test "the book agrees with the kitchens for any lunch" (
  sketch: Sketch,
  scarce: [(MealNumber, Digit); 3],
) with Kitchens = WatchedKitchens {} {
  Kitchens.open(samples.portions_of(scarce))
  ending = simulate(() => order_lunch(sketch.lunch(), usual))
  expect_truthful(ending, Kitchens.cooking())
}

// Orders from stand-ins for the lunch's three restaurants, with no simulated lateness.
fn order_from(setups: [Setup], lunch: Lunch, timing: Timing) -> Dispatcher {
  sim.set_max_delay(0ms)
  with Counter = Street.new(setups), Kitchens = StandIns {} { order_lunch(lunch, timing) }
}

// Orders the office's lunch from Thai, Deli and Stall, and returns how long it took too.
fn timed(setups: [Setup], timing: Timing) -> (Dispatcher, Duration) {
  start = Clock.monotonic()
  ending = order_from(setups, office(), timing)
  (ending, Clock.monotonic() - start)
}

test "the kitchens are asked at the same time" {
  (ending, time) = timed(List.filled(3, Setup { delay: 500ms }), usual)
  expect fed_count(ending) == 6 and time == 1s
}

test "lunch survives any one kitchen's fault" {
  behavior: stand_ins.Behavior = each(:closed, :backs_out, :flaky, :silent)
  var setups = List.filled(3, Setup { delay: 100ms })
  faulty = each(0..3)
  setups[faulty].behavior = behavior
  (ending, time) = timed(setups, usual)

  // By the time Stall backs out, Deli's order is final, and Flo can't reach its minimum alone.
  is_flo_stranded = behavior is :backs_out and faulty == 2
  expect fed_count(ending) == if is_flo_stranded { 5 } else { 6 }
  expect time < 5s
}

test "someone whom a kitchen's fault would strand is added to another order" {
  var lunch = office()
  lunch.restaurants[samples.deli].takes_additions = true
  setups = [Setup {}, Setup { delay: 100ms }, Setup { behavior: :backs_out }]

  // Unlike `order_from`, this lets the simulator run tasks late.
  ending = with Counter = Street.new(setups), Kitchens = StandIns {} { order_lunch(lunch, usual) }
  expect fed_count(ending) == 6
}

test "a slow kitchen doesn't make the others miss the cutoff, and gets no order after it" {
  (ending, _) =
    timed([Setup { delay: 11s }, Setup {}, Setup {}], Timing { cutoff: 10s, patience: 12s })
  expect fed_count(ending) == 3 and ending.book.orders.size == 2
}

// Ann would like a taco, and Bo and Cy wait on Deli.
fn taco_and_two_wraps() -> Lunch { lunch_for([(20, [taco]), (20, [wrap]), (20, [wrap])]) }

// Notes each answer. It can also hold up every task, as a long plan or a log that nobody is reading
// would: after each answer, for these times in turn, and after each move.
shared type Listener {
  answer_stalls: List<Duration>,
  move_stall: Duration,
  start: MonotonicTime,
  notes: List<Note> = [],
}

data Note { time: Duration, restaurant: RestaurantId, answer: Answer }

fn Listener.new(answer_stalls: List<Duration> = [], move_stall: Duration = 0s) -> Listener {
  Listener { answer_stalls, move_stall, start: Clock.monotonic() }
}

Listener is Progress {
  fn heard(edit self, restaurant: RestaurantId, _request: Request, answer: Answer) {
    turn = @notes.size
    @notes.push(Note { time: Clock.monotonic() - @start, restaurant, answer })
    if not @answer_stalls.is_empty() { Sim.delay(@answer_stalls[turn % @answer_stalls.size].ms()) }
  }

  fn moved(self, _move: dispatcher.Move) { Sim.delay(@move_stall.ms()) }
}

fn Listener.timeline(self) -> List<(Duration, Answer)> {
  @notes.map(note => (note.time, note.answer))
}

test "the last call is at half time, and the cutoff isn't held against a kitchen"
    with Progress = Listener() {
  _ = order_from([Setup {}, Setup { delay: 25s }, Setup {}], taco_and_two_wraps(), patient)
  expect Progress.timeline() == [(0s, :held), (10s, :confirmed), (45s, :released)]
}

test "a call that breaks at once is only tried again after a pause"
    with Kitchens = WatchedKitchens {}, Progress = Listener() {
  sim.set_max_delay(0ms)
  Kitchens.open(Map())
  Kitchens.hold.answer_next(:malformed)
  _ = order_lunch(lunch_for([(20, [taco])]), usual)
  expect Progress.timeline() == [(0s, :silence), (100ms, :held), (100ms, :confirmed)]
}

test "a worker that stalls past the cutoff confirms nothing"
    with Kitchens = WatchedKitchens {}, Progress = Listener(answer_stalls: [1m]) {
  Kitchens.open(Map())
  ending = order_lunch(lunch_for([(20, [taco])]), usual)
  expect Kitchens.confirm never called
  expect ending.book.orders.map(order => order.status) == [:void]
}

test "an answer that came in time, but is only heard after the cutoff, starts no order"
    with Progress = Listener(answer_stalls: [1m]) {
  setups = [Setup {}, Setup { delay: 12s }, Setup { delay: 11s }]
  ending = order_from(setups, taco_and_two_wraps(), patient)
  expect ending.book.orders.map(order => order.restaurant) == [samples.stall]
}

// A stall over each move makes the first plan slow, as it is for a large office.
test "a first plan that takes until after the cutoff isn't ordered"
    with Kitchens = WatchedKitchens {}, Progress = Listener(move_stall: 21s) {
  Kitchens.open(Map())
  ending = order_lunch(lunch_for([(20, [curry, taco])]), usual)
  expect Kitchens.hold never called and Kitchens.confirm never called
  expect ending.stopped.people.size == 1
}

test "a slow first plan doesn't put off the last call" with Progress = Listener(move_stall: 14s) {
  setups = [Setup {}, Setup { behavior: :silent }, Setup { delay: 1s }]
  lunch = lunch_for([(20, [curry, taco]), (20, [wrap]), (20, [wrap])])
  expect fed_count(order_from(setups, lunch, patient)) == 1
}

test "an order that the cutoff interrupts is found to have been confirmed" {
  (ending, _) = timed(List.filled(3, Setup { delay: 600ms }), Timing { ..usual, cutoff: 1s })
  expect fed_count(ending) == 6
}

test "a kitchen that goes quiet leaves its order pending, and its people where they are" {
  (ending, time) = timed([Setup { behavior: :goes_quiet }, Setup {}, Setup {}], usual)
  expect ending.book.orders.map(order => order.status) == [:pending, :confirmed, :confirmed]
  expect time == 23s
}

test "however long the worker is held up, just those kitchens that are too slow miss answers" (
  sketch: Sketch,
  scarce: [(MealNumber, Digit); 3],
  delays: [Digit; 3],
  stalls: [Digit; 4],
) with Progress = Listener(answer_stalls: stalls.map(stall => 400ms * stall)) {
  setups = delays.map(delay => Setup { delay: 150ms * delay, stock: samples.portions_of(scarce) })
  _ = order_from(setups, sketch.lunch(), Timing { cutoff: 1h, patience: 1s })
  for note in Progress.notes {
    expect (note.answer is :silence) == (setups[Int(note.restaurant)].delay > 1s)
  }
}

test "a last call that comes while the worker is held up still gets a held cart confirmed"
    with Progress = Listener(answer_stalls: [1s]) {
  // Bo and Cy's cart is held when Stall sends Ann to Deli too, about the time of the last call.
  lunch = lunch_for([(20, [taco, wrap]), (20, [wrap]), (20, [wrap])])
  stall = Setup { delay: each(9100ms, 9900ms, 10100ms), behavior: :closed }
  ending = order_from([Setup {}, Setup {}, stall], lunch, patient)
  expect picks_with(ending, :confirmed)
    == [samples.cart_of(samples.deli, [(1, wrap), (2, wrap)]).picks]
}

// Stand-ins that note when they were last asked to hold or confirm anything.
shared port Latest = LatestAsk { note, time }
type LatestAsk { at: MonotonicTime? = none }
fn LatestAsk.note(edit self, now: MonotonicTime) { @at = now }
fn LatestAsk.time(self) -> MonotonicTime? { @at }

data TimedStandIns {}

TimedStandIns is Kitchens {
  fn hold(self, ticket: Ticket, cart: Cart) -> Kitchens.hold {
    Latest.note(Clock.monotonic())
    with Kitchens = StandIns {} { Kitchens.hold(ticket, cart) }
  }

  fn confirm(self, ticket: Ticket, order: Order) -> Kitchens.confirm {
    Latest.note(Clock.monotonic())
    with Kitchens = StandIns {} { Kitchens.confirm(ticket, order) }
  }

  fn release(self, ticket: Ticket, restaurant: RestaurantId) -> Kitchens.release {
    with Kitchens = StandIns {} { Kitchens.release(ticket, restaurant) }
  }
}

test "nothing is held or confirmed after a signal, whatever was holding up the worker" (
  sketch: Sketch,
  kitchens: [(stand_ins.Behavior, Digit); 3],
  stall: Digit,
  signal_at: u8,
) with Signals = sockets.FakeSignals.new(), Latest = LatestAsk {} {
  sim.set_max_delay(0ms)
  setups = kitchens.map(((behavior, delay)) => Setup { delay: 10ms * delay, behavior })

  // It falls between two steps, since those all take multiples of 10 ms.
  delay = 10ms * Int(signal_at) + 5ms
  signal_time = Clock.monotonic() + delay
  Signals.after(delay, each(:int, :term, :hup))
  with Counter = Street.new(setups), Kitchens = TimedStandIns {} {
    with Progress = Listener(answer_stalls: [100ms * stall]) {
      _ = interrupt.watch(1h, stop => order_lunch(sketch.lunch(), usual, stop))
    }
  }

  if Latest.time() is some(time) { expect time < signal_time }
}
