import sim
import ./book { Book }
import ./samples { cart_of, curry, lunch_for, thai }

// What a caller who waits a second hears when it holds a cart, confirms it and then releases it.
fn answers(setup: Setup) -> (Kitchens.hold, Kitchens.confirm, Kitchens.release) {
  two_curries = cart_of(thai, [(0, curry), (1, curry)])
  var orders = Book.new(lunch_for([(20, [curry]), (20, [curry])]))
  order = orders.place(two_curries)
  with Counter = Street.new([setup]), Kitchens = StandIns {} {
    (
      tasks.limit_waits(1s, () => Kitchens.hold(1, two_curries)),
      tasks.limit_waits(1s, () => Kitchens.confirm(1, order)),
      tasks.limit_waits(1s, () => Kitchens.release(1, thai)),
    )
  }
}

test "each behavior" {
  expect answers(Setup {}) == (:held, :confirmed, :already_confirmed)
  expect answers(Setup { behavior: :closed }) == (:declined, :declined, :released)
  expect answers(Setup { behavior: :backs_out }) == (:held, :declined, :released)
  expect answers(Setup { behavior: :flaky }) == (:held, :timed_out, :already_confirmed)
  expect answers(Setup { behavior: :silent }) == (:timed_out, :timed_out, :timed_out)
  expect answers(Setup { behavior: :goes_quiet }) == (:held, :timed_out, :timed_out)
  expect answers(Setup { behavior: :quiet_on_addition }) == (:held, :confirmed, :already_confirmed)
}

test "an answer that's too slow isn't heard" {
  expect answers(Setup { delay: 900ms }).0 == :held
  expect answers(Setup { delay: 1100ms }).0 == :timed_out
}

// An order for two curries, and a cart and its entry in the book for adding a third.
fn order_and_addition() -> (Order, Cart, Order) {
  var orders = Book.new(lunch_for([(20, [curry]), (20, [curry]), (20, [curry])]))
  order = orders.place(cart_of(thai, [(0, curry), (1, curry)]))
  orders.settle(order.number, :confirmed)
  late = Cart { ..cart_of(thai, [(2, curry)]), earlier: order.picks }
  (order, late, orders.place(late))
}

fn hold_and_confirm(ticket: Ticket, order: Order) {
  expect Kitchens.hold(ticket, Cart { restaurant: thai, picks: order.picks }) == :held
  expect Kitchens.confirm(ticket, order) == :confirmed
}

test "additions are declined from the moment that the driver leaves" {
  sim.set_max_delay(0ms)
  (order, late, addition) = order_and_addition()
  with Counter = Street.new([Setup { driver_leaves: 1s }]), Kitchens = StandIns {} {
    hold_and_confirm(1, order)
    _ = tasks.sleep(999ms)

    // Neither a repeated request nor an addition keeps the driver any longer.
    expect Kitchens.confirm(1, order) == :confirmed
    expect Kitchens.hold(2, late) == :held and Kitchens.confirm(2, addition) == :confirmed
    expect Kitchens.hold(3, late) == :held
    _ = tasks.sleep(1ms)
    expect Kitchens.confirm(3, addition) == :declined and Kitchens.hold(4, late) == :declined

    // What was confirmed in time still is, and a second order has a driver of its own.
    expect Kitchens.confirm(2, addition) == :confirmed
    hold_and_confirm(5, order)
    expect Kitchens.hold(6, late) == :held
  }
}

test "a driver may leave at once, or wait for as long as it takes" {
  (order, late, _) = order_and_addition()
  is_waiting = each(true, false)
  setup = if is_waiting { Setup {} } else { Setup { driver_leaves: 0s } }
  with Counter = Street.new([setup]), Kitchens = StandIns {} {
    hold_and_confirm(1, order)
    if is_waiting { _ = tasks.sleep(24h) }
    expect Kitchens.hold(2, late) == if is_waiting { :held } else { :declined }
  }
}

test "a kitchen can go quiet as it confirms an addition" {
  (order, late, addition) = order_and_addition()
  with Counter = Street.new([Setup { behavior: :quiet_on_addition }]), Kitchens = StandIns {} {
    hold_and_confirm(1, order)
    expect Kitchens.hold(2, late) == :held
    expect tasks.limit_waits(1s, () => Kitchens.confirm(2, addition)) == :timed_out
    expect tasks.limit_waits(1s, () => Kitchens.release(2, thai)) == :timed_out
    expect Counter.release(2, thai) == :already_confirmed
  }
}
