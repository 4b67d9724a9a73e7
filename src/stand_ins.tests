import ./book { Book }
import ./samples { cart_of, curry, lunch_for, thai }

// What a caller who waits a second hears when it holds a cart, confirms it and then releases it.
fn answers(setup: Setup) -> (Kitchens.hold, Kitchens.confirm, Kitchens.release) {
  two_curries = cart_of(thai, [(0, curry), (1, curry)])
  var orders = Book.new(lunch_for([(20, [curry]), (20, [curry])]))
  order = orders.place(two_curries)
  with Counter = Street.new([setup]), Kitchens = StandIns {} {
    (
      tasks.limit_waits(1s, () => Kitchens.hold(1, two_curries)),
      tasks.limit_waits(1s, () => Kitchens.confirm(1, order)),
      tasks.limit_waits(1s, () => Kitchens.release(1, thai)),
    )
  }
}

test "each behavior" {
  expect answers(Setup {}) == (:held, :confirmed, :already_confirmed)
  expect answers(Setup { behavior: :closed }) == (:declined, :declined, :released)
  expect answers(Setup { behavior: :backs_out }) == (:held, :declined, :released)
  expect answers(Setup { behavior: :flaky }) == (:held, :timed_out, :already_confirmed)
  expect answers(Setup { behavior: :silent }) == (:timed_out, :timed_out, :timed_out)
  expect answers(Setup { behavior: :goes_quiet }) == (:held, :timed_out, :timed_out)
}

test "an answer that's too slow isn't heard" {
  expect answers(Setup { delay: 900ms }).0 == :held
  expect answers(Setup { delay: 1100ms }).0 == :timed_out
}
