// Talks to all the kitchens at once, with a task for each, until lunch is settled or time runs out.
import tasks
import ./dispatcher { Answer, Dispatcher, Request }
import ./effort { Effort }
import ./interrupt { Interrupt }
import ./kitchens { Kitchens }
import ./lunch { Lunch, RestaurantId }
import ./progress { Progress }

pub data Timing {
  cutoff: Duration,    // from the start
  patience: Duration,  // for each answer
}

// How long the kitchens get, after the cutoff, to release what's still open.
pub fn Timing.wind_down(self) -> Duration { @patience * dispatcher.max_silences }

shared port Desk = Dispatcher {
  next_request,
  hear,
  take_moves,
  call_last_orders,
  close,
  is_gathering,
  is_finished,
  snapshot,
}

// One kitchen's answer can give any other's task something to do.
const changed = tasks.Notify.new()

// Returns how things ended. A cancel or an interrupt has the same effect as an early cutoff.
pub fn order_lunch(
  lunch: Lunch,
  timing: Timing,
  stop: Interrupt = Interrupt.never_comes(),
) -> Dispatcher {
  proved require lunch.is_complete()
  claim never uses Kitchens except [ask]
  claim never uses ask except [talk_to]
  claim never uses Desk.next_request except [talk_to]
  claim never uses Desk.hear except [talk_to]

  start = Clock.monotonic()  // Making the first plan can take a while, and that time counts too.
  last_call = start + timing.cutoff / 2
  with Desk = Dispatcher.new(lunch, Effort.for_cutoff(timing.cutoff)) {
    announce_moves()
    tasks.limit_waits(
      time_until(start + timing.cutoff),
      () => tasks.cancel_when(
        () => talk_to_kitchens(lunch, timing.patience, last_call, stop),
        () => call_last_orders_at(last_call),
      ),
    )

    Desk.close()
    tasks.uncanceled(
      timing.wind_down(),
      () => talk_to_kitchens(lunch, timing.patience, last_call, stop),
    )
    Desk.snapshot()
  }
}

fn time_until(time: MonotonicTime) -> Duration { max(time - Clock.monotonic(), 0s) }

// Runs until it's canceled.
fn call_last_orders_at(time: MonotonicTime) {
  if tasks.sleep(time_until(time)) is not :woke { return }
  call_last_orders()
  _ = tasks.sleep(forever)
}

fn call_last_orders() {
  Desk.call_last_orders()
  changed.wake_all()
  announce_moves()
}

fn talk_to_kitchens(lunch: Lunch, patience: Duration, last_call: MonotonicTime, stop: Interrupt) {
  tasks.each_index(
    lunch.restaurants.size,
    at => talk_to(RestaurantId(at), patience, last_call, stop),
  )
}

fn talk_to(
  restaurant: RestaurantId,
  patience: Duration,
  last_call: MonotonicTime,
  stop: Interrupt,
) {
  // The kitchen is only asked what the dispatcher last said to, and the dispatcher only hears its
  // answer to that.
  claim before ask(asked, request) {
    asked == restaurant
      and last Desk.next_request(of) returned some(next)
      and of == restaurant
      and next == request
  }

  claim before Desk.hear(from, answer) {
    from == restaurant
      and last Desk.next_request(_) returned some(request)
      and last ask(_, asked) returned given
      and asked == request
      and given == answer
  }

  // Once a signal has been seen, the dispatcher knows of it before it's asked for anything.
  claim before Desk.next_request(_) {
    last Interrupt.has_come(_) returned false or Desk.close called
  }

  loop {
    // A replan or a full log may have held up every task, with no chance for a cancel to arrive.
    // Answers that came meanwhile are still to be heard, and mustn't start any plan or order.
    if stop.has_come() or tasks.is_canceled() { Desk.close() }
    if tasks.is_canceled() or Desk.is_finished() { return }

    // The last call's own task may not have had its turn yet, and a new hold would replace the old.
    if Desk.is_gathering() and Clock.monotonic() >= last_call {
      call_last_orders()
      continue
    }

    request = Desk.next_request(restaurant) else {
      _ = changed.wait()
      continue
    }

    answer = tasks.limit_waits(patience, () => ask(restaurant, request))
    if answer is :silence and tasks.is_canceled() { return }  // That wasn't the kitchen's fault.

    Desk.hear(restaurant, answer)
    changed.wake_all()
    Progress.heard(restaurant, request, answer)
    announce_moves()

    // A call that breaks at once mustn't be retried in a tight loop.
    if answer is :silence {
      _ = changed.wait_until(patience / 10, () => Desk.is_finished())
    }
  }
}

fn announce_moves() {
  for move in Desk.take_moves() { Progress.moved(move) }
}

fn ask(restaurant: RestaurantId, request: Request) -> Answer {
  // An order only counts as confirmed, or as void, on the kitchen's word.
  claim if result is :confirmed {
    Kitchens.confirm returned :confirmed or Kitchens.release returned :already_confirmed
  }

  claim if result is :released { Kitchens.release returned :released }
  claim if result is :declined {
    Kitchens.hold returned :declined or Kitchens.confirm returned :declined
  }

  // That word is about this request, since the kitchen is asked nothing else.
  claim before Kitchens.hold(ticket, cart) { request == :hold(ticket, cart) }
  claim before Kitchens.confirm(ticket, order) { request == :confirm(ticket, order) }
  claim before Kitchens.release(ticket, from) {
    request is :release(asked, _) and asked == ticket and from == restaurant
  }

  claim dispatcher.is_answer_to(request, result)

  match request {
    :hold(ticket, cart) => match Kitchens.hold(ticket, cart) {
      :held => :held
      :short(portions) => :short(portions)
      :declined => :declined
      :timed_out | :canceled | :malformed => :silence
    }
    :confirm(ticket, order) => match Kitchens.confirm(ticket, order) {
      :confirmed => :confirmed
      :declined => :declined
      :timed_out | :canceled | :malformed => :silence
    }
    :release(ticket, _) => match Kitchens.release(ticket, restaurant) {
      :released => :released
      :already_confirmed => :confirmed
      :timed_out | :canceled | :malformed => :silence
    }
  }
}
