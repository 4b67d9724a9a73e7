// Ctrl-C, and the other signals that ask the program to stop.
//
// If the runtime is left to handle Ctrl-C, it kills the program at a second one. So Ctrl-C is muted
// and read from a queue. That starts no time limit, so a thread of our own keeps one, which it can
// do even while the work is stuck in a plan or a print.
import cores
import sockets { SignalQueue, Signals }
import tasks
import unix { SignalKind }

// Tells the user, once, that the program is stopping.
pub port Notice {
  stopping()
}

// A signal leaves the queue when it's read, so this is where both threads find the first one.
type Alarm { first: (SignalKind, MonotonicTime)? = none, is_work_done: Bool = false }

locked port Alarms = Alarm { raise, raised, end_work, has_work_ended }
default Alarms = Alarm {}

locked port Timekeepers = cores.Crew<Duration>

const changed = tasks.Notify.new()

// Returns whether this is the first signal.
fn Alarm.raise(edit self, signal: SignalKind) -> Bool {
  if @first is not none { return false }
  @first = (signal, Clock.monotonic())
  changed.wake_all()
  true
}

fn Alarm.raised(self) -> (SignalKind, MonotonicTime)? { @first }

fn Alarm.end_work(edit self) {
  @is_work_done = true
  changed.wake_all()
}

fn Alarm.has_work_ended(self) -> Bool { @is_work_done }

fn begin_stopping(signal: SignalKind) {
  // Holding the lock puts the notice ahead of anything that the other thread does about the signal.
  atomic Alarms {
    if Alarms.raise(signal) { Notice.stopping() }
  }
}

// A cancel only arrives after a wait, and other tasks may run first. This knows at once.
pub type Interrupt { queue: read SignalQueue? }

// For work that no signal can stop.
pub fn Interrupt.never_comes() -> Interrupt { Interrupt { queue: none } }

pub fn Interrupt.has_come(self) -> Bool {
  queue = @queue else return false
  if queue.next(wait: 0s) is some(signal) { begin_stopping(signal) }
  Alarms.raised() is not none
}

// Runs `work`, and cancels it at a signal, which kills the program once the grace has passed.
// Returns the signal to end by, which is the first unless a :term followed. The signals stay muted
// afterward, so that a late Ctrl-C can't change how the program ends.
pub fn watch<R: Copy + Owned>(
  grace: Duration,
  work: concurrent fn(Interrupt) -> R,
) -> (R, SignalKind?) {
  // This leaves out any that the caller told us to ignore, which a queue would catch too.
  :held(_, caught) =
    Signals.catch([:int, :term, :hup], true, 0) else return (work(Interrupt.never_comes()), none)

  // Repeating the other two does no harm, so the runtime still handles those.
  (result, other) = sockets.until_signal([:term, :hup], grace, () => {
    sockets.receive_signals(caught, queue => work_until_signal(queue, grace, work))
  })

  first = Alarms.raised()?.0
  (result, if other is some(:term) { other } else { first else other })
}

fn work_until_signal<R: Copy + Owned>(
  queue: SignalQueue,
  grace: Duration,
  work: concurrent fn(Interrupt) -> R,
) -> R {
  with Timekeepers = cores.Crew<Duration>.new() {
    cores.with_threads(
      Timekeepers,
      () => {
        if not Timekeepers.start(grace) { Log.line("lunch: Ctrl-C will have no time limit") }

        // Starting a thread takes a while. Without this, that would change the order in which
        // kitchens with no delay are heard.
        _ = tasks.sleep(0s)
        result = tasks.cancel_when(() => work(Interrupt { queue }), () => listen(queue))
        Alarms.end_work()
        result
      },
      limit => tasks.uncanceled(forever, () => keep_time_limit(queue, limit)),
    )
  }
}

// Waits until either thread has read a signal, or the work has ended.
fn listen(queue: SignalQueue) {
  tasks.cancel_when(
    () => {
      if queue.next() is some(signal) { begin_stopping(signal) }
    },
    () => {
      _ = changed.wait_until(forever, () => Alarms.raised() is not none or Alarms.has_work_ended())
    },
  )
}

fn keep_time_limit(queue: SignalQueue, grace: Duration) {
  listen(queue)
  (signal, time) = Alarms.raised() else return
  if changed.wait_until(time + grace - Clock.monotonic(), () => Alarms.has_work_ended()) { return }
  Signals.exit_with_signal(signal)
  tasks.quit(signal.exit_code())
}
