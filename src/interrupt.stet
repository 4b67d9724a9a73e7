// Ctrl-C, and the other signals that ask the program to stop.
import sockets { Signals }
import unix { SignalKind }

const kinds: List<SignalKind> = [:int, :term, :hup]

// A cancel only arrives after a wait, and other tasks may run first. This knows at once.
pub type Interrupt { level: Int? }

// For work that no signal can stop.
pub fn Interrupt.never_comes() -> Interrupt { Interrupt { level: none } }

pub fn Interrupt.has_come(self) -> Bool {
  @level is some(level) and Signals.received(level, 0) is :ok(_)
}

// Runs `work`, and cancels it at a signal, which kills the program once the grace has passed.
pub fn watch<R>(grace: Duration, work: fn(Interrupt) -> R) -> (R, SignalKind?) {
  sockets.until_signal(kinds, grace, () => {
    // `sockets.receive_signals` would also catch a signal that the caller told us to ignore.
    :held(level, _) =
      Signals.catch(kinds, false, grace.ms()) else return work(Interrupt.never_comes())

    result = work(Interrupt { level })
    _ = Signals.release(level, false)
    result
  })
}
