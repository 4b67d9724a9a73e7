import cli
import io
import sockets
import system
import tasks
import ./input { Day }
import ./interrupt { Interrupt, Notice }
import ./kitchens { Kitchens }
import ./progress { Commentary, Progress }
import ./report
import ./stand_ins { Counter, StandIns, Street }
import ./tip { Percent }
import ./worker { Timing }

const exit_in_doubt = 1
const exit_bad_input = 2
const exit_bad_output = 3

// After a signal, standard output gets this long to take the report, and then standard error does.
const time_to_report = 5s

// Turns coworkers' ranked meal choices into confirmed orders, and prints each person's bill.
data Options {
  file: cli.FileOrDash,  // the restaurants and the people, as JSON
  cutoff: Wait = 10s,    // how long there is to order
  patience: Wait = 1s,   // how long to wait for each answer from a kitchen
  tip: Percent = 0,      // what each person tips on their meal, from 0 to 100, up to their limit
}

Options is cli.Cli { file as "FILE", tip as "--tip PERCENT" }

type Wait = Duration where it > 0s, "must be more than 0s"

fn main() -> u8 {
  options = cli.read<Options>("lunch") catch e { return cli.report(e) }
  day = input.parse(io.reader_or_stdin(options.file.path()).read_all()) catch e {
    return complain(exit_bad_input, match e {
      io.Error(error) => "{error}"
      input.Invalid(invalid) => invalid.message
    })
  }

  // A signal brings the cutoff forward. Dying at once would leave orders that nobody knows about.
  timing = Timing { cutoff: options.cutoff, patience: options.patience }
  grace = timing.wind_down() + time_to_report * 2
  commentary = Commentary {
    lunch: day.lunch,
    start: Clock.monotonic(),
    wind_down: timing.wind_down(),
  }

  (exit_code, received) = with Progress, Notice = commentary {
    interrupt.watch(grace, stop => run(day, timing, options.tip, stop))
  }

  if received is some(signal) { Signals.exit_with_signal(signal) }
  exit_code
}

fn run(day: Day, timing: Timing, tip_percent: Percent, stop: Interrupt) -> u8 {
  proved require day.lunch.is_complete()

  ending = with Counter = Street.new(day.setups), Kitchens = StandIns {} {
    worker.order_lunch(day.lunch, timing, stop)
  }

  text = report.write(ending, tip_percent)
  print_report(text) catch e {
    io.print_error(text)  // The orders stand, so the bills have to go somewhere.
    return complain(exit_bad_output, "couldn't write the report: {e}")
  }

  if ending.book.orders.any(order => order.status is :pending) { exit_in_doubt } else { 0 }
}

fn print_report(text: Str) {
  // A cleanup only works for 5 s after a signal, and the wind-down may have taken longer than that.
  if tasks.is_canceled() {
    tasks.uncanceled(time_to_report, () => io.write_stdout(text))
  } else {
    as_cleanup(() => io.write_stdout(text))
  }
}

fn complain(exit_code: u8, message: Str) -> u8 {
  io.report(exit_code, "lunch: {system.unquoted_line(message)}")
}
