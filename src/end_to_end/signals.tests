// Ctrl-C and the other signals to stop. test/signals.py tries real ones.
import sim
import unix
import server/scenarios { CommandResult, HostProcess, start_command, wait, write_file }
import ../main { with_tool }
import ../samples
import ../stand_ins
import ./days { Day, Restaurant, dish, person, small_day, stall_goes_quiet }

test "Ctrl-C releases what's held, and still reports what was confirmed" with scenarios {
  sim.set_max_delay(0ms)
  (time, last_answer, fed) =
    each((350ms, "Thai releases its cart", 0), (500ms, "Thai had already confirmed", 3))
  with_tool(() => {
    write_file("day.json", small_day())
    process = start_command("day.json")
    wait(time)
    process.signal(:int)
    expect process.wait_for_exit(1m) == 130
    expect process.stderr().ends_with("{last_answer}\n")
    expect process.stdout().ends_with("Lunch is confirmed for {fed} of 5.\n")
    expect process.stdout().contains("it was too late to order") == (fed == 0)
  })
}

test "after a signal, the report waits for the whole wind-down" with scenarios {
  (signal, exit_code) = each((unix.SignalKind.int, 130), (:term, 143), (:hup, 129))
  with_tool(() => {
    write_file("day.json", small_day("goes_quiet"))
    process = start_command("day.json --patience 10s")
    wait(2s)
    process.signal(signal)
    expect process.wait_for_exit(1m) == exit_code
    expect process.stdout().ends_with("Lunch is confirmed for 0 of 5, and in doubt for 3.\n")
  })
}

// Ann's Wrap is confirmed at once, and Bo's Taco stays in doubt.
fn start_wrap_and_taco() -> HostProcess {
  day = Day {
    restaurants: [Restaurant { name: "Deli", menu: [dish("Wrap", 10)] }, stall_goes_quiet],
    people: [person("Ann", 15, ["Wrap"]), person("Bo", 15, ["Taco"])],
  }

  write_file("day.json", day.file())
  start_command("day.json")
}

test "a second Ctrl-C doesn't lose the bills" with scenarios {
  with_tool(() => {
    process = start_wrap_and_taco()
    wait(1500ms)
    process.signal(:int)
    wait(1s)
    process.signal(:int)
    expect process.wait_for_exit(1m) == 130
    expect process.stdout() == """
      Confirmed: Deli
        Name   Meal  Price   Fee   Bill  Limit
        Ann    Wrap  10.00  0.00  10.00  15.00
        Total        10.00  0.00  10.00

      IN DOUBT: Stall may be cooking this. Ask them before you order anything else.
        Name   Meal  Price   Fee  Bill  Limit
        Bo     Taco   5.00  0.00  5.00  15.00
        Total         5.00  0.00  5.00

      Lunch is confirmed for 1 of 2, and in doubt for 1.

      """
  })
}

// Signals the small day's run after a while, and then presses Ctrl-C after each of the gaps, for as
// long as it's running. Returns how it ended, and how long that took.
fn interrupted(
  thai: Str,
  first: unix.SignalKind,
  after: Duration,
  gaps: [Duration],
) -> (CommandResult, Duration) {
  write_file("day.json", small_day(thai))
  start = Clock.monotonic()
  process = start_command("day.json")
  wait(after)
  process.signal(first)
  for gap in gaps {
    if process.wait_for_exit(gap) is none { process.signal(:int) }
  }

  exit_code = process.wait_for_exit(1m) else panic("it should have ended")
  result = CommandResult { exit_code, stdout: process.stdout(), stderr: process.stderr() }
  (result, Clock.monotonic() - start)
}

test "once it's stopping, no number of Ctrl-Cs changes anything" (
  thai: stand_ins.Behavior,
  first: samples.Digit,
  after: samples.Digit,
  gaps: [samples.Digit; 4],
) with scenarios {
  sim.set_max_delay(0ms)
  signal: unix.SignalKind = [unix.SignalKind.int, :term, :hup][first % 3]
  time = 60ms * after + 5ms
  with_tool(() => {
    once = interrupted(thai.name, signal, time, [])
    expect once.0.stdout.contains("Lunch is confirmed for")
    expect once.0.stderr.count("Stopping:") == if once.0.exit_code > 128 { 1 } else { 0 }
    expect interrupted(thai.name, signal, time, gaps.map(gap => 110ms * gap)) == once
  })
}

test "a SIGTERM after Ctrl-C still gets the report, and is what the program ends by"
    with scenarios {
  with_tool(() => {
    process = start_wrap_and_taco()
    wait(1500ms)
    process.signal(:int)
    wait(1s)
    process.signal(:term)
    expect process.wait_for_exit(1m) == 143
    expect process.stdout().ends_with("Lunch is confirmed for 1 of 2, and in doubt for 1.\n")
  })
}

test "a signal is answered at once, with how long the kitchens may take" with scenarios {
  sim.set_max_delay(0ms)
  with_tool(() => {
    (result, _) = interrupted("reliable", each(:int, :term, :hup), 500ms, [])
    expect result.stderr.ends_with("""
       0.40s Thai holds 3 meals
       0.50s Stopping: waiting up to 3s for the kitchens. The report will follow.
       0.70s Thai had already confirmed

      """)
  })
}

test "a signal after the cutoff is answered too, and doesn't prolong the wait" with scenarios {
  sim.set_max_delay(0ms)
  with_tool(() => {
    (result, time) = interrupted("goes_quiet", :int, 11s, [1s])
    expect result.exit_code == 130 and time < 13100ms
    expect result.stderr.count("11.00s Stopping: ") == 1 and result.stdout.starts_with("IN DOUBT")
  })
}
