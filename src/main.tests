// These tests run the real main on a simulated machine.
import sim
import unix
import server/scenarios { CommandResult, HostProcess, run_command, start_command, wait, write_file }
import ./end_to_end/days { order_small_day, small_day }
import ./samples

pub fn with_tool(scene: fn()) { scenarios.run(main, autostart: false, scene) }

test "the report has the orders, the bills and why anyone went without" with scenarios {
  with_tool(() => {
    result = order_small_day()
    expect result.exit_code == 0
    expect result.stdout == """
      Confirmed: Thai
        Name   Meal     Price   Fee   Bill  Limit
        Ann    Curry    12.00  1.66  13.66  13.66
        Bo     Noodles  10.00  1.67  11.67  15.00
        Cy     Noodles  10.00  1.67  11.67  15.00
        Total           32.00  5.00  37.00

      Without lunch
        Di, with a limit of 11.00
          Feast from Deli: costs more than their limit
          Rolls from Thai: sold out
          Taco from Stall: the kitchen declined
          Noodles from Thai: over their limit with the delivery fee
          Wrap from Deli: too few others to reach the minimum
        Ed listed no meals

      Lunch is confirmed for 3 of 5.

      """
  })
}

test "the commentary follows each answer with the moves that it set off" with scenarios {
  sim.set_max_delay(0ms)
  with_tool(() => {
    expect order_small_day().stderr == """
       0.00s   Di: Feast from Deli -> Rolls from Thai
       0.20s Thai is short: 1 left of Curry, 0 left of Rolls
       0.20s   Bo: Curry from Thai -> Noodles from Thai
       0.20s   Di: Rolls from Thai -> Taco from Stall
       0.30s Stall declines to hold 1 meal
       0.30s   Di: Taco from Stall -> nothing
       0.40s Thai holds 3 meals
       0.60s Thai confirms 3 meals

      """
  })
}

test "an order that fell through isn't billed" with scenarios {
  with_tool(() => {
    printed = order_small_day(thai: each("backs_out", "silent")).stdout
    expect printed.starts_with("Confirmed: Deli") and not printed.contains("Confirmed: Thai")
    expect printed.ends_with("Lunch is confirmed for 3 of 5.\n")
  })
}

test "an order that may be cooking is reported as in doubt" with scenarios {
  with_tool(() => {
    result = order_small_day(thai: "goes_quiet")
    expect result.exit_code == 1 and result.stdout.starts_with("IN DOUBT: Thai")
    expect result.stdout.count("Ann") == 1
    expect result.stdout.ends_with("Lunch is confirmed for 0 of 5, and in doubt for 3.\n")
  })
}

test "the cutoff and the patience can be set" with scenarios {
  with_tool(() => {
    expect order_small_day("--cutoff 50ms").stdout
      .contains("Curry from Thai: it was too late to order")
    expect order_small_day("--patience 50ms").stdout
      .contains("Curry from Thai: the kitchen didn't answer")
    expect order_small_day("--cutoff 0s").exit_code == 2
  })
}

test "Ctrl-C releases what's held, and still reports what was confirmed" with scenarios {
  sim.set_max_delay(0ms)
  (time, last_answer, fed) =
    each((350ms, "Thai releases its cart", 0), (500ms, "Thai had already confirmed", 3))
  with_tool(() => {
    write_file("day.json", small_day())
    process = start_command("day.json")
    wait(time)
    process.signal(:int)
    expect process.wait_for_exit(1m) == 130
    expect process.stderr().ends_with("{last_answer}\n")
    expect process.stdout().ends_with("Lunch is confirmed for {fed} of 5.\n")
    expect process.stdout().contains("it was too late to order") == (fed == 0)
  })
}

test "after a signal, the report waits for the whole wind-down" with scenarios {
  (signal, exit_code) = each((unix.SignalKind.int, 130), (:term, 143), (:hup, 129))
  with_tool(() => {
    write_file("day.json", small_day("goes_quiet"))
    process = start_command("day.json --patience 10s")
    wait(2s)
    process.signal(signal)
    expect process.wait_for_exit(1m) == exit_code
    expect process.stdout().ends_with("Lunch is confirmed for 0 of 5, and in doubt for 3.\n")
  })
}

test "by default, a quiet kitchen gets ten seconds and then three more" with scenarios {
  sim.set_max_delay(0ms)
  with_tool(() => {
    start = Clock.monotonic()
    expect order_small_day(thai: "goes_quiet").exit_code == 1
    expect Clock.monotonic() - start == 13s
  })
}

test "a bad file is refused" with scenarios {
  with_tool(() => {
    expect run_command("x")
      == CommandResult { exit_code: 2, stderr: "lunch: \"x\": no such file or folder\n" }
    expect run_command("-", input: small_day().replace("Bo", "Ann"))
      == CommandResult { exit_code: 2, stderr: "lunch: two people are named Ann\n" }
  })
}

const free = `"minimum": 0, "delivery_fee": 0`
const wrap = `["Deli", "Wrap"]`

fn restaurant_json(name: Str, terms: Str, dish: Str, price: Int) -> Text {
  "\{\"name\": \"{name}\", {terms}, \"menu\": [\{\"dish\": \"{dish}\", \"price\": {price}}]}"
}

fn person_json(name: Str, limit: Str, choices: Str) -> Text {
  "\{\"name\": \"{name}\", \"limit\": {limit}, \"choices\": [{choices}]}"
}

// A day with these people, who each have a name, a limit and choices. Deli has the given terms and
// a Wrap at 10, Sushi backs out, and Stall goes quiet.
fn day_for(deli_terms: Str, people: [(Str, Str, Str)]) -> Text {
  restaurants = [
    restaurant_json("Deli", deli_terms, "Wrap", 10),
    restaurant_json("Sushi", "{free}, \"behavior\": \"backs_out\"", "Bento", 10),
    restaurant_json("Stall", "{free}, \"behavior\": \"goes_quiet\"", "Taco", 5),
  ].join(", ")

  entries = people.map(((name, limit, choices)) => person_json(name, limit, choices)).join(", ")
  "\{\"restaurants\": [{restaurants}], \"people\": [{entries}]}"
}

// Ann's Wrap is confirmed at once, and Bo's Taco stays in doubt.
fn start_wrap_and_taco() -> HostProcess {
  people = [("Ann", "15", wrap), ("Bo", "15", `["Stall", "Taco"]`)]
  write_file("day.json", day_for(`"minimum": 0, "delivery_fee": 0`, people))
  start_command("day.json")
}

test "a second Ctrl-C doesn't lose the bills" with scenarios {
  with_tool(() => {
    process = start_wrap_and_taco()
    wait(1500ms)
    process.signal(:int)
    wait(1s)
    process.signal(:int)
    expect process.wait_for_exit(1m) == 130
    expect process.stdout() == """
      Confirmed: Deli
        Name   Meal  Price   Fee   Bill  Limit
        Ann    Wrap  10.00  0.00  10.00  15.00
        Total        10.00  0.00  10.00

      IN DOUBT: Stall may be cooking this. Ask them before you order anything else.
        Name   Meal  Price   Fee  Bill  Limit
        Bo     Taco   5.00  0.00  5.00  15.00
        Total         5.00  0.00  5.00

      Lunch is confirmed for 1 of 2, and in doubt for 1.

      """
  })
}

// Signals the small day's run after a while, and then presses Ctrl-C after each of the gaps, for as
// long as it's running. Returns how it ended, and how long that took.
fn interrupted(
  thai: Str,
  first: unix.SignalKind,
  after: Duration,
  gaps: [Duration],
) -> (CommandResult, Duration) {
  write_file("day.json", small_day(thai))
  start = Clock.monotonic()
  process = start_command("day.json")
  wait(after)
  process.signal(first)
  for gap in gaps {
    if process.wait_for_exit(gap) is none { process.signal(:int) }
  }

  exit_code = process.wait_for_exit(1m) else panic("it should have ended")
  result = CommandResult { exit_code, stdout: process.stdout(), stderr: process.stderr() }
  (result, Clock.monotonic() - start)
}

test "once it's stopping, no number of Ctrl-Cs changes anything" (
  thai: stand_ins.Behavior,
  first: samples.Digit,
  after: samples.Digit,
  gaps: [samples.Digit; 4],
) with scenarios {
  sim.set_max_delay(0ms)
  signal: unix.SignalKind = [unix.SignalKind.int, :term, :hup][first % 3]
  time = 60ms * after + 5ms
  with_tool(() => {
    once = interrupted(thai.name, signal, time, [])
    expect once.0.stdout.contains("Lunch is confirmed for")
    expect once.0.stderr.count("Stopping:") == if once.0.exit_code > 128 { 1 } else { 0 }
    expect interrupted(thai.name, signal, time, gaps.map(gap => 110ms * gap)) == once
  })
}

test "a SIGTERM after Ctrl-C still gets the report, and is what the program ends by"
    with scenarios {
  with_tool(() => {
    process = start_wrap_and_taco()
    wait(1500ms)
    process.signal(:int)
    wait(1s)
    process.signal(:term)
    expect process.wait_for_exit(1m) == 143
    expect process.stdout().ends_with("Lunch is confirmed for 1 of 2, and in doubt for 1.\n")
  })
}

test "a signal is answered at once, with how long the kitchens may take" with scenarios {
  sim.set_max_delay(0ms)
  with_tool(() => {
    (result, _) = interrupted("reliable", each(:int, :term, :hup), 500ms, [])
    expect result.stderr.ends_with("""
       0.40s Thai holds 3 meals
       0.50s Stopping: waiting up to 3s for the kitchens. The report will follow.
       0.70s Thai had already confirmed

      """)
  })
}

test "a signal after the cutoff is answered too, and doesn't prolong the wait" with scenarios {
  sim.set_max_delay(0ms)
  with_tool(() => {
    (result, time) = interrupted("goes_quiet", :int, 11s, [1s])
    expect result.exit_code == 130 and time < 13100ms
    expect result.stderr.count("11.00s Stopping: ") == 1 and result.stdout.starts_with("IN DOUBT")
  })
}
