// These tests run the real main on a simulated machine.
import sim
import server/scenarios { CommandResult, run_command, start_command, wait, write_file }

const day: [u8] = embed "../test/small.json"

fn with_tool(scene: fn()) { scenarios.run(main, autostart: false, scene) }

// Runs the command on the small day, with Thai's kitchen behaving as given.
fn order(options: Str, thai: Str = "reliable") -> CommandResult {
  run_command("- {options}", input: day.utf8_lossy().replace("reliable", thai))
}

test "the report has the orders, the bills and why anyone went without" with scenarios {
  with_tool(() => {
    result = order("")
    expect result.exit_code == 0
    expect result.stdout == """
      Confirmed: Thai
        Name   Meal     Price   Fee   Bill  Limit
        Ann    Curry    12.00  1.66  13.66  13.66
        Bo     Noodles  10.00  1.67  11.67  15.00
        Cy     Noodles  10.00  1.67  11.67  15.00
        Total           32.00  5.00  37.00

      Without lunch
        Di, with a limit of 11.00
          Feast from Deli: costs more than their limit
          Rolls from Thai: sold out
          Taco from Stall: the kitchen declined
          Noodles from Thai: over their limit with the delivery fee
          Wrap from Deli: too few others to reach the minimum
        Ed listed no meals

      Lunch is confirmed for 3 of 5.

      """
  })
}

test "the commentary follows each answer with the moves that it set off" with scenarios {
  sim.set_max_delay(0ms)
  with_tool(() => {
    expect order("").stderr == """
       0.00s   Di: Feast from Deli -> Rolls from Thai
       0.20s Thai is short: 1 left of Curry, 0 left of Rolls
       0.20s   Bo: Curry from Thai -> Noodles from Thai
       0.20s   Di: Rolls from Thai -> Taco from Stall
       0.30s Stall declines to hold 1 meal
       0.30s   Di: Taco from Stall -> nothing
       0.40s Thai holds 3 meals
       0.60s Thai confirms 3 meals

      """
  })
}

test "an order that fell through isn't billed" with scenarios {
  with_tool(() => {
    printed = order("", each("backs_out", "silent")).stdout
    expect printed.starts_with("Confirmed: Deli") and not printed.contains("Confirmed: Thai")
    expect printed.ends_with("Lunch is confirmed for 3 of 5.\n")
  })
}

test "an order that may be cooking is reported as in doubt" with scenarios {
  with_tool(() => {
    result = order("", "goes_quiet")
    expect result.exit_code == 1 and result.stdout.starts_with("IN DOUBT: Thai")
    expect result.stdout.count("Ann") == 1
    expect result.stdout.ends_with("Lunch is confirmed for 0 of 5, and in doubt for 3.\n")
  })
}

test "the cutoff and the patience can be set" with scenarios {
  with_tool(() => {
    expect order("--cutoff 50ms").stdout.contains("Curry from Thai: it was too late to order")
    expect order("--patience 50ms").stdout.contains("Curry from Thai: the kitchen didn't answer")
    expect order("--cutoff 0s").exit_code == 2
  })
}

test "Ctrl-C releases what's held, and still reports what was confirmed" with scenarios {
  sim.set_max_delay(0ms)
  (time, last_answer, fed) =
    each((350ms, "Thai releases its cart", 0), (500ms, "Thai had already confirmed", 3))
  with_tool(() => {
    write_file("day.json", day)
    process = start_command("day.json")
    wait(time)
    process.signal(:int)
    expect process.wait_for_exit(1m) == 130
    expect process.stderr().ends_with("{last_answer}\n")
    expect process.stdout().ends_with("Lunch is confirmed for {fed} of 5.\n")
  })
}

test "a bad file is refused" with scenarios {
  with_tool(() => {
    expect run_command("x")
      == CommandResult { exit_code: 2, stderr: "lunch: \"x\": no such file or folder\n" }
    expect run_command("-", input: day.utf8_lossy().replace("Bo", "Ann"))
      == CommandResult { exit_code: 2, stderr: "lunch: two people are named Ann\n" }
  })
}
