// These tests run the real main on a simulated machine. They cover its options and its output, and
// end_to_end/ has a file for each other topic.
import sim
import server/scenarios
import ./end_to_end/days { order_small_day }

pub fn with_tool(scene: fn()) { scenarios.run(main, autostart: false, scene) }

test "the report has the orders, the bills and why anyone went without" with scenarios {
  with_tool(() => {
    result = order_small_day()
    expect result.exit_code == 0
    expect result.stdout == """
      Confirmed: Thai
        Name   Meal     Price   Fee   Bill  Limit
        Ann    Curry    12.00  1.66  13.66  13.66
        Bo     Noodles  10.00  1.67  11.67  15.00
        Cy     Noodles  10.00  1.67  11.67  15.00
        Total           32.00  5.00  37.00

      Without lunch
        Di, with a limit of 11.00
          Feast from Deli: costs more than their limit
          Rolls from Thai: sold out
          Taco from Stall: the kitchen declined
          Noodles from Thai: over their limit with the delivery fee
          Wrap from Deli: too few others to reach the minimum
        Ed listed no meals

      Lunch is confirmed for 3 of 5.

      """
  })
}

test "the commentary follows each answer with the moves that it set off" with scenarios {
  sim.set_max_delay(0ms)
  with_tool(() => {
    expect order_small_day().stderr == """
       0.00s   Di: Feast from Deli -> Rolls from Thai
       0.20s Thai is short: 1 left of Curry, 0 left of Rolls
       0.20s   Bo: Curry from Thai -> Noodles from Thai
       0.20s   Di: Rolls from Thai -> Taco from Stall
       0.30s Stall declines to hold 1 meal
       0.30s   Di: Taco from Stall -> nothing
       0.40s Thai holds 3 meals
       0.60s Thai confirms 3 meals

      """
  })
}

test "an order that fell through isn't billed" with scenarios {
  with_tool(() => {
    printed = order_small_day(thai: each("backs_out", "silent")).stdout
    expect printed.starts_with("Confirmed: Deli") and not printed.contains("Confirmed: Thai")
    expect printed.ends_with("Lunch is confirmed for 3 of 5.\n")
  })
}

test "an order that may be cooking is reported as in doubt" with scenarios {
  with_tool(() => {
    result = order_small_day(thai: "goes_quiet")
    expect result.exit_code == 1 and result.stdout.starts_with("IN DOUBT: Thai")
    expect result.stdout.count("Ann") == 1
    expect result.stdout.ends_with("Lunch is confirmed for 0 of 5, and in doubt for 3.\n")
  })
}

test "the cutoff and the patience can be set" with scenarios {
  with_tool(() => {
    expect order_small_day("--cutoff 50ms").stdout
      .contains("Curry from Thai: it was too late to order")
    expect order_small_day("--patience 50ms").stdout
      .contains("Curry from Thai: the kitchen didn't answer")
    expect order_small_day("--cutoff 0s").exit_code == 2
  })
}

test "by default, a quiet kitchen gets ten seconds and then three more" with scenarios {
  sim.set_max_delay(0ms)
  with_tool(() => {
    start = Clock.monotonic()
    expect order_small_day(thai: "goes_quiet").exit_code == 1
    expect Clock.monotonic() - start == 13s
  })
}
