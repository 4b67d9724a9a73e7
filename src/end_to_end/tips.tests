// The --tip option, and the column that it adds to the bills.
import sim
import server/scenarios { CommandResult }
import ../main { with_tool }
import ../money { Usd }
import ./days { Day, Restaurant, dish, order_small_day, person }

fn three_meals(limits: [Usd; 3] = [20, 15, 30]) -> Day {
  Day {
    restaurants: [
      Restaurant {
        name: "Deli",
        minimum: 20,
        delivery_fee: 2.99,
        menu: [dish("Wrap", 10), dish("Soup", 6.50), dish("Steak", 18.25)],
      },
    ],
    people: [
      person("Ann", limits[0], ["Wrap"]),
      person("Bo", limits[1], ["Soup"]),
      person("Cy", limits[2], ["Steak"]),
    ],
  }
}

test "each bill has a tip on its meal, and the total has them all" with scenarios {
  day = three_meals()
  with_tool(() => {
    result = day.order("--tip 15")
    expect result.exit_code == 0
    expect result.stdout == """
      Confirmed: Deli
        Name   Meal   Price   Fee   Tip   Bill  Limit
        Ann    Wrap   10.00  1.00  1.50  12.50  20.00
        Bo     Soup    6.50  1.00  0.98   8.48  15.00
        Cy     Steak  18.25  0.99  2.74  21.98  30.00
        Total         34.75  2.99  5.22  42.96

      Lunch is confirmed for 3 of 3.

      """
  })
}

test "with no tip, there's no column for it" with scenarios {
  day = three_meals()
  with_tool(() => {
    result = day.order(each("--tip 0", ""))
    expect result.exit_code == 0
    expect result.stdout == """
      Confirmed: Deli
        Name   Meal   Price   Fee   Bill  Limit
        Ann    Wrap   10.00  1.00  11.00  20.00
        Bo     Soup    6.50  1.00   7.50  15.00
        Cy     Steak  18.25  0.99  19.24  30.00
        Total         34.75  2.99  37.74

      Lunch is confirmed for 3 of 3.

      """
  })
}

test "a tip that isn't a whole number from 0 to 100 is refused" with scenarios {
  (percent, problem) = each(
    ("101", "--tip: must be a whole number from 0 to 100"),
    ("-1", "--tip: must be a whole number from 0 to 100"),
    ("12.5", "--tip has to be an integer"),
    ("15%", "--tip has to be an integer"),
  )
  with_tool(() => {
    expect three_meals().order("--tip {percent}")
      == CommandResult { exit_code: 2, stderr: "lunch: {problem} (see --help)\n" }
  })
}

test "a tip never takes anyone over their limit, or costs them their meal" with scenarios {
  day = three_meals(limits: [11, 8.47, 21.98])
  with_tool(() => {
    result = day.order("--tip 15")
    expect result.exit_code == 0
    expect result.stdout == """
      Confirmed: Deli
        Name   Meal   Price   Fee   Tip   Bill  Limit
        Ann    Wrap   10.00  1.00  0.00  11.00  11.00
        Bo     Soup    6.50  1.00  0.97   8.47   8.47
        Cy     Steak  18.25  0.99  2.74  21.98  21.98
        Total         34.75  2.99  3.71  41.45

      Lunch is confirmed for 3 of 3.

      """
  })
}

test "a tip is paid in full, in part or not at all, as each limit allows" with scenarios {
  day = Day {
    restaurants: [
      Restaurant { name: "Deli", minimum: 30, delivery_fee: 3, menu: [dish("Wrap", 10)] },
    ],
    people: [person("Ann", 20, ["Wrap"]), person("Bo", 12, ["Wrap"]), person("Cy", 11, ["Wrap"])],
  }

  with_tool(() => {
    result = day.order("--tip 20")
    expect result.exit_code == 0
    expect result.stdout == """
      Confirmed: Deli
        Name   Meal  Price   Fee   Tip   Bill  Limit
        Ann    Wrap  10.00  1.00  2.00  13.00  20.00
        Bo     Wrap  10.00  1.00  1.00  12.00  12.00
        Cy     Wrap  10.00  1.00  0.00  11.00  11.00
        Total        30.00  3.00  3.00  36.00

      Lunch is confirmed for 3 of 3.

      """
  })
}

test "each tip is rounded by itself" with scenarios {
  day = Day {
    restaurants: [
      Restaurant {
        name: "Deli",
        menu: [dish("Wrap", 8.45), dish("Soup", 8.44), dish("Mint", 0.04)],
      },
    ],
    people: [
      person("Ann", 15, ["Wrap"]),
      person("Bo", 15, ["Wrap"]),
      person("Cy", 15, ["Wrap"]),
      person("Di", 15, ["Soup"]),
      person("Ed", 15, ["Mint"]),
    ],
  }

  with_tool(() => {
    result = day.order("--tip 10")
    expect result.exit_code == 0
    expect result.stdout == """
      Confirmed: Deli
        Name   Meal  Price   Fee   Tip   Bill  Limit
        Ann    Wrap   8.45  0.00  0.85   9.30  15.00
        Bo     Wrap   8.45  0.00  0.85   9.30  15.00
        Cy     Wrap   8.45  0.00  0.85   9.30  15.00
        Di     Soup   8.44  0.00  0.84   9.28  15.00
        Ed     Mint   0.04  0.00  0.00   0.04  15.00
        Total        33.83  0.00  3.39  37.22

      Lunch is confirmed for 5 of 5.

      """
  })
}

test "a tip doesn't count toward a minimum" with scenarios {
  day = Day {
    restaurants: [
      Restaurant { name: "Grill", minimum: 20, delivery_fee: 1, menu: [dish("Burger", 19)] },
      Restaurant { name: "Deli", delivery_fee: 2, menu: [dish("Wrap", 10)] },
      Restaurant { name: "Sushi", minimum: 15, menu: [dish("Roll", 14)] },
    ],
    people: [person("Ann", 30, ["Burger", "Wrap"]), person("Bo", 30, ["Roll"])],
  }

  with_tool(() => {
    result = day.order("--tip 20")
    expect result.exit_code == 0
    expect result.stdout == """
      Confirmed: Deli
        Name   Meal  Price   Fee   Tip   Bill  Limit
        Ann    Wrap  10.00  2.00  2.00  14.00  30.00
        Total        10.00  2.00  2.00  14.00

      Without lunch
        Bo, with a limit of 30.00
          Roll from Sushi: too few others to reach the minimum

      Lunch is confirmed for 1 of 2.

      """
  })
}

test "an order in doubt shows its tips" with scenarios {
  day = Day {
    restaurants: [
      Restaurant { name: "Deli", delivery_fee: 2, menu: [dish("Wrap", 10)] },
      Restaurant {
        name: "Stall",
        delivery_fee: 1.50,
        behavior: "goes_quiet",
        menu: [dish("Taco", 9)],
      },
    ],
    people: [person("Ann", 25, ["Wrap"]), person("Bo", 25, ["Taco"])],
  }

  with_tool(() => {
    result = day.order("--tip 100 --cutoff 2s --patience 400ms")
    expect result.exit_code == 1
    expect result.stdout == """
      Confirmed: Deli
        Name   Meal  Price   Fee    Tip   Bill  Limit
        Ann    Wrap  10.00  2.00  10.00  22.00  25.00
        Total        10.00  2.00  10.00  22.00

      IN DOUBT: Stall may be cooking this. Ask them before you order anything else.
        Name   Meal  Price   Fee   Tip   Bill  Limit
        Bo     Taco   9.00  1.50  9.00  19.50  25.00
        Total         9.00  1.50  9.00  19.50

      Lunch is confirmed for 1 of 2, and in doubt for 1.

      """
  })
}

// Ann and Bo order from Deli, which behaves as given, and Cy is added once Stall has backed out.
fn added_soup(behavior: Text, limits: [Usd; 3] = [20, 20, 20]) -> Day {
  Day {
    restaurants: [
      Restaurant {
        name: "Deli",
        minimum: 20,
        delivery_fee: 2,
        takes_additions: true,
        behavior,
        menu: [dish("Wrap", 10), dish("Soup", 6.50)],
      },
      Restaurant { name: "Stall", delay_ms: 200, behavior: "backs_out", menu: [dish("Taco", 9)] },
    ],
    people: [
      person("Ann", limits[0], ["Wrap"]),
      person("Bo", limits[1], ["Wrap"]),
      person("Cy", limits[2], ["Taco", "Soup"]),
    ],
  }
}

test "someone who was added later tips like everyone else" with scenarios {
  day = added_soup("reliable")
  with_tool(() => {
    result = day.order("--tip 18")
    expect result.exit_code == 0
    expect result.stdout == """
      Confirmed: Deli
        Name   Meal  Price   Fee   Tip   Bill  Limit
        Ann    Wrap  10.00  0.67  1.80  12.47  20.00
        Bo     Wrap  10.00  0.67  1.80  12.47  20.00
        Cy     Soup   6.50  0.66  1.17   8.33  20.00
        Total        26.50  2.00  4.77  33.27
        Added later: Cy

      Lunch is confirmed for 3 of 3.

      """
  })
}

test "an addition in doubt shows its tips" with scenarios {
  day = added_soup("quiet_on_addition")
  with_tool(() => {
    result = day.order("--tip 18 --cutoff 2s --patience 400ms")
    expect result.exit_code == 1
    expect result.stdout == """
      Confirmed: Deli
        Name   Meal  Price   Fee   Tip   Bill  Limit
        Ann    Wrap  10.00  1.00  1.80  12.80  20.00
        Bo     Wrap  10.00  1.00  1.80  12.80  20.00
        Total        20.00  2.00  3.60  25.60

      IN DOUBT: Deli may have added this to its order. Ask them before you order anything else.
        Name   Meal  Price   Fee   Tip  Bill  Limit
        Cy     Soup   6.50  0.00  1.17  7.67  20.00
        Total         6.50  0.00  1.17  7.67

      Lunch is confirmed for 2 of 3, and in doubt for 1.

      """
  })
}

test "a tip is cut to fit beside the share of the fee that its row shows" with scenarios {
  options = "--tip 100 --cutoff 2s --patience 400ms"
  limits: [Usd; 3] = [11, 30, 9]
  with_tool(() => {
    added = added_soup("reliable", limits).order(options).stdout
    expect added.contains("Ann    Wrap  10.00  0.67   0.33  11.00  11.00")
    expect added.contains("Cy     Soup   6.50  0.66   1.84   9.00   9.00")

    in_doubt = added_soup("quiet_on_addition", limits).order(options).stdout
    expect in_doubt.contains("Ann    Wrap  10.00  1.00   0.00  11.00  11.00")
    expect in_doubt.contains("Cy     Soup   6.50  0.00  2.50  9.00   9.00")
  })
}

test "a tip changes nothing that's said to the kitchens, and moves nobody" with scenarios {
  sim.set_max_delay(0ms)
  thai = each("reliable", "backs_out", "flaky", "goes_quiet")
  with_tool(() => {
    (plain, tipped) = (order_small_day("", thai), order_small_day("--tip 100", thai))
    expect tipped.stderr == plain.stderr and tipped.exit_code == plain.exit_code
  })
}
