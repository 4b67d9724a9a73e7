// Latecomers who are added to an order that has already gone in.
import sim
import server/scenarios
import ../main { with_tool }
import ./days { Day, Restaurant, dish, person, pizza, sushi_backs_out }

const deli_with_additions = Restaurant {
  name: "Deli",
  minimum: 20,
  delivery_fee: 2,
  takes_additions: true,
  menu: [dish("Wrap", 10)],
}

test "a latecomer is added to the order, and its one fee is split again" with scenarios {
  day = Day {
    restaurants: [deli_with_additions, sushi_backs_out],
    people: [
      person("Ann", 15, ["Bento", "Wrap"]),
      person("Bo", 15, ["Wrap"]),
      person("Cy", 15, ["Wrap"]),
    ],
  }

  with_tool(() => {
    result = day.order()
    expect result.exit_code == 0
    expect result.stdout == """
      Confirmed: Deli
        Name   Meal  Price   Fee   Bill  Limit
        Ann    Wrap  10.00  0.67  10.67  15.00
        Bo     Wrap  10.00  0.67  10.67  15.00
        Cy     Wrap  10.00  0.66  10.66  15.00
        Total        30.00  2.00  32.00
        Added later: Ann

      Lunch is confirmed for 3 of 3.

      """
  })
}

test "people who can only afford an addition together are added together" with scenarios {
  day = Day {
    restaurants: [Restaurant { ..deli_with_additions, delivery_fee: 6 }, sushi_backs_out],
    people: [
      person("Ann", 15, ["Wrap"]),
      person("Bo", 15, ["Wrap"]),
      person("Cy", 11.50, ["Bento", "Wrap"]),
      person("Di", 11.50, ["Bento", "Wrap"]),
      person("Ed", 11.19, ["Bento", "Wrap"]),
    ],
  }

  with_tool(() => {
    result = day.order()
    expect result.exit_code == 0
    expect result.stdout == """
      Confirmed: Deli
        Name   Meal  Price   Fee   Bill  Limit
        Ann    Wrap  10.00  1.50  11.50  15.00
        Bo     Wrap  10.00  1.50  11.50  15.00
        Cy     Wrap  10.00  1.50  11.50  11.50
        Di     Wrap  10.00  1.50  11.50  11.50
        Total        40.00  6.00  46.00
        Added later: Cy, Di

      Without lunch
        Ed, with a limit of 11.19
          Bento from Sushi: the kitchen declined
          Wrap from Deli: over their limit with the delivery fee

      Lunch is confirmed for 4 of 5.

      """
  })
}

test "an addition follows the rules on stock and missed answers" with scenarios {
  day = Day {
    restaurants: [
      Restaurant {
        name: "Deli",
        minimum: 10,
        delivery_fee: 6,
        takes_additions: true,
        behavior: "flaky",
        menu: [dish("Wrap", 10, stock: 3), dish("Soup", 6)],
      },
      sushi_backs_out,
    ],
    people: [
      person("Ann", 15, ["Wrap"]),
      person("Bo", 15, ["Wrap"]),
      person("Cy", 15, ["Bento", "Wrap", "Soup"]),
      person("Di", 15, ["Bento", "Wrap", "Soup"]),
      person("Ed", 15, ["Bento", "Wrap"]),
    ],
  }

  with_tool(() => {
    result = day.order("--patience 300ms")
    expect result.exit_code == 0
    expect result.stdout == """
      Confirmed: Deli
        Name   Meal  Price   Fee   Bill  Limit
        Ann    Wrap  10.00  1.50  11.50  15.00
        Bo     Wrap  10.00  1.50  11.50  15.00
        Cy     Wrap  10.00  1.50  11.50  15.00
        Di     Soup   6.00  1.50   7.50  15.00
        Total        36.00  6.00  42.00
        Added later: Cy, Di

      Without lunch
        Ed, with a limit of 15.00
          Bento from Sushi: the kitchen declined
          Wrap from Deli: sold out

      Lunch is confirmed for 4 of 5.

      """
  })
}

test "an order takes one addition after another" with scenarios {
  day = Day {
    restaurants: [
      Restaurant {
        ..deli_with_additions,
        delivery_fee: 2.99,
        delay_ms: 200,
        driver_leaves_ms: 60_000,
      },
      sushi_backs_out,
      Restaurant { name: "Stall", behavior: "backs_out", menu: [dish("Taco", 5)] },
      pizza,
    ],
    people: [
      person("Ann", 15, ["Wrap"]),
      person("Bo", 15, ["Wrap"]),
      person("Cy", 15, ["Bento", "Taco", "Wrap", "Slice"]),
      person("Di", 15, ["Bento", "Wrap", "Slice"]),
    ],
  }

  with_tool(() => {
    result = day.order()
    expect result.exit_code == 0
    expect result.stdout == """
      Confirmed: Deli
        Name   Meal  Price   Fee   Bill  Limit
        Ann    Wrap  10.00  0.75  10.75  15.00
        Bo     Wrap  10.00  0.75  10.75  15.00
        Cy     Wrap  10.00  0.75  10.75  15.00
        Di     Wrap  10.00  0.74  10.74  15.00
        Total        40.00  2.99  42.99
        Added later: Cy, Di

      Lunch is confirmed for 4 of 4.

      """
  })
}

test "once the driver has left, latecomers make a second order" with scenarios {
  day = Day {
    restaurants: [Restaurant { ..deli_with_additions, driver_leaves_ms: 0 }, sushi_backs_out],
    people: [
      person("Ann", 15, ["Wrap"]),
      person("Bo", 15, ["Wrap"]),
      person("Cy", 15, ["Bento", "Wrap"]),
      person("Di", 15, ["Bento", "Wrap"]),
    ],
  }

  with_tool(() => {
    result = day.order()
    expect result.exit_code == 0
    expect result.stdout == """
      Confirmed: Deli
        Name   Meal  Price   Fee   Bill  Limit
        Ann    Wrap  10.00  1.00  11.00  15.00
        Bo     Wrap  10.00  1.00  11.00  15.00
        Total        20.00  2.00  22.00

      Confirmed: Deli
        Name   Meal  Price   Fee   Bill  Limit
        Cy     Wrap  10.00  1.00  11.00  15.00
        Di     Wrap  10.00  1.00  11.00  15.00
        Total        20.00  2.00  22.00

      Lunch is confirmed for 4 of 4.

      """
  })
}

test "latecomers who can't be added or make a second order move on" with scenarios {
  day = Day {
    restaurants: [
      Restaurant {
        name: "Deli",
        minimum: 30,
        delivery_fee: 3,
        takes_additions: true,
        driver_leaves_ms: 0,
        menu: [dish("Wrap", 15), dish("Soup", 6)],
      },
      sushi_backs_out,
      pizza,
    ],
    people: [
      person("Ann", 20, ["Wrap"]),
      person("Bo", 20, ["Wrap"]),
      person("Cy", 15, ["Bento", "Soup", "Slice"]),
      person("Di", 15, ["Bento", "Soup"]),
    ],
  }

  with_tool(() => {
    result = day.order()
    expect result.exit_code == 0
    expect result.stdout == """
      Confirmed: Deli
        Name   Meal  Price   Fee   Bill  Limit
        Ann    Wrap  15.00  1.50  16.50  20.00
        Bo     Wrap  15.00  1.50  16.50  20.00
        Total        30.00  3.00  33.00

      Confirmed: Pizza
        Name   Meal   Price   Fee  Bill  Limit
        Cy     Slice   5.00  0.00  5.00  15.00
        Total          5.00  0.00  5.00

      Without lunch
        Di, with a limit of 15.00
          Bento from Sushi: the kitchen declined
          Soup from Deli: its order was already placed, and a second one couldn't be made

      Lunch is confirmed for 3 of 4.

      """
  })
}

test "an addition in doubt leaves its order's bills as they were" with scenarios {
  day = Day {
    restaurants: [
      Restaurant { ..deli_with_additions, behavior: "quiet_on_addition" },
      sushi_backs_out,
      pizza,
    ],
    people: [
      person("Ann", 15, ["Wrap"]),
      person("Bo", 15, ["Wrap"]),
      person("Cy", 15, ["Bento", "Wrap", "Slice"]),
    ],
  }

  with_tool(() => {
    result = day.order("--cutoff 3s --patience 300ms")
    expect result.exit_code == 1
    expect result.stdout == """
      Confirmed: Deli
        Name   Meal  Price   Fee   Bill  Limit
        Ann    Wrap  10.00  1.00  11.00  15.00
        Bo     Wrap  10.00  1.00  11.00  15.00
        Total        20.00  2.00  22.00

      IN DOUBT: Deli may have added this to its order. Ask them before you order anything else.
        Name   Meal  Price   Fee   Bill  Limit
        Cy     Wrap  10.00  0.00  10.00  15.00
        Total        10.00  0.00  10.00

      Lunch is confirmed for 2 of 3, and in doubt for 1.

      """
  })
}

test "people wait for an unanswered order only until its kitchen is dropped" with scenarios {
  day = Day {
    restaurants: [
      Restaurant { ..deli_with_additions, behavior: "goes_quiet" },
      sushi_backs_out,
      pizza,
    ],
    people: [
      person("Ann", 15, ["Wrap"]),
      person("Bo", 15, ["Wrap"]),
      person("Cy", 15, ["Bento", "Wrap", "Slice"]),
    ],
  }

  with_tool(() => {
    result = day.order("--cutoff 3s --patience 300ms")
    expect result.exit_code == 1
    expect result.stdout == """
      IN DOUBT: Deli may be cooking this. Ask them before you order anything else.
        Name   Meal  Price   Fee   Bill  Limit
        Ann    Wrap  10.00  1.00  11.00  15.00
        Bo     Wrap  10.00  1.00  11.00  15.00
        Total        20.00  2.00  22.00

      Confirmed: Pizza
        Name   Meal   Price   Fee  Bill  Limit
        Cy     Slice   5.00  0.00  5.00  15.00
        Total          5.00  0.00  5.00

      Lunch is confirmed for 1 of 3, and in doubt for 2.

      """
  })
}

// What Deli says after its first order, when Bo and Cy come late and there's one Wrap left.
fn told_of_addition(
  options: Str = "",
  driver_leaves_ms: Int? = none,
  behavior: Text? = none,
) -> List<Text> {
  day = Day {
    restaurants: [
      Restaurant {
        name: "Deli",
        delivery_fee: 2,
        takes_additions: true,
        delay_ms: 100,
        driver_leaves_ms,
        behavior,
        menu: [dish("Wrap", 10, stock: 2)],
      },
      sushi_backs_out,
    ],
    people: [
      person("Ann", 15, ["Wrap"]),
      person("Bo", 15, ["Bento", "Wrap"]),
      person("Cy", 15, ["Bento", "Wrap"]),
    ],
  }

  said = day.order(options).stderr.lines().filter_map(line => line.cut_text("s Deli ").1)
  expect said[..2] == ["holds 1 meal", "confirms 1 meal"]
  said[2..].map(line => "{line}")
}

test "the commentary calls an addition an addition" with scenarios {
  sim.set_max_delay(0ms)
  short = "is short for an addition: 1 left of Wrap"
  held = "holds an addition of 1 meal"
  with_tool(() => {
    expect told_of_addition() == [short, held, "confirms an addition of 1 meal"]
    expect told_of_addition(driver_leaves_ms: 0)[0] == "declines to hold an addition of 2 meals"
    expect told_of_addition(driver_leaves_ms: 250)[2] == "declines to confirm an addition of 1 meal"
    expect told_of_addition("--cutoff 350ms") == [short, "releases its addition"]
    expect told_of_addition("--cutoff 450ms") == [short, held, "had already confirmed its addition"]

    quiet = told_of_addition(behavior: "quiet_on_addition")
    expect quiet[2] == "didn't answer when asked to confirm an addition of 1 meal"
    expect quiet.last() == "didn't answer when asked to release its addition"
  })
}
