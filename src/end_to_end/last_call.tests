// Days on which people are still moving at the last call.
import sim
import server/scenarios
import ../main { with_tool }
import ./days { Day, Restaurant, dish, person, pizza }

fn closed_grill(delay_ms: Int) -> Restaurant {
  Restaurant { name: "Grill", delay_ms, behavior: "closed", menu: [dish("Burger", 10)] }
}

fn closed_stall(delay_ms: Int) -> Restaurant {
  Restaurant { name: "Stall", delay_ms, behavior: "closed", menu: [dish("Taco", 10)] }
}

test "a cart that's held after the last call is confirmed, though someone else has come"
    with scenarios {
  day = Day {
    restaurants: [
      Restaurant { name: "Deli", delay_ms: 800, menu: [dish("Wrap", 10)] },
      closed_grill(delay_ms: 500),
      closed_stall(delay_ms: 600),
    ],
    people: [
      person("Ann", 20, ["Wrap"]),
      person("Bo", 20, ["Burger", "Wrap"]),
      person("Cy", 20, ["Burger", "Taco", "Wrap"]),
    ],
  }

  with_tool(() => {
    result = day.order("--cutoff 2s")
    expect result.exit_code == 0
    expect result.stdout == """
      Confirmed: Deli
        Name   Meal  Price   Fee   Bill  Limit
        Ann    Wrap  10.00  0.00  10.00  20.00
        Bo     Wrap  10.00  0.00  10.00  20.00
        Total        20.00  0.00  20.00

      Without lunch
        Cy, with a limit of 20.00
          Burger from Grill: the kitchen declined
          Taco from Stall: the kitchen declined
          Wrap from Deli: it was too late to order

      Lunch is confirmed for 2 of 3.

      """
  })
}

test "someone who came while a cart was being held is added to its order" with scenarios {
  day = Day {
    restaurants: [
      Restaurant {
        name: "Deli",
        minimum: 20,
        delivery_fee: 2,
        takes_additions: true,
        delay_ms: 700,
        menu: [dish("Wrap", 10)],
      },
      closed_grill(delay_ms: 2100),
      closed_stall(delay_ms: 2450),
    ],
    people: [
      person("Ann", 20, ["Wrap"]),
      person("Bo", 20, ["Wrap"]),
      person("Cy", 20, ["Burger", "Wrap"]),
      person("Di", 20, ["Taco", "Wrap"]),
    ],
  }

  with_tool(() => {
    result = day.order("--cutoff 5s --patience 4s")
    expect result.exit_code == 0
    expect result.stdout == """
      Confirmed: Deli
        Name   Meal  Price   Fee   Bill  Limit
        Ann    Wrap  10.00  0.50  10.50  20.00
        Bo     Wrap  10.00  0.50  10.50  20.00
        Cy     Wrap  10.00  0.50  10.50  20.00
        Di     Wrap  10.00  0.50  10.50  20.00
        Total        40.00  2.00  42.00
        Added later: Di

      Lunch is confirmed for 4 of 4.

      """
  })
}

test "a trickle of newcomers doesn't keep a cart from being confirmed" with scenarios {
  sim.set_max_delay(0ms)

  // Each answer from Grill sends one more person to Deli, and Deli is slower.
  sold_out = List.filled_by(12, at => "D{at}")
  day = Day {
    restaurants: [
      Restaurant { name: "Deli", delay_ms: 900, menu: [dish("Wrap", 10)] },
      Restaurant {
        name: "Grill",
        delay_ms: 800,
        menu: sold_out.map(name => dish(name, 10, stock: 0)),
      },
    ],
    people: List.filled_by(30, at => person("P{at}", 20, sold_out[..max(at - 17, 0)] + ["Wrap"])),
  }

  with_tool(() => {
    // The last two only get to Deli after 8.1 s, and an order there takes 1.8 s.
    expect day.order().stdout.ends_with("Lunch is confirmed for 28 of 30.\n")
  })
}

// Deli is being asked to hold Bo's Wrap and Cy's Soup when Grill sends Ann there, and there's no
// time to ask it again.
fn newcomer_during_hold(deli_ms: Int, grill_ms: Int) -> Day {
  Day {
    restaurants: [
      Restaurant {
        name: "Deli",
        delay_ms: deli_ms,
        menu: [dish("Wrap", 10, stock: 1), dish("Soup", 6)],
      },
      closed_grill(delay_ms: grill_ms),
      pizza,
    ],
    people: [
      person("Ann", 20, ["Burger", "Wrap"]),
      person("Bo", 20, ["Wrap", "Slice"]),
      person("Cy", 20, ["Wrap", "Soup"]),
    ],
  }
}

test "after the last call, a newcomer doesn't break up a cart that's being held" with scenarios {
  (day, cutoff) = each(
    (newcomer_during_hold(deli_ms: 1500, grill_ms: 2200), "4s"),
    (newcomer_during_hold(deli_ms: 1600, grill_ms: 2850), "5s"),
  )
  with_tool(() => {
    result = day.order("--cutoff {cutoff} --patience 4s")
    expect result.exit_code == 0
    expect result.stdout == """
      Confirmed: Deli
        Name   Meal  Price   Fee   Bill  Limit
        Bo     Wrap  10.00  0.00  10.00  20.00
        Cy     Soup   6.00  0.00   6.00  20.00
        Total        16.00  0.00  16.00

      Without lunch
        Ann, with a limit of 20.00
          Burger from Grill: the kitchen declined
          Wrap from Deli: sold out

      Lunch is confirmed for 2 of 3.

      """
  })
}

test "at the last call, a held cart doesn't wait for an unanswered hold that it spoils"
    with scenarios {
  // Ann comes just before the last call, so she takes Bo's Wrap, and his Slice is held at once.
  day = newcomer_during_hold(deli_ms: 1500, grill_ms: 1800)
  with_tool(() => {
    result = day.order("--cutoff 4s --patience 4s")
    expect result.exit_code == 0
    expect result.stdout == """
      Confirmed: Pizza
        Name   Meal   Price   Fee  Bill  Limit
        Bo     Slice   5.00  0.00  5.00  20.00
        Total          5.00  0.00  5.00

      Without lunch
        Ann, with a limit of 20.00
          Burger from Grill: the kitchen declined
          Wrap from Deli: it was too late to order
        Cy, with a limit of 20.00
          Wrap from Deli: it was too late to order
          Soup from Deli: it was too late to order

      Lunch is confirmed for 1 of 3.

      """
  })
}
