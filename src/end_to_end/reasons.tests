// Why someone went without lunch.
import server/scenarios
import ../main { with_tool }
import ./days { Day, Restaurant, dish, person, stall_goes_quiet, sushi_backs_out }

test "someone who missed an order with an hour to go isn't told that it was too late"
    with scenarios {
  day = Day {
    restaurants: [
      Restaurant { name: "Deli", minimum: 20, delivery_fee: 2, menu: [dish("Wrap", 10)] },
      sushi_backs_out,
      stall_goes_quiet,  // Nobody lists it, so it mustn't make any difference.
    ],
    people: [
      person("Ann", 15, ["Wrap"]),
      person("Bo", 15, ["Wrap"]),
      person("Cy", 15, ["Bento", "Wrap"]),
    ],
  }

  with_tool(() => {
    result = day.order("--cutoff 1h")
    expect result.exit_code == 0
    expect result.stdout == """
      Confirmed: Deli
        Name   Meal  Price   Fee   Bill  Limit
        Ann    Wrap  10.00  1.00  11.00  15.00
        Bo     Wrap  10.00  1.00  11.00  15.00
        Total        20.00  2.00  22.00

      Without lunch
        Cy, with a limit of 15.00
          Bento from Sushi: the kitchen declined
          Wrap from Deli: its order was already placed, and a second one couldn't be made

      Lunch is confirmed for 2 of 3.

      """
  })
}

test "only someone who could have paid their share is told that they missed the order"
    with scenarios {
  day = Day {
    restaurants: [
      Restaurant { name: "Deli", delivery_fee: 6, menu: [dish("Wrap", 10)] },
      sushi_backs_out,
    ],
    people: [
      person("Ann", 15, ["Wrap"]),
      person("Bo", 15, ["Wrap"]),
      person("Cy", 12, ["Bento", "Wrap"]),
      person("Di", 11.99, ["Bento", "Wrap"]),
    ],
  }

  with_tool(() => {
    result = day.order()
    expect result.exit_code == 0
    expect result.stdout == """
      Confirmed: Deli
        Name   Meal  Price   Fee   Bill  Limit
        Ann    Wrap  10.00  3.00  13.00  15.00
        Bo     Wrap  10.00  3.00  13.00  15.00
        Total        20.00  6.00  26.00

      Without lunch
        Cy, with a limit of 12.00
          Bento from Sushi: the kitchen declined
          Wrap from Deli: its order was already placed, and a second one couldn't be made
        Di, with a limit of 11.99
          Bento from Sushi: the kitchen declined
          Wrap from Deli: over their limit with the delivery fee

      Lunch is confirmed for 2 of 4.

      """
  })
}

test "waiting until the cutoff for a quiet kitchen makes nobody else too late" with scenarios {
  day = Day {
    restaurants: [
      Restaurant { name: "Deli", minimum: 20, delivery_fee: 2, menu: [dish("Wrap", 10)] },
      sushi_backs_out,
      stall_goes_quiet,
    ],
    people: [
      person("Ann", 15, ["Wrap"]),
      person("Bo", 15, ["Wrap"]),
      person("Cy", 15, ["Bento", "Wrap"]),
      person("Di", 15, ["Taco"]),
    ],
  }

  with_tool(() => {
    result = day.order("--cutoff 2s --patience 300ms")
    expect result.exit_code == 1
    expect result.stdout == """
      Confirmed: Deli
        Name   Meal  Price   Fee   Bill  Limit
        Ann    Wrap  10.00  1.00  11.00  15.00
        Bo     Wrap  10.00  1.00  11.00  15.00
        Total        20.00  2.00  22.00

      IN DOUBT: Stall may be cooking this. Ask them before you order anything else.
        Name   Meal  Price   Fee  Bill  Limit
        Di     Taco   5.00  0.00  5.00  15.00
        Total         5.00  0.00  5.00

      Without lunch
        Cy, with a limit of 15.00
          Bento from Sushi: the kitchen declined
          Wrap from Deli: its order was already placed, and a second one couldn't be made

      Lunch is confirmed for 2 of 4, and in doubt for 1.

      """
  })
}

test "people whose cart the cutoff stopped are told that it was too late" with scenarios {
  day = Day {
    restaurants: [
      Restaurant {
        name: "Deli",
        minimum: 20,
        delivery_fee: 2,
        delay_ms: 1500,
        menu: [dish("Wrap", 10)],
      },
    ],
    people: [person("Ann", 15, ["Wrap"]), person("Bo", 15, ["Wrap"])],
  }

  with_tool(() => {
    result = day.order("--cutoff 500ms --patience 3s")
    expect result.exit_code == 0
    expect result.stdout == """
      Without lunch
        Ann, with a limit of 15.00
          Wrap from Deli: it was too late to order
        Bo, with a limit of 15.00
          Wrap from Deli: it was too late to order

      Lunch is confirmed for 0 of 2.

      """
  })
}

test "someone who can't pay their share of a cart that reached its minimum is told so"
    with scenarios {
  day = Day {
    restaurants: [
      Restaurant { name: "Deli", minimum: 20, delivery_fee: 6, menu: [dish("Wrap", 10)] },
    ],
    people: [person("Ann", 12, ["Wrap"]), person("Bo", 20, ["Wrap"])],
  }

  with_tool(() => {
    result = day.order()
    expect result.exit_code == 0
    expect result.stdout == """
      Without lunch
        Ann, with a limit of 12.00
          Wrap from Deli: over their limit with the delivery fee
        Bo, with a limit of 20.00
          Wrap from Deli: too few others to reach the minimum

      Lunch is confirmed for 0 of 2.

      """
  })
}

test "someone who can't afford the dish doesn't count toward the minimum" with scenarios {
  day = Day {
    restaurants: [
      Restaurant { name: "Deli", minimum: 20.01, delivery_fee: 6, menu: [dish("Wrap", 10)] },
    ],
    people: [person("Ann", 12, ["Wrap"]), person("Bo", 20, ["Wrap"]), person("Cy", 9.99, ["Wrap"])],
  }

  with_tool(() => {
    result = day.order()
    expect result.exit_code == 0
    expect result.stdout == """
      Without lunch
        Ann, with a limit of 12.00
          Wrap from Deli: too few others to reach the minimum
        Bo, with a limit of 20.00
          Wrap from Deli: too few others to reach the minimum
        Cy, with a limit of 9.99
          Wrap from Deli: costs more than their limit

      Lunch is confirmed for 0 of 3.

      """
  })
}

test "the fee is the reason only for those who are short of an even share" with scenarios {
  day = Day {
    restaurants: [
      Restaurant { name: "Deli", minimum: 30, delivery_fee: 6, menu: [dish("Wrap", 10)] },
    ],
    people: [
      person("Ann", 11.99, ["Wrap"]),
      person("Bo", 12, ["Wrap"]),
      person("Cy", 10, ["Wrap"]),
    ],
  }

  with_tool(() => {
    result = day.order()
    expect result.exit_code == 0
    expect result.stdout == """
      Without lunch
        Ann, with a limit of 11.99
          Wrap from Deli: over their limit with the delivery fee
        Bo, with a limit of 12.00
          Wrap from Deli: too few others to reach the minimum
        Cy, with a limit of 10.00
          Wrap from Deli: over their limit with the delivery fee

      Lunch is confirmed for 0 of 3.

      """
  })
}

test "people move on from a silent kitchen, or are told that it didn't answer" with scenarios {
  day = Day {
    restaurants: [
      Restaurant { name: "Stall", behavior: "silent", menu: [dish("Taco", 5)] },
      Restaurant { name: "Deli", delivery_fee: 2, menu: [dish("Wrap", 10)] },
    ],
    people: [person("Ann", 15, ["Taco", "Wrap"]), person("Bo", 15, ["Taco"])],
  }

  with_tool(() => {
    result = day.order("--patience 200ms")
    expect result.exit_code == 0
    expect result.stdout == """
      Confirmed: Deli
        Name   Meal  Price   Fee   Bill  Limit
        Ann    Wrap  10.00  2.00  12.00  15.00
        Total        10.00  2.00  12.00

      Without lunch
        Bo, with a limit of 15.00
          Taco from Stall: the kitchen didn't answer

      Lunch is confirmed for 1 of 2.

      """
  })
}
