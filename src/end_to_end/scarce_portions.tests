// Who gets a dish when there isn't enough of it.
import server/scenarios
import ../main { with_tool }
import ./days { Day, Restaurant, dish, person }

test "a scarce portion goes to whoever signed up first, whatever its rank" with scenarios {
  deli = Restaurant { name: "Deli", menu: [dish("Wrap", 10, stock: 1), dish("Soup", 6, stock: 1)] }
  ann = person("Ann", 15, ["Wrap"])
  bo = person("Bo", 15, ["Wrap", "Soup"])
  cy = person("Cy", 15, ["Soup"])
  with_tool(() => {
    bo_first = Day { restaurants: [deli], people: [ann, bo, cy] }.order()
    expect bo_first.exit_code == 0
    expect bo_first.stdout == """
      Confirmed: Deli
        Name   Meal  Price   Fee   Bill  Limit
        Ann    Wrap  10.00  0.00  10.00  15.00
        Bo     Soup   6.00  0.00   6.00  15.00
        Total        16.00  0.00  16.00

      Without lunch
        Cy, with a limit of 15.00
          Soup from Deli: sold out

      Lunch is confirmed for 2 of 3.

      """

    cy_first = Day { restaurants: [deli], people: [ann, cy, bo] }.order()
    expect cy_first.exit_code == 0
    expect cy_first.stdout == """
      Confirmed: Deli
        Name   Meal  Price   Fee   Bill  Limit
        Ann    Wrap  10.00  0.00  10.00  15.00
        Cy     Soup   6.00  0.00   6.00  15.00
        Total        16.00  0.00  16.00

      Without lunch
        Bo, with a limit of 15.00
          Wrap from Deli: sold out
          Soup from Deli: sold out

      Lunch is confirmed for 2 of 3.

      """
  })
}

// On the days below, Ann only comes to Deli once Grill has fallen through.
const grill_for_three = Restaurant { name: "Grill", minimum: 30, menu: [dish("Burger", 10)] }

test "someone who would go without gets a portion ahead of a later person" with scenarios {
  day = Day {
    restaurants: [grill_for_three, Restaurant { name: "Deli", menu: [dish("Wrap", 10, stock: 1)] }],
    people: [person("Ann", 20, ["Burger", "Wrap"]), person("Bo", 20, ["Wrap"])],
  }

  with_tool(() => {
    result = day.order()
    expect result.exit_code == 0
    expect result.stdout == """
      Confirmed: Deli
        Name   Meal  Price   Fee   Bill  Limit
        Ann    Wrap  10.00  0.00  10.00  20.00
        Total        10.00  0.00  10.00

      Without lunch
        Bo, with a limit of 20.00
          Wrap from Deli: sold out

      Lunch is confirmed for 1 of 2.

      """
  })
}

test "the last person with the dish gives it up, and goes on down their list" with scenarios {
  day = Day {
    restaurants: [
      Restaurant { name: "Grill", delivery_fee: 15, menu: [dish("Burger", 10)] },
      Restaurant {
        name: "Deli",
        delivery_fee: 3,
        menu: [dish("Wrap", 10, stock: 2), dish("Soup", 6)],
      },
    ],
    people: [
      person("Ann", 20, ["Burger", "Wrap"]),
      person("Bo", 20, ["Wrap", "Soup"]),
      person("Cy", 20, ["Wrap", "Soup"]),
    ],
  }

  with_tool(() => {
    result = day.order()
    expect result.exit_code == 0
    expect result.stdout == """
      Confirmed: Deli
        Name   Meal  Price   Fee   Bill  Limit
        Ann    Wrap  10.00  1.00  11.00  20.00
        Bo     Wrap  10.00  1.00  11.00  20.00
        Cy     Soup   6.00  1.00   7.00  20.00
        Total        26.00  3.00  29.00

      Lunch is confirmed for 3 of 3.

      """
  })
}

test "someone who gives up a portion may take a later person's in turn" with scenarios {
  day = Day {
    restaurants: [
      grill_for_three,
      Restaurant { name: "Deli", menu: [dish("Wrap", 10, stock: 1), dish("Soup", 6, stock: 1)] },
    ],
    people: [
      person("Ann", 20, ["Burger", "Wrap"]),
      person("Bo", 20, ["Wrap", "Soup"]),
      person("Cy", 20, ["Soup"]),
    ],
  }

  with_tool(() => {
    result = day.order()
    expect result.exit_code == 0
    expect result.stdout == """
      Confirmed: Deli
        Name   Meal  Price   Fee   Bill  Limit
        Ann    Wrap  10.00  0.00  10.00  20.00
        Bo     Soup   6.00  0.00   6.00  20.00
        Total        16.00  0.00  16.00

      Without lunch
        Cy, with a limit of 20.00
          Soup from Deli: sold out

      Lunch is confirmed for 2 of 3.

      """
  })
}

test "someone who has another lunch doesn't get a portion back" with scenarios {
  day = Day {
    restaurants: [
      grill_for_three,
      Restaurant { name: "Deli", menu: [dish("Wrap", 10, stock: 1), dish("Soup", 6)] },
    ],
    people: [person("Ann", 20, ["Burger", "Wrap", "Soup"]), person("Bo", 20, ["Wrap"])],
  }

  with_tool(() => {
    result = day.order()
    expect result.exit_code == 0
    expect result.stdout == """
      Confirmed: Deli
        Name   Meal  Price   Fee   Bill  Limit
        Ann    Soup   6.00  0.00   6.00  20.00
        Bo     Wrap  10.00  0.00  10.00  20.00
        Total        16.00  0.00  16.00

      Lunch is confirmed for 2 of 2.

      """
  })
}

test "nobody gives up a portion to someone who couldn't pay in their place" with scenarios {
  day = Day {
    restaurants: [
      grill_for_three,
      Restaurant { name: "Deli", delivery_fee: 3, menu: [dish("Wrap", 10, stock: 1)] },
    ],
    people: [person("Ann", 12.99, ["Burger", "Wrap"]), person("Bo", 20, ["Wrap"])],
  }

  with_tool(() => {
    result = day.order()
    expect result.exit_code == 0
    expect result.stdout == """
      Confirmed: Deli
        Name   Meal  Price   Fee   Bill  Limit
        Bo     Wrap  10.00  3.00  13.00  20.00
        Total        10.00  3.00  13.00

      Without lunch
        Ann, with a limit of 12.99
          Burger from Grill: too few others to reach the minimum
          Wrap from Deli: sold out

      Lunch is confirmed for 1 of 2.

      """
  })
}

test "nobody gives up a portion once their order has been sent" with scenarios {
  day = Day {
    restaurants: [
      Restaurant { name: "Grill", behavior: "backs_out", menu: [dish("Burger", 10)] },
      Restaurant { name: "Deli", menu: [dish("Wrap", 10, stock: 1)] },
    ],
    people: [person("Ann", 20, ["Burger", "Wrap"]), person("Bo", 20, ["Wrap"])],
  }

  with_tool(() => {
    result = day.order()
    expect result.exit_code == 0
    expect result.stdout == """
      Confirmed: Deli
        Name   Meal  Price   Fee   Bill  Limit
        Bo     Wrap  10.00  0.00  10.00  20.00
        Total        10.00  0.00  10.00

      Without lunch
        Ann, with a limit of 20.00
          Burger from Grill: the kitchen declined
          Wrap from Deli: sold out

      Lunch is confirmed for 1 of 2.

      """
  })
}
