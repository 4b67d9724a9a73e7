// Carts that only just reach their minimum, or only just bear their fee.
import server/scenarios
import ../main { with_tool }
import ../money { Usd }
import ./days { Day, Restaurant, dish, person }

fn three_at_the_grill(minimum: Usd, ribs_stock: Int? = none) -> Day {
  Day {
    restaurants: [
      Restaurant {
        name: "Grill",
        minimum,
        delivery_fee: 3,
        menu: [dish("Dog", 8), dish("Burger", 9), dish("Ribs", 10, stock: ribs_stock)],
      },
      Restaurant { name: "Deli", menu: [dish("Wrap", 10)] },
    ],
    people: ["Ann", "Bo", "Cy"].map(name => person(name, 15, ["Dog", "Burger", "Ribs", "Wrap"])),
  }
}

test "a minimum that only the priciest dishes reach is still reached" with scenarios {
  day = three_at_the_grill(minimum: 30)
  with_tool(() => {
    result = day.order()
    expect result.exit_code == 0
    expect result.stdout == """
      Confirmed: Grill
        Name   Meal  Price   Fee   Bill  Limit
        Ann    Ribs  10.00  1.00  11.00  15.00
        Bo     Ribs  10.00  1.00  11.00  15.00
        Cy     Ribs  10.00  1.00  11.00  15.00
        Total        30.00  3.00  33.00

      Lunch is confirmed for 3 of 3.

      """
  })
}

test "people eat elsewhere if a minimum is a cent or a portion out of reach" with scenarios {
  day = each(three_at_the_grill(minimum: 30.01), three_at_the_grill(minimum: 30, ribs_stock: 2))
  with_tool(() => {
    result = day.order()
    expect result.exit_code == 0
    expect result.stdout == """
      Confirmed: Deli
        Name   Meal  Price   Fee   Bill  Limit
        Ann    Wrap  10.00  0.00  10.00  15.00
        Bo     Wrap  10.00  0.00  10.00  15.00
        Cy     Wrap  10.00  0.00  10.00  15.00
        Total        30.00  0.00  30.00

      Lunch is confirmed for 3 of 3.

      """
  })
}

test "two people eat if one of them takes a cheaper dish and pays the odd cent" with scenarios {
  day = Day {
    restaurants: [
      Restaurant {
        name: "Deli",
        minimum: 17,
        delivery_fee: 3.01,
        menu: [dish("Wrap", 11), dish("Soup", 9)],
      },
    ],
    people: [person("Ann", 12.50, ["Wrap"]), person("Bo", 12.50, ["Wrap", "Soup"])],
  }

  with_tool(() => {
    result = day.order()
    expect result.exit_code == 0
    expect result.stdout == """
      Confirmed: Deli
        Name   Meal  Price   Fee   Bill  Limit
        Ann    Wrap  11.00  1.50  12.50  12.50
        Bo     Soup   9.00  1.51  10.51  12.50
        Total        20.00  3.01  23.01

      Lunch is confirmed for 2 of 2.

      """
  })
}

test "two people eat if one of them takes a pricier dish and is spared the odd cent"
    with scenarios {
  day = Day {
    restaurants: [
      Restaurant {
        name: "Deli",
        minimum: 20,
        delivery_fee: 2.99,
        menu: [dish("Wrap", 10), dish("Soup", 6), dish("Steak", 18)],
      },
    ],
    people: [person("Ann", 15, ["Wrap", "Soup", "Steak"]), person("Bo", 11.49, ["Soup", "Wrap"])],
  }

  with_tool(() => {
    result = day.order()
    expect result.exit_code == 0
    expect result.stdout == """
      Confirmed: Deli
        Name   Meal  Price   Fee   Bill  Limit
        Ann    Wrap  10.00  1.50  11.50  15.00
        Bo     Wrap  10.00  1.49  11.49  11.49
        Total        20.00  2.99  22.99

      Lunch is confirmed for 2 of 2.

      """
  })
}
