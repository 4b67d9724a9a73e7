const deli = `{"name":"Deli","minimum":20,"delivery_fee":3.5,"menu":[{"dish":"Soup","price":6.25},{"dish":"Wrap","price":9}]}`
const ann = `{"name":"Ann","limit":12,"choices":[["deli","WRAP"],["Deli","Soup"]]}`

fn file(restaurants: Str, people: Str) -> Text {
  `{"restaurants":[` + restaurants + `],"people":[` + people + `]}`
}

fn complaint(restaurants: Str, people: Str) -> Text {
  _ = parse(file(restaurants, people)) catch e { return e.message }
  "accepted"
}

test "names become ids, whatever their case, and choices keep their order" {
  lunch = parse(file(deli, ann)).lunch
  expect lunch.restaurants == [Restaurant { name: "Deli", minimum: 20, delivery_fee: 3.50 }]
  expect lunch.meals[MealId(0)] == Meal { restaurant: RestaurantId(0), dish: "Soup", price: 6.25 }
  expect lunch.people == [Person { name: "Ann", limit: 12, choices: [MealId(1), MealId(0)] }]
}

test "a kitchen is quick, reliable and fully stocked unless the file says otherwise" {
  expect parse(file(deli, "")).setups == [Setup {}]

  troubled = deli
    .replace(`"price":9`, `"price":9,"stock":2`)
    .replace(`"menu"`, `"delay_ms":250,"behavior":"flaky","menu"`)
  expect parse(file(troubled, "")).setups
    == [Setup { stock: Map.of_pairs([(MealId(1), Size(2))]), delay: 250ms, behavior: :flaky }]
}

fn deli_with(field: Str, value: Str) -> Text {
  deli.replace(`"menu"`, "\"{field}\":{value},\"menu\"")
}

test "a restaurant takes additions only if the file says true" {
  for value in ["true", "false"] {
    lunch = parse(file(deli_with("takes_additions", value), "")).lunch
    expect "{lunch.restaurants[RestaurantId(0)].takes_additions}" == value
  }

  for value in ["null", "1", "0", `"true"`, "[]"] {
    expect complaint(deli_with("takes_additions", value), "").contains("takes_additions")
  }
}

test "when the driver leaves is written like a delay" {
  expect parse(file(deli_with("driver_leaves_ms", "0"), "")).setups == [Setup { driver_leaves: 0s }]

  value = each("250", "-1", "1.5", "1e3", "1e30", "null", `"250"`, "true")
  expect complaint(deli_with("driver_leaves_ms", value), "")
      .replace("driver_leaves_ms", "delay_ms")
      .cut_text("column").0
    == complaint(deli_with("delay_ms", value), "").cut_text("column").0
}

test "a name can't be used twice" {
  expect complaint(deli, "{ann},{ann.replace("Ann", "ANN")}") == "two people are named ANN"
  expect complaint("{deli},{deli}", ann) == "two restaurants are named Deli"
  expect complaint(deli.replace("Wrap", "soup"), "") == "Deli has soup on its menu twice"
  expect complaint(deli, ann.replace("WRAP", "soup")) == "Ann lists Soup from Deli twice"
}

test "a choice has to be on a menu" {
  expect complaint("", ann) == "Ann lists deli, which isn't one of the restaurants"
  expect complaint(deli, ann.replace("WRAP", "Pie"))
    == "Ann lists Pie, which isn't on the menu at deli"
}

test "an amount has to be a whole number of cents, and in range" {
  limit = each("-1", "12.005", "1000000000.01", "1e30", "null")
  expect complaint(deli, ann.replace("12", limit)).contains("people[0].limit")
}

test "an amount can be anything from nothing to a billion" {
  limit = each("0", "0.01", "1000000000")
  expect complaint(deli, ann.replace("12", limit)) == "accepted"
}

test "a name can't be blank or take over the terminal" {
  name = each("", " ", `A\nB`, `A\tB`, `\u001b[2J`)
  expect complaint(deli, ann.replace("Ann", name)).contains("people[0].name")
}

test "a misspelled field is refused" {
  expect complaint(deli.replace("delivery_fee", "delivery"), ann).contains("delivery")
  expect complaint(deli.replace(`"price":9`, `"price":9,"stok":2`), ann).contains("stok")
}

test "a damaged file never gives a choice that isn't a meal" (position: u16, new_byte: u8?) {
  var source = file(deli, ann).into_bytes()
  at = Int(position) % source.size
  if new_byte is some(byte) { source[at] = byte } else { source.truncate(at) }
  lunch = (parse(source) catch _ { return }).lunch
  expect lunch.people.all(person => person.choices.all(meal => Int(meal) < lunch.meals.size))
}
