// Days for the tests in this folder, which run the real main on a simulated machine.
//
// These records are kept apart from input.stet's, so that a slip in the file's form can't change
// both. A field that's none is left out of the file.
import json { Json }
import server/scenarios { CommandResult, run_command }
import ../money { Usd }

pub data Day { restaurants: List<Restaurant>, people: List<Person> }

pub data Restaurant {
  name: Text,
  minimum: Usd = 0,
  delivery_fee: Usd = 0,
  takes_additions: Bool? = none,
  delay_ms: Int? = none,
  driver_leaves_ms: Int? = none,
  behavior: Text? = none,
  menu: List<Dish>,
}

pub data Dish { dish: Text, price: Usd, stock: Int? }

// A choice is just a dish's name, so only one of the day's restaurants may have that dish.
pub data Person { name: Text, limit: Usd, choices: List<Text> }

pub fn dish(name: Str, price: Usd, stock: Int? = none) -> Dish { Dish { dish: name, price, stock } }

pub fn person(name: Str, limit: Usd, choices: List<Text>) -> Person {
  Person { name, limit, choices }
}

pub const pizza = Restaurant { name: "Pizza", menu: [dish("Slice", 5)] }

pub const sushi_backs_out = Restaurant {
  name: "Sushi",
  behavior: "backs_out",
  menu: [dish("Bento", 10)],
}

pub const stall_goes_quiet = Restaurant {
  name: "Stall",
  behavior: "goes_quiet",
  menu: [dish("Taco", 5)],
}

data DayFile { restaurants: List<Restaurant>, people: List<PersonEntry> }
data PersonEntry { name: Text, limit: Usd, choices: List<(Text, Text)> }

DayFile is Json

pub fn Day.file(self) -> Text {
  people = @people.map(entry => PersonEntry {
    name: entry.name,
    limit: entry.limit,
    choices: entry.choices.map(choice => (@restaurant_with(choice), choice)),
  })

  json.encode(DayFile { restaurants: @restaurants, people })
}

fn Day.restaurant_with(self, choice: Str) -> Text {
  [restaurant] = @restaurants.filter(place => place.menu.any(item => item.dish == choice))
    else panic("just one restaurant should have {choice}")
  restaurant.name
}

pub fn Day.order(self, options: Str = "") -> CommandResult {
  run_command("- {options}", input: @file())
}

const small_json: [u8] = embed "../../test/small.json"

// The file that test/run.sh uses too, with Thai's kitchen behaving as given.
pub fn small_day(thai: Str = "reliable") -> Text {
  small_json.utf8_lossy().replace("reliable", thai)
}

pub fn order_small_day(options: Str = "", thai: Str = "reliable") -> CommandResult {
  run_command("- {options}", input: small_day(thai))
}
