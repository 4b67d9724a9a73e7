// Reads the day's file, and turns the names in it into ids.
import json { Json }
import unicode { name_key }
import ./lunch { Lunch, Meal, MealId, Person, Restaurant, RestaurantId }
import ./money { Amount }
import ./stand_ins { Behavior, Setup }

type Name = Text where is_name(it), "must have some text, and no control characters"

data DayFile { restaurants: List<RestaurantEntry>, people: List<PersonEntry> }

data RestaurantEntry {
  name: Name,
  minimum: Amount,
  delivery_fee: Amount,
  menu: List<DishEntry>,
  takes_additions: Bool = false,
  delay_ms: Size = 0,
  driver_leaves_ms: Size = forever.ms(),
  behavior: Behavior = :reliable,
}

data DishEntry { dish: Name, price: Amount, stock: Size? }

// Each choice is a restaurant's name and a dish's.
data PersonEntry { name: Name, limit: Amount, choices: List<(Name, Name)> }

DayFile is Json

// What the worker is told, and apart from it, how each restaurant's stand-in kitchen will act.
pub data Day { lunch: Lunch, setups: List<Setup> }

pub data Invalid { message: Text }

fn is_name(text: Str) -> Bool {
  not unicode.trim(text).is_empty() and not text.chars.any(char => char.is_unsafe_to_print())
}

pub fn parse(source: [u8]) -> Day {
  claim if succeeds { result.lunch.is_complete() }

  file = json.decode_strict<DayFile>(source) catch e { fail Invalid { message: "{e}" } }
  var day = Day { lunch: Lunch { restaurants: [], meals: [], people: [] }, setups: [] }
  var menus = Map<Text, Map<Text, MealId>>()
  for entry in file.restaurants {
    invariant are_meals(menus, day.lunch.meals.size)

    if menus.has(name_key(entry.name)) {
      fail Invalid { message: "two restaurants are named {entry.name}" }
    }

    menus[name_key(entry.name)] = add_restaurant(edit day, entry)
  }

  var names = Set<Text>()
  for entry in file.people {
    invariant day.lunch.is_complete() and day.lunch.people.size == names.size

    if not names.add(name_key(entry.name)) {
      fail Invalid { message: "two people are named {entry.name}" }
    }

    day.lunch.people.push(Person {
      name: entry.name,
      limit: entry.limit,
      choices: find_choices(menus, entry),
    })
  }

  day
}

// Returns the restaurant's meals, by the keys of their names.
fn add_restaurant(edit day: Day, entry: RestaurantEntry) -> Map<Text, MealId> {
  proved require day.lunch.is_complete()
  claim day.lunch.is_complete() and day.lunch.meals.size >= old day.lunch.meals.size
  claim identical(day.lunch.people, old day.lunch.people)
  claim if succeeds {
    every _, meal in result { Int(meal) < day.lunch.meals.size }
  }

  restaurant = RestaurantId(day.lunch.restaurants.size)
  day.lunch.restaurants.push(Restaurant {
    name: entry.name,
    minimum: entry.minimum,
    delivery_fee: entry.delivery_fee,
    takes_additions: entry.takes_additions,
  })

  var setup = Setup {
    delay: Duration.from_ms(entry.delay_ms),
    behavior: entry.behavior,
    driver_leaves: Duration.from_ms(entry.driver_leaves_ms),
  }

  var menu = Map<Text, MealId>()
  for item in entry.menu {
    if menu.has(name_key(item.dish)) {
      fail Invalid { message: "{entry.name} has {item.dish} on its menu twice" }
    }

    meal = MealId(day.lunch.meals.size)
    day.lunch.meals.push(Meal { restaurant, dish: item.dish, price: item.price })
    menu[name_key(item.dish)] = meal
    if item.stock is some(left) { setup.stock[meal] = left }
  }

  day.setups.push(setup)
  menu
}

fn find_choices(menus: Map<Text, Map<Text, MealId>>, person: PersonEntry) -> List<MealId> {
  claim if succeeds {
    every meal in result { is_on_a_menu(menus, meal) }
  }

  var choices = Set<MealId>()
  for (restaurant, dish) in person.choices {
    invariant every meal in choices { is_on_a_menu(menus, meal) }

    menu = menus.get(name_key(restaurant)) else fail Invalid {
      message: "{person.name} lists {restaurant}, which isn't one of the restaurants",
    }

    meal = menu.get(name_key(dish)) else fail Invalid {
      message: "{person.name} lists {dish}, which isn't on the menu at {restaurant}",
    }

    if not choices.add(meal) {
      fail Invalid { message: "{person.name} lists {dish} from {restaurant} twice" }
    }
  }

  choices.keys()
}

spec fn are_meals(menus: Map<Text, Map<Text, MealId>>, meal_count: Int) -> Bool {
  every _, menu in menus {
    every _, meal in menu { Int(meal) < meal_count }
  }
}

spec fn is_on_a_menu(menus: Map<Text, Map<Text, MealId>>, meal: MealId) -> Bool {
  any _, menu in menus {
    any _, item in menu { item == meal }
  }
}
