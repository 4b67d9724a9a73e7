// Lunches for the other tests to use.
import ./cart { Cart, Pick }
import ./lunch { Lunch, Meal, MealId, Person, PersonId, Restaurant, RestaurantId }
import ./money { Amount }

pub const thai = RestaurantId(0)
pub const deli = RestaurantId(1)
pub const stall = RestaurantId(2)

pub const curry = MealId(0)
pub const noodles = MealId(1)
pub const soup = MealId(2)
pub const wrap = MealId(3)
pub const taco = MealId(4)

const names: List<Text> = ["Ann", "Bo", "Cy", "Di", "Ed", "Flo"]

// Three restaurants, and a person for each limit and list of choices. Thai needs two people, Deli
// needs two unless both have soup, and Stall will serve one.
pub fn lunch_for(people: [(Amount, List<MealId>)]) -> Lunch {
  Lunch {
    restaurants: [
      Restaurant { name: "Thai", minimum: 20, delivery_fee: 6 },
      Restaurant { name: "Deli", minimum: 14, delivery_fee: 1 },
      Restaurant { name: "Stall", minimum: 0, delivery_fee: 0 },
    ],
    meals: [
      Meal { restaurant: thai, dish: "Curry", price: 12 },
      Meal { restaurant: thai, dish: "Noodles", price: 10 },
      Meal { restaurant: deli, dish: "Soup", price: 6 },
      Meal { restaurant: deli, dish: "Wrap", price: 8 },
      Meal { restaurant: stall, dish: "Taco", price: 5 },
    ],
    people: List.filled_by(people.size, at => Person {
      name: names[at],
      limit: people[at].0,
      choices: people[at].1,
    }),
  }
}

pub fn cart_of(restaurant: RestaurantId, picks: [(Size, MealId)]) -> Cart {
  Cart { restaurant, picks: picks.map(((person, meal)) => Pick { person: PersonId(person), meal }) }
}
