// Lunches for the other tests to use.
import ./cart { Cart, Pick }
import ./interrupt { Notice }
import ./lunch { Lunch, Meal, MealId, Person, PersonId, Portions, Restaurant, RestaurantId }
import ./money { Amount, Usd }

pub const thai = RestaurantId(0)
pub const deli = RestaurantId(1)
pub const stall = RestaurantId(2)

pub const curry = MealId(0)
pub const noodles = MealId(1)
pub const soup = MealId(2)
pub const wrap = MealId(3)
pub const taco = MealId(4)

const names: List<Text> = ["Ann", "Bo", "Cy", "Di", "Ed", "Flo"]

// Three restaurants, and a person for each limit and list of choices. Thai and Deli each need
// two people, though two soups are too little, and Stall will serve one.
pub fn lunch_for(people: [(Amount, List<MealId>)]) -> Lunch {
  Lunch {
    restaurants: [
      Restaurant { name: "Thai", minimum: 20, delivery_fee: 6 },
      Restaurant { name: "Deli", minimum: 14, delivery_fee: 1 },
      Restaurant { name: "Stall", minimum: 0, delivery_fee: 0 },
    ],
    meals: [
      Meal { restaurant: thai, dish: "Curry", price: 12 },
      Meal { restaurant: thai, dish: "Noodles", price: 10 },
      Meal { restaurant: deli, dish: "Soup", price: 6 },
      Meal { restaurant: deli, dish: "Wrap", price: 8 },
      Meal { restaurant: stall, dish: "Taco", price: 5 },
    ],
    people: List.filled_by(people.size, at => Person {
      name: names[at],
      limit: people[at].0,
      choices: people[at].1,
    }),
  }
}

pub fn cart_of(restaurant: RestaurantId, picks: [(Size, MealId)]) -> Cart {
  Cart { restaurant, picks: picks.map(((person, meal)) => Pick { person: PersonId(person), meal }) }
}

// A generated lunch. Its numbers are small and close together, so that minimums, limits and odd
// cents often decide what happens.
pub data Sketch { restaurants: [RestaurantSketch; 3], people: List<PersonSketch> }
  where people.size <= 12

pub data RestaurantSketch {
  minimum: Digit,
  fee: Digit,
  prices: [Digit; 2],
  takes_additions: Bool = false,
}

pub data PersonSketch { limit: Digit, choices: [MealNumber; 3] }
pub type Digit = Int where 0 <= it <= 9
pub type MealNumber = Int where 0 <= it < 6

pub fn Sketch.lunch(self) -> Lunch {
  var lunch = Lunch { restaurants: [], meals: [], people: [] }
  for at, sketch in @restaurants {
    lunch.restaurants.push(Restaurant {
      name: "R{at}",
      minimum: Usd.units(sketch.minimum * 2),
      delivery_fee: Usd.units(sketch.fee),
      takes_additions: sketch.takes_additions,
    })

    for price in sketch.prices {
      lunch.meals.push(Meal {
        restaurant: RestaurantId(at),
        dish: "M{lunch.meals.size}",
        price: Usd.units(price),
      })
    }
  }

  for at, sketch in @people {
    choices = Set.of(sketch.choices.map(number => MealId(number))).keys()
    lunch.people.push(Person { name: "P{at}", limit: Usd.units(sketch.limit + 3), choices })
  }

  lunch
}

pub fn portions_of(scarce: [(MealNumber, Digit)]) -> Portions {
  Map.of(scarce, ((meal, left)) => (MealId(meal), Size(left)))
}

// For tests that run the worker with no commentary.
pub data NoNotice {}

pub NoNotice is Notice {
  fn stopping(self) {}
}
