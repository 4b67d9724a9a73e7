// What's known before any kitchen is called: the menus, and what everyone would like.
import ./money { Amount }

pub data Lunch { restaurants: List<Restaurant>, meals: List<Meal>, people: List<Person> }

pub type RestaurantId = index of Lunch.restaurants
pub type MealId = index of Lunch.meals
pub type PersonId = index of Lunch.people

// The minimum is on the food alone, before the fee.
pub data Restaurant {
  name: Text,
  minimum: Amount,
  delivery_fee: Amount,
  takes_additions: Bool = false,
}

pub data Meal { restaurant: RestaurantId, dish: Text, price: Amount }

// The choices are ranked, with the favorite first.
pub data Person { name: Text, limit: Amount, choices: List<MealId> }

// How many portions are left of each meal that's known to be scarce.
pub type Portions = Map<MealId, Size>

pub fn Lunch.everyone(self) -> List<PersonId> { List.filled_by(@people.size, at => PersonId(at)) }

pub inline fn Lunch.describe(self, meal: MealId) -> Text {
  "{meal.dish} from {meal.restaurant.name}"
}

// Where this meal is in the person's list, counting from 0.
pub fn PersonId.rank(self, lunch: Lunch, meal: MealId) -> Size {
  lunch.people[self].choices.find(meal) else panic("people are only given meals that they listed")
}

// Whether every id in it stands for something, and everyone can have an id.
pub spec fn Lunch.is_complete(self) -> Bool {
  @people.size < 1 << 32
    and every meal in @meals { Int(meal.restaurant) < @restaurants.size }
    and every person in @people {
      every meal in person.choices { Int(meal) < @meals.size }
    }
}
