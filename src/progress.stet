// A running commentary on standard error: what each kitchen said, and who moved because of it.
import system
import ./cart { Kind }
import ./dispatcher { Answer, Move, Request }
import ./interrupt { Notice }
import ./lunch { Lunch, MealId, RestaurantId }

pub port Progress {
  heard(restaurant: RestaurantId, request: Request, answer: Answer)
  moved(move: Move)
}

pub data Commentary { lunch: Lunch, start: MonotonicTime, wind_down: Duration }

pub Commentary is Progress {
  fn heard(self, restaurant: RestaurantId, request: Request, answer: Answer) {
    @say("{restaurant.name} {describe_answer(@lunch, request, answer)}")
  }

  fn moved(self, move: Move) {
    @say(
      "  {move.person.name}: {describe_meal(@lunch, move.from)} -> {describe_meal(@lunch, move.to)}"
    )
  }
}

pub Commentary is Notice {
  fn stopping(self) {
    @say("Stopping: waiting up to {@wind_down} for the kitchens. The report will follow.")
  }
}

fn Commentary.say(self, text: Str) {
  seconds = (Clock.monotonic() - @start).float_seconds().to_fixed(2)
  Log.line(system.unquoted_line("{seconds.pad_start(5)}s {text}"))
}

fn describe_answer(lunch: Lunch, request: Request, answer: Answer) -> Text {
  (verb, object, kind) = match request {
    :hold(_, cart) => ("hold", describe_cart(cart.picks.size, cart.kind()), cart.kind())
    :confirm(_, order) => ("confirm", describe_cart(order.picks.size, order.kind()), order.kind())
    :release(_, :order) => ("release", "its cart", :order)
    :release(_, :addition) => ("release", "its addition", :addition)
  }

  match answer {
    :held => "holds {object}"
    :short(portions) => {
      left = portions.map((meal, count) => "{count} left of {meal.dish}").join(", ")
      if kind is :addition { "is short for an addition: {left}" } else { "is short: {left}" }
    }
    :declined => "declines to {verb} {object}"
    :confirmed => match request {
      :release(_, :order) => "had already confirmed"
      :release(_, :addition) => "had already confirmed {object}"
      :hold(_, _) | :confirm(_, _) => "confirms {object}"
    }
    :released => "releases {object}"
    :silence => "didn't answer when asked to {verb} {object}"
  }
}

fn describe_cart(meal_count: Size, kind: Kind) -> Text {
  meals = meal_count.with_noun("meal", "meals")
  if kind is :addition { "an addition of {meals}" } else { meals }
}

fn describe_meal(lunch: Lunch, choice: MealId?) -> Text {
  if choice is some(meal) { lunch.describe(meal) } else { "nothing" }
}
