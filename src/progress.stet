// A running commentary on standard error: what each kitchen said, and who moved because of it.
import system
import ./dispatcher { Answer, Move, Request }
import ./interrupt { Notice }
import ./lunch { Lunch, MealId, RestaurantId }

pub port Progress {
  heard(restaurant: RestaurantId, request: Request, answer: Answer)
  moved(move: Move)
}

pub data Commentary { lunch: Lunch, start: MonotonicTime, wind_down: Duration }

pub Commentary is Progress {
  fn heard(self, restaurant: RestaurantId, request: Request, answer: Answer) {
    @say("{restaurant.name} {describe_answer(@lunch, request, answer)}")
  }

  fn moved(self, move: Move) {
    @say(
      "  {move.person.name}: {describe_meal(@lunch, move.from)} -> {describe_meal(@lunch, move.to)}"
    )
  }
}

pub Commentary is Notice {
  fn stopping(self) {
    @say("Stopping: waiting up to {@wind_down} for the kitchens. The report will follow.")
  }
}

fn Commentary.say(self, text: Str) {
  seconds = (Clock.monotonic() - @start).float_seconds().to_fixed(2)
  Log.line(system.unquoted_line("{seconds.pad_start(5)}s {text}"))
}

fn describe_answer(lunch: Lunch, request: Request, answer: Answer) -> Text {
  (verb, object) = match request {
    :hold(_, cart) => ("hold", cart.picks.size.with_noun("meal", "meals"))
    :confirm(_, order) => ("confirm", order.picks.size.with_noun("meal", "meals"))
    :release(_) => ("release", "its cart")
  }

  match answer {
    :held => "holds {object}"
    :short(portions) =>
      "is short: " + portions.map((meal, left) => "{left} left of {meal.dish}").join(", ")
    :declined => "declines to {verb} {object}"
    :confirmed => if request is :release(_) { "had already confirmed" } else { "confirms {object}" }
    :released => "releases {object}"
    :silence => "didn't answer when asked to {verb} {object}"
  }
}

fn describe_meal(lunch: Lunch, choice: MealId?) -> Text {
  if choice is some(meal) { lunch.describe(meal) } else { "nothing" }
}
