// The final report: each order with its bills, and then anyone without lunch.
import unicode
import ./book { Book, Order, Status }
import ./cart { Pick }
import ./dispatcher { Dispatcher }
import ./lunch { Lunch, PersonId }
import ./obstacle
import ./money

pub fn write(ending: Dispatcher) -> Text {
  // Orders are confirmed by now, so the report has to come out. Only a total could overflow, and
  // that takes tens of millions of people.
  claim never panics except [prelude.Slice.sum, obstacle.Group.add]

  var sections = ending.book.orders.filter_map(order => order_section(ending.book.lunch, order))
  hungry = ending.book.unbooked_people()
  if not hungry.is_empty() {
    groups = obstacle.find_groups(ending, hungry)
    explanations = hungry.map(person => explanation(ending, groups, person))
    sections.push("Without lunch\n" + explanations.join(""))
  }

  sections.push(summary(ending.book))
  sections.join("\n")
}

fn order_section(lunch: Lunch, order: Order) -> Text? {
  proved require book.is_fair(lunch, order.restaurant, order.lines)
  claim never panics except [prelude.Slice.sum]

  name = order.restaurant.name
  heading = match order.status {
    :confirmed => "Confirmed: {name}"
    :pending => "IN DOUBT: {name} may be cooking this. Ask them before you order anything else."
    :void => return none
  }

  "{heading}\n{bills(lunch, order)}"
}

fn bills(lunch: Lunch, order: Order) -> Text {
  // The empty first column indents the table.
  var rows: List<List<Text>> = [["", "Name", "Meal", "Price", "Fee", "Bill", "Limit"]]
  for line in order.lines {
    person = lunch.people[line.person]
    amounts = [line.price, line.fee_share, line.total(), person.limit]
    rows.push(row(person.name, line.meal.dish, amounts))
  }

  food = order.lines.sum(line => line.price)
  fee = order.lines.sum(line => line.fee_share)
  rows.push(row("Total", "", [food, fee, order.lines.sum(line => line.total())]))
  unicode.format_table(rows, [:left, :left, :left, :right, :right, :right, :right])
}

fn row(name: Str, dish: Str, amounts: [money.Usd]) -> List<Text> {
  labels: List<Text> = ["", name, dish]
  labels + amounts.map(amount => "{amount}")
}

fn explanation(ending: Dispatcher, groups: obstacle.Groups, id: PersonId) -> Text {
  proved require obstacle.is_counted(ending, groups, id)
  claim never panics except [prelude.Slice.sum]

  lunch = ending.book.lunch
  person = lunch.people[id]
  if person.choices.is_empty() { return "  {person.name} listed no meals\n" }

  var text = "  {person.name}, with a limit of {person.limit}\n"
  for meal in person.choices {
    reason = obstacle.find(ending, groups, Pick { person: id, meal })
    text.add("    {lunch.describe(meal)}: {reason.words}\n")
  }

  text
}

fn summary(book: Book) -> Text {
  fed = head_count(book, :confirmed)
  in_doubt = head_count(book, :pending)
  doubts = if in_doubt > 0 { ", and in doubt for {in_doubt}" } else { "" }
  "Lunch is confirmed for {fed} of {book.lunch.people.size}{doubts}.\n"
}

fn head_count(book: Book, status: Status) -> Int {
  book.orders.sum(order => if order.status == status { order.picks.size } else { 0 })
}
