// The final report: each order with its bills, and then anyone without lunch.
import unicode { Align }
import ./book { Book, Line, Order, Status }
import ./cart { Pick }
import ./dispatcher { Dispatcher }
import ./lunch { Lunch, PersonId }
import ./obstacle
import ./money { Amount, Usd }
import ./tip { Percent }

pub fn write(ending: Dispatcher, tip_percent: Percent) -> Text {
  // Orders are confirmed by now, so the report has to come out. Only a total could overflow, and
  // that takes tens of millions of people.
  claim never panics except [prelude.Slice.sum, obstacle.Group.add]

  var sections =
    ending.book.orders.filter_map(order => order_section(ending.book, order, tip_percent))
  hungry = ending.book.unbooked_people()
  if not hungry.is_empty() {
    groups = obstacle.find_groups(ending, hungry)
    explanations = hungry.map(person => explanation(ending, groups, person))
    sections.push("Without lunch\n" + explanations.join(""))
  }

  sections.push(summary(ending.book))
  sections.join("\n")
}

// An order's additions are in its section, and have none of their own.
fn order_section(booked: Book, order: Order, tip_percent: Percent) -> Text? {
  proved require book.is_fair(booked.lunch, order.restaurant, order.lines)
  claim never panics except [prelude.Slice.sum]

  if order.kind() is :addition { return none }

  lunch = booked.lunch
  name = lunch.restaurants[order.restaurant].name
  heading = match order.status {
    :confirmed => "Confirmed: {name}"
    :pending => "IN DOUBT: {name} may be cooking this. Ask them before you order anything else."
    :void => return none
  }

  var text = "{heading}\n"
  if booked.last_addition(order, :confirmed) is some(addition) {
    text.add(
      bill_table(lunch, addition.lines, tip_percent) + added_later(lunch, order, addition.lines)
    )
  } else {
    text.add(bill_table(lunch, order.lines, tip_percent))
  }

  if booked.last_addition(order, :pending) is some(addition) {
    text.add("\nIN DOUBT: {name} may have added this to its order. ")
    text.add("Ask them before you order anything else.\n")
    text.add(bill_table(lunch, addition.lines_without_fee(), tip_percent))
  }

  text
}

fn added_later(lunch: Lunch, order: Order, lines: [Line]) -> Text {
  first_comers = Set.of(order.picks.map(pick => pick.person))
  added = lines.filter(line => not first_comers.has(line.person))
  "  Added later: {added.map(line => lunch.people[line.person].name).join(", ")}\n"
}

// A table's columns of amounts, in order.
table Column | heading: Str | has_total: Bool {
  price      | "Price"      | true
  fee        | "Fee"        | true
  tip        | "Tip"        | true
  bill       | "Bill"       | true
  limit      | "Limit"      | false
}

// One person's row in a table.
data Bill { line: Line, tip: Amount, limit: Amount }

fn Bill.amount(self, column: Column) -> Usd {
  match column {
    :price => @line.price
    :fee => @line.fee_share
    :tip => @tip
    :bill => @line.total() + @tip
    :limit => @limit
  }
}

fn bill_table(lunch: Lunch, lines: [Line], tip_percent: Percent) -> Text {
  proved require every line in lines {
    Int(line.meal) < lunch.meals.size
      and lunch.people.get(Int(line.person)) is some(person)
      and line.total() <= person.limit
  }

  claim never panics except [prelude.Slice.sum]

  columns = Column.all.filter(column => column is not :tip or tip_percent > 0)
  var rows: List<List<Text>> = [row("Name", "Meal", columns.map(column => "{column.heading}"))]
  var bills = List<Bill>()
  for line in lines {
    person = lunch.people[line.person]
    bill = Bill {
      line,
      tip: tip.within_limit(line, person.limit, tip_percent),
      limit: person.limit,
    }

    rows.push(row(person.name, line.meal.dish, columns.map(column => "{bill.amount(column)}")))
    bills.push(bill)
  }

  rows.push(row("Total", "", columns.map(column => total(bills, column))))
  labels: List<Align> = [:left, :left, :left]
  unicode.format_table(rows, labels + columns.map(_ => Align.right))
}

fn total(bills: [Bill], column: Column) -> Text {
  if column.has_total { "{bills.sum(bill => bill.amount(column))}" } else { "" }
}

// The empty first cell indents the table.
fn row(name: Str, dish: Str, cells: List<Text>) -> List<Text> {
  labels: List<Text> = ["", name, dish]
  labels + cells
}

fn explanation(ending: Dispatcher, groups: obstacle.Groups, id: PersonId) -> Text {
  proved require obstacle.is_counted(ending, groups, id)
  claim never panics except [prelude.Slice.sum]

  lunch = ending.book.lunch
  person = lunch.people[id]
  if person.choices.is_empty() { return "  {person.name} listed no meals\n" }

  var text = "  {person.name}, with a limit of {person.limit}\n"
  for meal in person.choices {
    reason = obstacle.find(ending, groups, Pick { person: id, meal })
    text.add("    {lunch.describe(meal)}: {reason.words}\n")
  }

  text
}

fn summary(book: Book) -> Text {
  fed = head_count(book, :confirmed)
  in_doubt = head_count(book, :pending)
  doubts = if in_doubt > 0 { ", and in doubt for {in_doubt}" } else { "" }
  "Lunch is confirmed for {fed} of {book.lunch.people.size}{doubts}.\n"
}

fn head_count(book: Book, status: Status) -> Int {
  book.orders.sum(order => if order.status == status { order.picks.size } else { 0 })
}
