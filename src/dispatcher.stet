// Decides what to ask each kitchen next, from what they have all said so far. It never waits and
// uses no port. Its caller keeps at most one request open with each kitchen.
import ./book { Book, Order }
import ./cart { Cart, KeptMeals, Kind, Pick, Plan }
import ./effort { Effort }
import ./kitchens { Ticket }
import ./lunch { Lunch, MealId, PersonId, Portions, RestaurantId }
import ./planner { OpenOrders }

part planner_input

// A kitchen is dropped after this many requests in a row go unanswered.
pub const max_silences = 3

pub type Request = hold(Ticket, Cart) | confirm(Ticket, Order) | release(Ticket, Kind)

// After `silence`, the kitchen may or may not have acted on the request.
pub type Answer = held | short(Portions) | declined | confirmed | released | silence

pub data Move { person: PersonId, from: MealId?, to: MealId? }

// Why a kitchen gets no more carts.
pub type Dropout = declined | silent

type Stage =
  | gathering  // Nothing is ordered until every cart is held, so people can still join any of them.
  | last_call  // A cart is ordered as soon as it's held, just as it was held.
  | closed     // Whatever isn't confirmed is released.

// Where things stand with one kitchen.
type Standing = idle | on_hold(Ticket, Cart, HoldStatus) | confirming(Ticket, Order)

// What has come of asking a kitchen to hold a cart.
type HoldStatus =
  | awaited  // Its answer is still to come.
  | granted
  | failed     // It refused, or its answer was lost, in which case it may be holding the cart.
  | releasing  // It has since been asked to release the cart, and hasn't agreed.

data Contact {
  standing: Standing = :idle,
  silences: Size = 0,
  dropout: Dropout? = none,
  closed_order: Size? = none,                     // the last order to which it declined an addition
  asked: ProofOnly<Request?> = proof_only(none),  // the request that `hear` will get the answer to
}

type Contacts = SideTable<RestaurantId, Contact>

// Who was in the carts that the cutoff stopped, and where those carts were from.
pub data Stopped { people: Set<PersonId> = Set(), restaurants: Set<RestaurantId> = Set() }

pub type Dispatcher {
  pub readonly book: Book,
  pub readonly plan: Plan,  // for those who aren't booked
  pub readonly stopped: Stopped = Stopped {},
  contacts: Contacts,
  stock: Portions = Map(),  // as far as it's known, and including what's booked
  stage: Stage = :gathering,
  last_ticket: Ticket = 0,
  effort: Effort,
  announced: SideTable<PersonId, MealId?>,  // each person's meal, as of the last `take_moves`
}
  // The menus, lists and limits never change.
  claim every method { identical(@book.lunch, old @book.lunch) }

  // Each restaurant has a contact, and a cart of its own.
  claim @contacts.items.size == @book.lunch.restaurants.size
  claim @plan.items.size == @book.lunch.restaurants.size
  claim every at, planned in @plan.items { Int(planned.restaurant) == at }

  // The book would accept every planned cart, so no order is ever refused.
  claim every planned in @plan.items {
    planned.picks.is_empty() or cart.is_fit(@book.lunch, planned)
  }
  claim every planned in @plan.items {
    every pick in planned.picks { book.is_free(@book.orders, pick.person) }
  }
  claim every planned in @plan.items {
    every pick in planned.earlier { cart.is_listed(@book.lunch, planned.restaurant, pick) }
  }
  claim planner.has_nobody_twice(@plan.items)
  claim @stage == :closed or is_up_to_date(@plan, @book.orders)

  // The same goes for a cart that's held after the plan has changed, if its people are still free.
  claim every at, contact in @contacts.items {
    if contact.standing is :on_hold(_, held, _) {
      Int(held.restaurant) == at
        and cart.is_fit(@book.lunch, held)
        and book.is_up_to_date(@book.orders, held.restaurant, held.earlier)
    }
  }
  claim every method { Book.place never failed }

  // No more of a meal is booked or planned than its kitchen last said that it had.
  claim every meal, total in @stock { book.portions_in(@book.orders, meal) <= total }
  claim @stage == :closed or is_in_stock(@plan, @book.orders, @stock)
  claim every method except [hear] { identical(@stock, old @stock) }

  // The order that a kitchen is confirming is one of its own, and is pending in the book.
  claim every at, contact in @contacts.items {
    if contact.standing is :confirming(_, order) {
      Int(order.restaurant) == at
        and order.status == :pending
        and @book.orders.get(order.number) == order
    }
  }

  // An answer is never taken for the answer to something else, whatever happens while it's awaited.
  claim every contact in @contacts.items {
    if contact.asked is some(request) { is_about(request, contact.standing) }
  }

  // A pending order is never forgotten.
  claim every at, order in @book.orders {
    if order.status == :pending {
      @contacts.items.get(Int(order.restaurant)) is some(contact)
        and contact.standing is :confirming(_, open)
        and open.number == at
    }
  }

  // Only a kitchen's answer can change an order.
  claim every pub method except [hear] { (old @book.orders).is_prefix_of(@book.orders) }
  claim every pub method except [next_request, hear] {
    are_kept(old @contacts.items, @contacts.items, none)
  }

  // Every order starts out pending.
  claim every method {
    every at in old @book.orders.size..@book.orders.size { @book.orders[at].status == :pending }
  }

  // The cutoff is final, and no order is entered after it.
  claim every method {
    if old @stage == :closed {
      @stage == :closed and @book.orders.size == old @book.orders.size
    }
  }

pub fn Dispatcher.new(take lunch: Lunch, allowed: Effort = Effort.unlimited()) -> Dispatcher {
  proved require lunch.is_complete()
  claim identical(result.book.lunch, lunch)

  contacts = Contacts.filled(lunch.restaurants, Contact {})
  announced = SideTable<PersonId, MealId?>.filled_by(lunch.people, person => person.choices.first())
  empty_book = Book.new(lunch)
  var effort = allowed
  plan = make_plan(empty_book, contacts, Map(), :gathering, edit effort)
  Dispatcher { book: empty_book, plan, contacts, effort, announced }
}

// A port owns its value, so this is how to get one back out.
pub fn Dispatcher.snapshot(self) -> Dispatcher { self }

pub fn Dispatcher.is_finished(self) -> Bool {
  claim if result {
    every order in @book.orders { order.status != :pending }
  }

  @contacts.items.all(contact => contact.standing is :idle)
    and not @plan.items.any(cart => @wants(cart.restaurant))
}

pub fn Dispatcher.is_gathering(self) -> Bool { @stage is :gathering }

pub fn Dispatcher.dropout(self, restaurant: RestaurantId) -> Dropout? {
  @contacts[restaurant].dropout
}

// This is none unless the kitchen has said that the meal is scarce.
pub fn Dispatcher.portions_left(self, meal: MealId) -> Size? {
  claim (result == 0) == @is_sold_out(meal)

  stock = try @stock.get(meal)
  stock - @book.portions_booked(meal)
}

// Returns none if there's nothing to ask this kitchen for now. Pass its answer to `hear`.
pub fn Dispatcher.next_request(edit self, restaurant: RestaurantId) -> Request? {
  // After the cutoff, nothing is held or confirmed.
  claim if old @stage == :closed { result is none or result is some(:release(_, _)) }

  // A kitchen is only asked to confirm an order of its own that's pending in the book.
  claim if result is some(:confirm(ticket, order)) {
    order.restaurant == restaurant
      and order.status == :pending
      and @book.orders.get(order.number) == order
      and @contacts[restaurant].standing == :confirming(ticket, order)
  }

  claim @contacts[restaurant].asked == result
  claim are_kept(old @contacts.items, @contacts.items, restaurant)
  claim if old @contacts[restaurant].standing is :confirming(_, _) {
    @contacts[restaurant].standing == old @contacts[restaurant].standing and result is not none
  }

  @contacts[restaurant].asked = proof_only(none)
  request = @choose_request(restaurant)
  @contacts[restaurant].asked = proof_only(request)
  request
}

fn Dispatcher.choose_request(edit self, restaurant: RestaurantId) -> Request? {
  proved require has_no_request(@contacts.items, restaurant)

  match @contacts[restaurant].standing {
    :confirming(ticket, order) => {
      is_given_up = @stage is :closed or @dropout(restaurant) is not none
      return if is_given_up { :release(ticket, order.kind()) } else { :confirm(ticket, order) }
    }
    :on_hold(ticket, cart, _) => if not @wants(restaurant) {
      kind = cart.kind()
      @contacts[restaurant].standing = :on_hold(ticket, cart, :releasing)
      return :release(ticket, kind)
    }
    :idle => {}
  }

  if not @wants(restaurant) or @ticket_for_plan(restaurant) is not none { return none }

  @last_ticket += 1
  @contacts[restaurant].standing = :on_hold(@last_ticket, @plan[restaurant], :awaited)
  :hold(@last_ticket, @plan[restaurant])
}

pub fn Dispatcher.hear(edit self, restaurant: RestaurantId, answer: Answer) {
  // An order is only void once its own kitchen has declined it, or released its ticket.
  claim if old @contacts[restaurant].asked is some(request) and is_answer_to(request, answer) {
    every at, order in old @book.orders {
      @book.orders[at].status == fate_of(order, old @contacts[restaurant], answer)
    }
  }

  claim @book.orders.size >= old @book.orders.size and every at, order in old @book.orders {
    @book.orders[at].restaurant == order.restaurant
      and @book.orders[at].picks == order.picks
      and @book.orders[at].lines == order.lines
  }

  // A meal's stock is what its kitchen last said was left, on top of what was booked then.
  claim if answer is :short(portions) and old @contacts[restaurant].asked is some(:hold(_, _)) {
    every meal, left in portions {
      @stock.get(meal) is some(total) and total == left + book.portions_in(old @book.orders, meal)
    }
  }

  claim every meal, total in old @stock {
    @stock.get(meal) == total or (answer is :short(portions) and portions.has(meal))
  }

  // Silence leaves an order under the same ticket.
  claim if answer is :silence and old @contacts[restaurant].standing is :confirming(_, _) {
    @contacts[restaurant].standing == old @contacts[restaurant].standing
  }

  claim are_kept(old @contacts.items, @contacts.items, restaurant)

  @contacts[restaurant].asked = proof_only(none)
  if answer is not :silence { @contacts[restaurant].silences = 0 }

  // This comes before any new plan, which would keep people's places in a hold that's awaited.
  if answer is not :held and @contacts[restaurant].standing is :on_hold(ticket, cart, :awaited) {
    @contacts[restaurant].standing = :on_hold(ticket, cart, :failed)
  }

  match answer {
    :held => {
      :on_hold(ticket, cart, :awaited) =
        @contacts[restaurant].standing else panic("only a request to hold is answered with held")
      @contacts[restaurant].standing = :on_hold(ticket, cart, :granted)
    }
    :short(portions) => {
      @end_ticket(restaurant, :void)
      @discard_plan()
      for meal, left in portions { @stock[meal] = left + @book.portions_booked(meal) }

      // Without this step, the claim on stock needs a long search.
      prove every meal, left in portions {
        @stock.get(meal) is some(total) and total == left + book.portions_in(@book.orders, meal)
      }

      @replan()
    }
    :declined => {
      if @contacts[restaurant].standing.kind() == :addition {
        @stop_adding(restaurant)
      } else {
        @drop_kitchen(restaurant, :declined)
      }

      @end_ticket(restaurant, :void)
    }
    :confirmed => @end_ticket(restaurant, :confirmed)
    :released => @end_ticket(restaurant, :void)
    :silence => @count_silence(restaurant)
  }

  @place_ready_carts()
}

// Stops waiting for the slowest kitchen before ordering from the others.
pub fn Dispatcher.call_last_orders(edit self) {
  if @stage is :gathering { @stage = :last_call }
  @place_ready_carts()
}

// Stops every cart that's still planned. A pending order is only stopped if it turns out void.
pub fn Dispatcher.close(edit self) {
  claim @stage == :closed

  @stage = :closed
  for cart in @plan.items { @stopped.add(cart.restaurant, cart.picks) }
}

// Returns who has moved since the last call. Everyone starts at their first choice.
pub fn Dispatcher.take_moves(edit self) -> List<Move> {
  var meals = SideTable<PersonId, MealId?>.filled(@book.lunch.people, none)
  booked = @book.orders.filter(order => order.status is not :void).flat_map(order => order.picks)
  for pick in booked + @plan.items.flat_map(cart => cart.picks) { meals[pick.person] = pick.meal }

  before = replace(edit @announced, meals)
  @book.lunch.everyone()
    .map(person => Move { person, from: before[person], to: @announced[person] })
    .filter(move => move.from != move.to)
}

fn Dispatcher.wants(self, restaurant: RestaurantId) -> Bool {
  @stage is not :closed and not @plan[restaurant].picks.is_empty()
}

// The ticket under which the kitchen is holding exactly the planned cart, if it is.
fn Dispatcher.ticket_for_plan(self, restaurant: RestaurantId) -> Ticket? {
  :on_hold(ticket, cart, :granted) = @contacts[restaurant].standing else return none
  if cart == @plan[restaurant] { ticket } else { none }
}

// Whether it's time to order this cart, which its kitchen is holding.
fn Dispatcher.is_ready(self, held: Cart) -> Bool {
  match @stage {
    :gathering => held == @plan[held.restaurant]
    // The plan may have changed since, but there may be no time to have a new cart held.
    :last_call => not held.picks.any(pick => @book.is_booked(pick.person)) and @has_stock_for(held)
    :closed => false
  }
}

// A cart was in stock when it was planned, so this is only false if kitchens contradict each other.
fn Dispatcher.has_stock_for(self, held: Cart) -> Bool {
  @stock.all((meal, total) => {
    @book.portions_booked(meal) + held.picks.count(pick => pick.meal == meal) <= total
  })
}

fn Dispatcher.place_ready_carts(edit self) {
  claim (old @book.orders).is_prefix_of(@book.orders)
  claim are_kept(old @contacts.items, @contacts.items, none)

  restaurants = @plan.items.map(cart => cart.restaurant)
  if @stage is :gathering
      and restaurants.any(
        restaurant => @wants(restaurant) and @ticket_for_plan(restaurant) is none
      ) {
    return
  }

  for restaurant in restaurants { @place_if_ready(restaurant) }
}

fn Dispatcher.place_if_ready(edit self, restaurant: RestaurantId) {
  claim (old @book.orders).is_prefix_of(@book.orders)
  claim are_kept(old @contacts.items, @contacts.items, none)

  :on_hold(ticket, held, :granted) = @contacts[restaurant].standing else return
  if not @is_ready(held) { return }

  prove every planned in @plan.items {
    every meal: MealId {
      planned.restaurant == restaurant
        or planned.picks.count(pick => pick.meal == meal) == 0
        or held.picks.count(pick => pick.meal == meal) == 0
    }
  } by {
    cart.has_only_own_meals(@book.lunch, planned)
    cart.has_only_own_meals(@book.lunch, held)
  }

  // The other carts only stand if this one is just as it was planned.
  ready = copy held
  is_as_planned = ready == @plan[restaurant]
  if not is_as_planned { @discard_plan() }

  order = @book.place(ready) catch _ {
    panic("a cart that's ready is fit, and its people aren't booked")
  }

  @contacts[restaurant].standing = :confirming(ticket, order)
  if is_as_planned { @plan[restaurant] = Cart { restaurant } } else { @replan() }
}

// The kitchen has said its last word on its ticket. If that was for an order, this is its fate.
fn Dispatcher.end_ticket(edit self, restaurant: RestaurantId, fate: book.Status) {
  proved require has_no_request(@contacts.items, restaurant) and fate != :pending

  voids_order = fate is :void and @contacts[restaurant].standing is :confirming(_, _)
  if voids_order { @discard_plan() }

  :confirming(_, order) = replace(edit @contacts[restaurant].standing, :idle) else return
  @book.settle(order.number, fate)
  if not voids_order { return }

  if @stage is :closed { @stopped.add(restaurant, order.picks) } else { @replan() }
}

fn Stopped.add(edit self, restaurant: RestaurantId, picks: [Pick]) {
  if picks.is_empty() { return }
  @restaurants.add(restaurant)
  @people.extend(picks.map(pick => pick.person))
}

fn Dispatcher.count_silence(edit self, restaurant: RestaurantId) {
  proved require has_no_request(@contacts.items, restaurant)

  edit contact = @contacts[restaurant]
  contact.silences += 1

  // A hold that's left behind costs nobody anything, so once the kitchen is dropped, it gets just
  // one more try at a release. A pending order is never forgotten.
  if contact.silences > max_silences and contact.standing is :on_hold(_, _, :failed | :releasing) {
    contact.standing = :idle
  }

  if contact.silences >= max_silences { @drop_kitchen(restaurant, :silent) }
}

fn Dispatcher.drop_kitchen(edit self, restaurant: RestaurantId, dropout: Dropout) {
  if @dropout(restaurant) is not none { return }
  @contacts[restaurant].dropout = dropout
  @replan()
}

fn Standing.kind(self) -> Kind? {
  match self {
    :idle => none
    :on_hold(_, cart, _) => cart.kind()
    :confirming(_, order) => order.kind()
  }
}

fn Dispatcher.stop_adding(edit self, restaurant: RestaurantId) {
  latest = @book.latest(restaurant) else panic("an addition is to an order that's confirmed")
  @contacts[restaurant].closed_order = latest.first_number()
  @replan()
}

// The plan has to agree with the book and the stock whenever a method is called, even `replan`. So
// call this before a change to either that could contradict it, and `replan` afterward.
fn Dispatcher.discard_plan(edit self) {
  if @stage is :closed { return }
  for edit planned in @plan.items { planned = Cart { restaurant: planned.restaurant } }
}

// After the cutoff the last plan stays, since the report's reasons go by it.
fn Dispatcher.replan(edit self) {
  if @stage is not :closed {
    @plan = make_plan(@book, @contacts, @stock, @stage, edit @effort)
  }
}

// The rest is for claims.

pub spec fn Dispatcher.is_sold_out(self, meal: MealId) -> Bool {
  @stock.get(meal) is some(total) and total == book.portions_in(@book.orders, meal)
}

// Whether every kitchen but this one has the same request open, and the same order and ticket.
spec fn are_kept(before: [Contact], after: [Contact], but: RestaurantId?) -> Bool {
  after.size == before.size and every at, was in before {
    (but is some(restaurant) and Int(restaurant) == at)
      or (after[at].asked == was.asked
        and (was.standing is not :confirming(_, _) or after[at].standing == was.standing))
  }
}

spec fn has_no_request(contacts: [Contact], restaurant: RestaurantId) -> Bool {
  contact = contacts.get(Int(restaurant)) else return true
  contact.asked is none
}

// Whether a kitchen could give this answer to this request.
pub spec fn is_answer_to(request: Request, answer: Answer) -> Bool {
  match request {
    :hold(_, _) => answer is :held | :short(_) | :declined | :silence
    :confirm(_, _) => answer is :confirmed | :declined | :silence
    :release(_, _) => answer is :released | :confirmed | :silence
  }
}

// What becomes of this order when this kitchen answers the request that it has open.
spec fn fate_of(order: Order, contact: Contact, answer: Answer) -> book.Status {
  :confirming(ticket, open) = contact.standing else return order.status
  if open != order { return order.status }
  if contact.asked == :release(ticket, order.kind()) and answer is :released { return :void }
  if contact.asked == :confirm(ticket, order) and answer is :declined { return :void }
  if answer is :confirmed { :confirmed } else { :pending }
}

// Whether this request could be the open one, for a kitchen with this standing.
spec fn is_about(request: Request, standing: Standing) -> Bool {
  match standing {
    :idle | :on_hold(_, _, :granted | :failed) => false
    :on_hold(ticket, cart, :awaited) => request == :hold(ticket, cart)
    :on_hold(ticket, cart, :releasing) => request == :release(ticket, cart.kind())
    :confirming(ticket, order) =>
      request == :confirm(ticket, order) or request == :release(ticket, order.kind())
  }
}

// Whether there's enough of each planned meal, on top of what's booked.
spec fn is_in_stock(plan: Plan, orders: [Order], stock: Portions) -> Bool {
  every planned in plan.items {
    every meal, total in stock {
      wanted = planned.picks.count(pick => pick.meal == meal)
      wanted == 0 or book.portions_in(orders, meal) + wanted <= total
    }
  }
}

// Whether each planned addition counts just what's in the order that it would join.
spec fn is_up_to_date(plan: Plan, orders: [Order]) -> Bool {
  every planned in plan.items {
    book.is_up_to_date(orders, planned.restaurant, planned.earlier)
  }
}
