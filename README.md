# Office lunch group order

This program orders lunch for an office. Each coworker ranks a few meals and sets a spending limit.
The program groups them into a cart for each restaurant, asks all the kitchens at once to hold those
carts, and confirms the orders before a cutoff. When a dish sells out, a cart falls below its minimum
or someone can't afford their share of the delivery fee, people move to their next choices. The
kitchens are stand-ins inside the program, so no real order is placed.

## An example

The file examples/monday.json has two restaurants and four people.

```json
{
  "restaurants": [
    {"name": "Deli", "minimum": 14, "delivery_fee": 2.99,
     "menu": [{"dish": "Wrap", "price": 8.50, "stock": 1}, {"dish": "Soup", "price": 6}]},
    {"name": "Thai", "minimum": 20, "delivery_fee": 5, "menu": [{"dish": "Curry", "price": 12}]}
  ],
  "people": [
    {"name": "Ann", "limit": 10, "choices": [["Deli", "Wrap"]]},
    {"name": "Bo", "limit": 12, "choices": [["Deli", "Wrap"], ["Deli", "Soup"]]},
    {"name": "Cy", "limit": 20, "choices": [["Thai", "Curry"], ["Deli", "Soup"]]},
    {"name": "Di", "limit": 11, "choices": [["Thai", "Curry"], ["Deli", "Wrap"]]}
  ]
}
```

Build the program, and give it the file.

```sh
stet build
tmp/main examples/monday.json
```

It prints this report.

```text
Confirmed: Deli
  Name   Meal  Price   Fee   Bill  Limit
  Ann    Wrap   8.50  1.00   9.50  10.00
  Bo     Soup   6.00  1.00   7.00  12.00
  Cy     Soup   6.00  0.99   6.99  20.00
  Total        20.50  2.99  23.49

Without lunch
  Di, with a limit of 11.00
    Curry from Thai: costs more than their limit
    Wrap from Deli: sold out

Lunch is confirmed for 3 of 4.
```

Ann signed up first, so she gets the only Wrap, and Bo has Soup. Cy can't reach Thai's minimum alone,
and moves to Deli. For a day with 30 people and troublesome kitchens, try examples/friday.json.

## Running it

Name the day's file, or `-` to read it from standard input. There are three options.
- `--cutoff` is how long there is to order, which is `10s` by default. Ctrl-C is an early cutoff.
- `--patience` is how long to wait for each answer from a kitchen, which is `1s` by default.
- `--tip` is the percent that each person tips, as a whole number from 0, the default, to 100.

The report goes to standard output. The kitchens' answers and people's moves go to standard error as
they happen. A kitchen gets no more carts, and is said to be dropped, once it declines anything but an
addition or misses three answers in a row. If it never says whether it took an order, the report marks
that order IN DOUBT, and its people aren't moved.

The program exits with 0 when every order's fate is known, even if some people go without. It exits
with 1 if an order or an addition to one is in doubt, 2 for a bad file or option, and 3 if the report
had to go to standard error instead.

## The file

Each person has a `name`, a `limit` and their `choices`, with the favorite first. List people in the
order that they signed up, since scarce portions go by the file's order. A day can have up to 1,000
people.

Each restaurant has a `name`, a `minimum`, a `delivery_fee` and a `menu`, which gives each `dish` and
its `price`. Prices include tax, but no tip. A restaurant may also have `takes_additions`, which is
false if it's left out. If it's `true`, latecomers can be added to an order that's already placed.

The other fields are optional, and only the stand-in kitchen sees them.
- A dish's `stock` is how many portions there are.
- A restaurant's `delay_ms` is how long its kitchen takes to answer.
- From `driver_leaves_ms` after confirming an order, the kitchen declines additions to it. With 0 it
  declines them all, and without this field the driver waits.
- A restaurant's `behavior` is one of these.

| `behavior` | The kitchen |
|-|-|
| `reliable` | answers everything (the default) |
| `closed` | declines every hold |
| `backs_out` | holds a cart, then declines to confirm it |
| `flaky` | loses every second answer |
| `silent` | never answers |
| `goes_quiet` | confirms, but never says so |
| `quiet_on_addition` | is reliable until it confirms an addition, which it doesn't say, and is silent from then on |

## What's proved and what's tested

The program enters each order in an order book before it asks the kitchen to confirm it. These rules
are proved for any day, whatever the kitchens answer. An addition counts as an order here, and its
bills are those of the whole order with it.
- **Bills.** Nobody in the order book is over their limit with their share of the fee, or has a meal
  that they didn't list. An order's shares add up to its fee exactly, and differ by at most a cent.
  No order is below its minimum.
- **Tips.** A tip is the percent of the meal, to the nearest cent with half a cent going up, or
  else all that's left of the limit, if that's less. It never takes a bill over the limit, and a
  lower share of the fee never makes for a higher bill with the tip. That the report works it out
  from the right limit and percent, and prints it, is only tested.
- **One lunch each.** Nobody is in two orders that are confirmed or awaiting confirmation. A kitchen
  is only asked to confirm an order of its own that's awaiting it. An order only frees its people
  once that kitchen has declined or released it, and only counts as confirmed on that kitchen's word.
- **Additions.** The book only adds to an order that's confirmed, with no other addition awaiting an
  answer, and that order stays confirmed. The new bills give everyone who was already in it the same
  meal for no more money, and bill nobody else but the newcomers.
- **Planned carts.** Every cart that's planned keeps those rules, and the book accepts any cart that
  does, with just its people and meals. It never turns one down over a fee that could be split evenly
  within everyone's limit. The planner can still miss a cart that would have worked.
- **Stock.** Once the program has noted how many of a dish are left, it orders at most that many
  more. That it notes the number that the kitchen gave is only tested.
- **The cutoff.** Once the program has noticed the cutoff or a signal to stop, no order is entered,
  and kitchens are only asked to release what's open. That it notices in time is only tested.
- **The report.** Writing it can't panic, unless a total overflows, which takes tens of millions of
  people. Its list of people without lunch has just those in no order, once each. What it prints is
  only tested.

Those proofs have limits:
- They assume that each kitchen is asked one thing at a time, which is only tested.
- They take a kitchen at its word. A stand-in's own records are proved never to confirm a cart that
  it has released, or to go back on one that it has confirmed. That a refusal is final, that no two
  carts share a ticket number, and that each request reaches the right records are only tested.
- They don't say that anyone is fed, since a program that ordered nothing would keep them too. Nor
  do they say who gets a scarce portion, or how far down their list anyone ends up.
- They don't say that ordering ends, or that it can't panic in some other way. Lookups and
  arithmetic there are checked at run time.

The rest is only tested, within the limits that the finer rules give.
- **Planning.** Nobody is left who could move up their list on their own, have a dish in a later
  person's place, or order with others who have no meal. Moving others might still feed more people.
  People move as NOTES.md says, and as a plain, slow search would move them.
- **Speed.** A day of 1,000 people is planned in time, even if they list restaurants that they can't
  order from.
- **The kitchens.** The book agrees with what's cooking, and no two kitchens cook for the same person,
  under simulated lost, late and reordered calls. An answer within the patience is heard, however
  long the program is held up.
- **Timing.** Latecomers, the last call, the cutoff and signals follow the rules below, even during a
  long plan or while standard error is blocked.
- **What's read and printed.** The file is read correctly, and the report and the exit code say what
  the book does. Each fee is charged once, every row and column adds up, tips change nothing but the
  bills, and each reason for going without is right.

test/audit.py checks the built program's reports against its input, for up to 1,000 people. It works
out each reason for itself, but takes the kitchens' answers and the stopped carts from the program's
own standard error.

## The finer rules

### Ordering together

A cart fits if its food reaches the minimum and everyone can afford their share of the fee. People who
are left without a meal are seated together wherever some mix of their dishes makes a cart fit, even
if that depends on who pays the fee's odd cents. But such a group can be missed when all three of
these hold: someone in it has no room for an odd cent, more than 8 people without a meal could afford
a dish there with the smaller share, and one of those dishes is scarce but not sold out.

### Scarce portions

Each person takes the best that's left on their list, in the file's order. Rank doesn't count, so
someone's second choice can take the last portion of a later person's only choice.

Someone may only come to a dish after it has sold out, because an earlier choice fell through. This
is the rule for them:
- It applies to those who still have no meal once nobody else can be seated. They take turns in the
  file's order. Someone who has another lunch doesn't get a portion back.
- Each gets the first sold-out dish on their list that someone later in the file has, if that cart
  still fits with them in that person's place. The last such person gives it up.
- Those who gave one up go on down their own lists. If that leaves them without a meal, the same
  rule applies to them.
- Nobody gives up a portion in an order that's been sent. From the last call on, nor does anyone in a
  cart that's held, or that a kitchen is being asked to hold.

### The last call

At first, nothing is confirmed until every cart is held. Halfway to the cutoff comes the last call.
From then on, a held cart is confirmed at once, just as it was held, unless someone in it is already
in another order. Anyone who came to that restaurant meanwhile is a latecomer, and is added to the
order or makes a second one.

No held cart waits at the last call, even if someone in it is also in a hold that another kitchen
hasn't answered. That can cost the others in that hold their lunch. Their cart now has someone who's
in another order, so it has to be held again without that person. There may be no time for that, and
the rest may no longer reach the minimum or afford the fee.

### Additions

People who come to a restaurant after its order has gone in make a second order, with its own minimum
and fee. If the restaurant has `"takes_additions": true`, they're added to its latest confirmed order
instead, as often as needed.
- There's no new minimum or fee. The order's one fee is split again among everyone in it, which never
  raises anyone's bill. Each newcomer has to afford that share, and those who can only afford it
  together are added together.
- Lists are followed as usual, so someone who fits in an addition doesn't move down theirs.
- Nothing is added to an order that awaits confirmation. Those who could join it wait for the answer,
  or until that kitchen is dropped.
- An addition is held, confirmed and released like any cart, under the same rules on stock, missed
  answers, the last call, the cutoff and signals. Standard error calls it an addition.
- If the kitchen declines an addition, the order stands and gets no more. The kitchen isn't dropped:
  those people make a second order there if they can, or else move on. That order can take additions
  too.
- If an addition's fate is never learned, it alone is in doubt, and its people aren't moved.

In the report, an order and its confirmed additions make one table, in the file's order, and a line
below it says who was "Added later". An addition in doubt has its own table, straight after. Its
people pay none of the fee, so the confirmed bills stand whichever way it went, and they count as in
doubt in the last line.

### Tips

With `--tip`, every table has a `Tip` column, even for an order or an addition that's in doubt, and
the `Total` row has what the driver is handed. With `--tip 0` there's no such column.
- Each person tips that percent of their own meal, and nothing on the fee. Each tip is rounded by
  itself to the nearest cent, and half a cent goes up.
- Tips never change who gets which meal, or anyone's share of the fee. They don't count toward a
  minimum.
- Nobody pays more than their limit, so someone who can't afford the full tip gives what's left of
  their limit, which may be nothing. In the example above with `--tip 15`, Ann tips 0.50, and not 1.28.

### Why someone went without

The report gives a reason for each meal that they listed. It's judged against a whole order, with its
additions. If the meal would have fitted in its restaurant's cart, the reason is one of these:
- "it was too late to order", if the cutoff or Ctrl-C stopped that person's own cart, or one at that
  restaurant. An addition counts as a cart.
- "its order was already placed, and a second one couldn't be made" otherwise. That includes a run
  that lasts until the cutoff only because some other kitchen has gone quiet.

At a restaurant with no order in the report and no cart that the cutoff stopped, one rule says who
might have ordered together, for a dish that's below the minimum on its own. Count this person with
this dish. Add everyone else without lunch who lists a dish there that isn't sold out and doesn't
cost more than their limit, each with the first such dish on their list. If that food reaches the
minimum, and this dish plus an even share of the fee among them, rounded down to the cent, is over
this person's limit, the reason is "over their limit with the delivery fee". Otherwise it's "too few
others to reach the minimum".

That rule is a guess, so a higher limit may not be enough. It doesn't ask whether the others could
pay their shares, whether there are portions for them all, or who would pay an odd cent, and it
tries no other mix of people or dishes. A dish only counts as sold out if its kitchen has said how
many it has. And someone who could pay their share is still told "too few others" when the cart fell
apart because someone else couldn't.

### Large and heavy days

A file with more than 1,000 people is accepted, but planning for it may overrun the cutoff. So may a
day on which hundreds of kitchens run short or decline, or dozens if people list a hundred meals or
so, since each of those answers sets off a new plan.

A heavy day gets a plainer plan. The search for people who could move back up their lists is allowed
a fixed number of steps for each second of `--cutoff`. At the default, that's some two seconds' work
for the whole day, which takes hundreds of people with long lists or many new plans. After that it
makes a rougher search, for about a second in all, and ends it early in any plan that needs too much
of that. Some people may then be further down their lists than they need be, and fewer may eat. The
rules on bills, scarce portions and seating those without a meal stay the same. A longer cutoff allows
a longer search.

### Ctrl-C and other signals

After Ctrl-C, a line on standard error says "Stopping:" and how long the kitchens may take. The
program prints the report and then ends by the signal, which a shell shows as 130. It uses none of
its own exit codes, so only the report says whether an order is in doubt. SIGTERM (143) and SIGHUP
(129) do the same. Pressing Ctrl-C again changes nothing, and a signal that was ignored when the
program started stays ignored.

A signal can still end the program without its report in these ways:
- It comes before the file has been read and checked. Nothing has been ordered by then.
- The program is still running three times the patience plus ten seconds after the first signal.
  That can happen if nothing is reading its output, if it's left suspended by Ctrl-Z, or if it's
  planning for far more than 1,000 people.
- It's any other signal that ends a program, such as SIGKILL or SIGQUIT (`Ctrl-\`).
- It also ends whatever was reading both standard output and standard error, as closing the terminal
  does, or Ctrl-C in `2>&1 | tee`. The report then has nowhere to go.

## The code

In src/, `planner` proposes carts, with help from `movers` for those who could move up, `joiners` for
those without a meal and `handovers` for sold-out dishes. `effort` limits its search. `book` admits
the carts as orders or additions. `dispatcher` decides what to ask each kitchen next, and its part
`planner_input` tells the planner what's known. `worker` runs a task for each kitchen. `kitchens` is
their protocol, which `stand_ins` provides. `interrupt` handles signals, and `tip` works out the tips
for `report`.

The tests in src/end_to_end/ run the whole program on a simulated machine, with a file for each topic.
The scripts in test/ run the built program. To check a change, run `stet prove --thorough` and then
`stet test --thorough --scripts`. NOTES.md has the rules that must always hold, and those that aren't
given here.
