# Office lunch group order

Turns coworkers' ranked meal choices into confirmed restaurant orders before a cutoff. It groups
people into carts, and asks stand-in kitchens to hold them all at once. When a sold-out dish drops a
cart below its minimum, or pushes someone's share of the fee over their limit, people move to their
next choices. Once every cart is held, the orders are confirmed. If a kitchen then backs out, its
people can be added to an order that's already placed.

    stet build
    tmp/main examples/friday.json
    tmp/main examples/friday.json --cutoff 2s --patience 500ms
    tmp/main examples/friday.json --tip 15

Halfway to the cutoff comes the last call. From then on, a held cart is confirmed at once, just as it
was held, unless someone in it is already in another order. Anyone who came to that restaurant
meanwhile is a latecomer, and is added to the order or makes a second one.

No held cart waits at the last call, even if someone in it is also in a hold that another kitchen
hasn't answered. That can cost the others in that hold their lunch. Their cart now has someone who's
in another order, so it has to be held again without that person. There may be no time for that, and
the rest may no longer reach the minimum or afford the fee.

The kitchens' answers and the moves go to standard error as they happen. The report goes to standard
output: each order, each person's bill, and why anyone is without lunch. `--cutoff` (10s) is how long
there is to order, and `--patience` (1s) is how long to wait for each answer. Ctrl-C is an early
cutoff. A line on standard error then says "Stopping:" and how long the kitchens may take, and the
report follows.

It exits with 0 when every order's fate is known, even if some people go without, 1 if an order or an
addition is in doubt, 2 for a bad file or option, and 3 if the report had to go to standard error
instead.

After Ctrl-C it uses none of those codes. It prints the report and then ends by the signal, which a
shell shows as 130, so only the report says whether an order is in doubt. SIGTERM (143) and SIGHUP
(129) do the same. Pressing Ctrl-C again changes nothing, and a signal that was ignored when the
program started stays ignored.

A signal can still end the program without its report in these ways:
- It comes before the file has been read and checked. Nothing has been ordered by then.
- The program is still running three times the patience plus ten seconds after the first signal.
  That can happen if nothing is reading its output, if it's left suspended by Ctrl-Z, or if it's
  planning for far more than 1,000 people.
- It's any other signal that ends a program, such as SIGKILL or SIGQUIT (`Ctrl-\`).
- It also ends whatever was reading both standard output and standard error, as closing the terminal
  does, or Ctrl-C in `2>&1 | tee`. The report then has nowhere to go.

## Tips

Prices include tax, but no tip. `--tip PERCENT` takes a whole number from 0 to 100, and gives every
table a `Tip` column, even for an order or an addition that's in doubt. The `Total` row has what the
driver is handed. Without the option, or with `--tip 0`, there's no such column.
- Each person tips that percent of their own meal, and nothing on the fee. Each tip is rounded by
  itself to the nearest cent, and half a cent goes up.
- Tips never change who gets which meal, or anyone's share of the fee. They don't count toward a
  minimum.
- Nobody pays more than their limit, so someone who can't afford the full tip gives what's left of
  their limit, which may be nothing. With `--tip 15`, Cy tips 0.51 here, and not 1.50.

```
Confirmed: Deli
  Name   Meal  Price   Fee   Tip   Bill  Limit
  Ann    Wrap  10.00  1.00  1.50  12.50  20.00
  Bo     Soup   6.50  1.00  0.98   8.48  15.00
  Cy     Wrap  10.00  0.99  0.51  11.50  11.50
  Total        26.50  2.99  2.99  32.48
```

## Additions

People who come to a restaurant after its order has gone in make a second order, with its own minimum
and fee. If the restaurant has `"takes_additions": true`, they're added to its latest confirmed order
instead, as often as needed. El Sol does that in examples/friday.json.
- There's no new minimum or fee. The order's one fee is split again among everyone in it, which never
  raises anyone's bill. Each newcomer has to afford that share, and those who can only afford it
  together are added together.
- Lists are followed as usual, so someone who fits in an addition doesn't move down theirs.
- Nothing is added to an order that awaits confirmation. Those who could join it wait for the answer,
  or until that kitchen is dropped.
- An addition is held, confirmed and released like any cart, under the same rules on stock, missed
  answers, the last call, the cutoff and signals. Standard error calls it an addition, as in "El Sol
  confirms an addition of 4 meals".
- If the kitchen declines an addition, the order stands and gets no more. The kitchen isn't dropped:
  those people make a second order there if they can, or else move on. That order can take additions
  too.
- If an addition's fate is never learned, it alone is in doubt, and its people aren't moved.

In the report, an order and its confirmed additions make one table, in the file's order. An addition
in doubt has its own, straight after. Its people pay none of the fee, so the confirmed bills stand
whichever way it went, and they count as in doubt in the last line.

    Confirmed: Deli
      Name   Meal  Price   Fee   Bill  Limit
      Ann    Wrap  10.00  0.67  10.67  15.00
      Bo     Wrap  10.00  0.67  10.67  15.00
      Cy     Wrap  10.00  0.66  10.66  15.00
      Total        30.00  2.00  32.00
      Added later: Cy

    IN DOUBT: Deli may have added this to its order. Ask them before you order anything else.
      Name   Meal  Price   Fee   Bill  Limit
      Di     Wrap  10.00  0.00  10.00  15.00
      Total        10.00  0.00  10.00

## Why someone went without

The report gives a reason for each meal on their list. It's judged against a whole order, with its
additions. If the meal would have fitted in its restaurant's cart, the reason is one of these:
- "it was too late to order", if the cutoff or Ctrl-C stopped that person's own cart, or one at that
  restaurant. An addition counts as a cart.
- "its order was already placed, and a second one couldn't be made" otherwise. That includes a run
  that lasts until the cutoff only because some other kitchen has gone quiet.

At a restaurant with no order in the report and no cart that the cutoff stopped, one rule says who
might have ordered together, for a dish that's below the minimum on its own. Count this person with
this dish. Add everyone else without lunch who lists a dish there that isn't sold out and doesn't
cost more than their limit, each with the first such dish on their list. If that food reaches the
minimum, and this dish plus an even share of the fee among them, rounded down to the cent, is over
this person's limit, the reason is "over their limit with the delivery fee". Otherwise it's "too few
others to reach the minimum".

That rule is a guess, so a higher limit may not be enough. It doesn't ask whether the others could
pay their shares, whether there are portions for them all, or who would pay an odd cent, and it
tries no other mix of people or dishes. A dish only counts as sold out if its kitchen has said how
many it has. And someone who could pay their share is still told "too few others" when the cart fell
apart because someone else couldn't.

## The file

```json
{
  "restaurants": [
    {"name": "Deli", "minimum": 14, "delivery_fee": 2.99, "delay_ms": 200, "behavior": "flaky",
     "menu": [{"dish": "Wrap", "price": 8.50, "stock": 1}, {"dish": "Soup", "price": 6}]}
  ],
  "people": [
    {"name": "Ann", "limit": 12, "choices": [["Deli", "Wrap"]]},
    {"name": "Bo", "limit": 10, "choices": [["Deli", "Wrap"], ["Deli", "Soup"]]}
  ]
}
```

`-` reads it from standard input. A restaurant's `takes_additions` is `true` or `false`, and is false
if it's left out.

`stock`, `delay_ms`, `driver_leaves_ms` and `behavior` are optional, and only the stand-in kitchen
sees them. From `driver_leaves_ms` after confirming an order, the kitchen declines additions to it.
With 0 it declines them all, and without it the driver waits.

List people in the order that they signed up, since scarce portions go by the file's order. Each
person takes the best that's left on their list. Rank doesn't count, so someone's second choice can
take the last portion of a later person's only choice.

Someone may only come to a dish after it has sold out, because an earlier choice fell through. This
is the rule for them:
- It applies to those who still have no meal once nobody else can be seated. They take turns in the
  file's order. Someone who has another lunch doesn't get a portion back.
- Each gets the first sold-out dish on their list that someone later in the file has, if that cart
  still fits with them in that person's place. The last such person gives it up.
- Those who gave one up go on down their own lists. If that leaves them without a meal, the same
  rule applies to them.
- Nobody gives up a portion in an order that's been sent. From the last call on, nor does anyone in a
  cart that's held, or that a kitchen is being asked to hold.

People who are left without a meal are seated together wherever some mix of their dishes makes a cart
fit, even if that depends on who pays the fee's odd cents. There's one limit. Such a group can be
missed when all three of these hold: someone in it has no room for an odd cent, more than 8 people
without a meal could afford a dish there with the smaller share, and one of those dishes is scarce
but not sold out.

A day can have up to 1,000 people. Larger files are still accepted, but planning for them may
overrun the cutoff. So may a day on which hundreds of kitchens run short or decline, or dozens if
people list a hundred meals or so, since each of those answers sets off a new plan.

A heavy day gets a plainer plan. The search for people who could move back up their lists is allowed
a fixed number of steps for each second of `--cutoff`. At the default, that's some two seconds' work
for the whole day, which takes hundreds of people with long lists or many new plans. After that it
makes a rougher search, for about a second in all, and ends it early in any plan that needs too much
of that. Some people may then be further down their lists than they need be, and fewer may eat. The
rules on bills, scarce portions and seating those without a meal stay the same. A longer cutoff allows
a longer search.

| `behavior` | The kitchen |
|-|-|
| `reliable` | answers everything (the default) |
| `closed` | declines every hold |
| `backs_out` | holds a cart, then declines to confirm it |
| `flaky` | loses every second answer |
| `silent` | never answers |
| `goes_quiet` | confirms, but never says so |
| `quiet_on_addition` | is reliable until it confirms an addition, which it doesn't say, and is silent from then on |

## What's proved and what's tested

The program enters each order in an order book before it asks the kitchen to confirm it. These rules
are proved for any day, whatever the kitchens answer. An addition counts as an order here, and its
bills are those of the whole order with it.
- **Bills.** Nobody in the order book is over their limit with their share of the fee, or has a meal
  that they didn't list. An order's shares add up to its fee exactly, and differ by at most a cent.
  No order is below its minimum.
- **Tips.** A tip is the percent of the meal, to the nearest cent with half a cent going up, or
  else all that's left of the limit, if that's less. It never takes a bill over the limit, and a
  lower share of the fee never makes for a higher bill with the tip. That the report works it out
  from the right limit and percent, and prints it, is only tested.
- **One lunch each.** Nobody is in two orders that are confirmed or awaiting confirmation. A kitchen
  is only asked to confirm an order of its own that's awaiting it. An order only frees its people
  once that kitchen has declined or released it, and only counts as confirmed on that kitchen's word.
- **Additions.** The book only adds to an order that's confirmed, with no other addition awaiting an
  answer, and that order stays confirmed. The new bills give everyone who was already in it the same
  meal for no more money, and bill nobody else but the newcomers.
- **Planned carts.** Every cart that's planned keeps those rules, and the book accepts any cart that
  does, with just its people and meals. It never turns one down over a fee that could be split evenly
  within everyone's limit. The planner can still miss a cart that would have worked.
- **Stock.** Once the program has noted how many of a dish are left, it orders at most that many
  more. That it notes the number that the kitchen gave is only tested.
- **The cutoff.** Once the program has noticed the cutoff or a signal to stop, no order is entered,
  and kitchens are only asked to release what's open. That it notices in time is only tested.
- **The report.** Writing it can't panic, unless a total overflows, which takes tens of millions of
  people. Its list of people without lunch has just those in no order, once each. What it prints is
  only tested.

Where those proofs stop:
- They assume that each kitchen is asked one thing at a time, which is only tested.
- They take a kitchen at its word. A stand-in's own records are proved never to confirm a cart that
  it has released, or to go back on one that it has confirmed. That a refusal is final, that no two
  carts share a ticket number, and that each request reaches the right records are only tested.
- They don't say that anyone is fed, since a program that ordered nothing would keep them too. Nor
  do they say who gets a scarce portion, or how far down their list anyone ends up.
- They don't say that ordering ends, or that it can't panic in some other way. Lookups and
  arithmetic there are checked at run time.

Only tested:
- The planner leaves nobody who could move up their list on their own, unless the day is so heavy that
  it gets a plainer plan, and follows NOTES.md on who moves first.
- It leaves out no group who could order together or join a cart, apart from the limit above on odd
  cents with scarce portions. It may still feed fewer people than it could by moving others.
- It leaves nobody without a dish that they could have had in a later person's place.
- Latecomers are added where the file allows it and nowhere else, wait for an unanswered order, and
  make a second order once an addition is declined.
- A day of 1,000 people is planned in time, even if they list restaurants that they can't order
  from. test/fast_to_plan.py and test/slow_to_plan.py time such days, and slow/every_seed.py many more.
- The planner's shortcuts move the same people up their lists as a plain, slow search does.
- The book agrees with what the kitchens are cooking, and no two kitchens cook for the same person,
  under simulated lost, late and reordered calls.
- From the last call on, a held cart or addition is confirmed as it was held, in whatever order the
  kitchens answer, and no newcomer pushes anyone out of one that's been asked for.
- The cutoff, the last call and a signal take effect when they should, even if they come during a
  long replan or while standard error is blocked.
- A kitchen that answers within the patience is heard, however long the program is held up.
- A signal gets one "Stopping:" line, further Ctrl-Cs change nothing, and a stuck program ends at
  its time limit. test/signals.py tries those with real signals.
- Each reason for going without is right. Nobody is told that it was too late unless time ran out on
  a cart, and the choice between "too few others" and the fee follows the rule above.
- The file is read correctly, and the printed report and the exit code say what the book does. That
  includes printing one set of bills for each order, so that its fee is charged once.
- Every row of a table adds up to its bill, and every column to its total. Tips change nobody's meal
  or share of the fee, and nothing else in the report.

test/audit.py checks the built program's reports against its input, for up to 1,000 people, with
faulty and quiet kitchens, additions, tips, tight cutoffs and real signals. It works out each reason
for itself, but takes the kitchens' answers and the stopped carts from the program's own standard
error.

## The code

In src/, `planner` proposes carts, with help from `movers` for those who could move up, `joiners` for
those left over and `handovers` for sold-out dishes. `effort` limits its search. `book` admits the
carts as orders or additions. `dispatcher` decides what to ask each kitchen next, and `worker` runs a
task for each kitchen. `kitchens` is their protocol, which `stand_ins` provides. `interrupt` handles
signals, and `tip` works out the tips for the report. NOTES.md has the finer rules.
