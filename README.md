# Office lunch group order

Turns coworkers' ranked meal choices into confirmed restaurant orders before a cutoff. It groups
people into carts, and asks stand-in kitchens to hold them all at once. When a sold-out dish drops a
cart below its minimum, or pushes someone's share of the fee over their limit, people move to their
next choices. Once every cart is held, the orders are confirmed.

    stet build
    tmp/main examples/friday.json
    tmp/main examples/friday.json --cutoff 2s --patience 500ms

The kitchens' answers and the moves go to standard error as they happen. The report goes to standard
output: each order, each person's bill, and why anyone is without lunch. `--cutoff` (10s) is how long
there is to order, and `--patience` (1s) is how long to wait for each answer. Ctrl-C is an early
cutoff, and still prints the report.

It exits with 0 when every order's fate is known, even if some people go without, 1 if an order is in
doubt, 2 for a bad file or option, and 3 if the report had to go to standard error instead.

After Ctrl-C it uses none of those codes. It prints the report and then ends by the signal, which a
shell shows as 130, so only the report says whether an order is in doubt. SIGTERM (143) and SIGHUP
(129) do the same. A second Ctrl-C ends it at once with no report, and so does taking more than
three times the patience plus ten seconds to finish after the signal.

## Why someone went without

The report gives a reason for each meal on their list. If the meal would have fitted in its
restaurant's cart, the reason is one of these:
- "it was too late to order", if the cutoff or Ctrl-C stopped that person's own cart, or one at that
  restaurant.
- "its order was already placed, and a second one couldn't be made" otherwise. That includes a run
  that lasts until the cutoff only because some other kitchen has gone quiet.

At a restaurant with no order in the report and no cart that the cutoff stopped, one rule says who
might have ordered together, for a dish that's below the minimum on its own. Count this person with
this dish. Add everyone else without lunch who lists a dish there that isn't sold out and doesn't
cost more than their limit, each with the first such dish on their list. If that food reaches the
minimum, and this dish plus an even share of the fee among them, rounded down to the cent, is over
this person's limit, the reason is "over their limit with the delivery fee". Otherwise it's "too few
others to reach the minimum".

That rule is a guess, so a higher limit may not be enough. It doesn't ask whether the others could
pay their shares, whether there are portions for them all, or who would pay an odd cent, and it
tries no other mix of people or dishes. A dish only counts as sold out if its kitchen has said how
many it has. And someone who could pay their share is still told "too few others" when the cart fell
apart because someone else couldn't.

## The file

```json
{
  "restaurants": [
    {"name": "Deli", "minimum": 14, "delivery_fee": 2.99, "delay_ms": 200, "behavior": "flaky",
     "menu": [{"dish": "Wrap", "price": 8.50, "stock": 1}, {"dish": "Soup", "price": 6}]}
  ],
  "people": [
    {"name": "Ann", "limit": 12, "choices": [["Deli", "Wrap"]]},
    {"name": "Bo", "limit": 10, "choices": [["Deli", "Wrap"], ["Deli", "Soup"]]}
  ]
}
```

`-` reads it from standard input. `stock`, `delay_ms` and `behavior` are optional, and only the
stand-in kitchen sees them.

| `behavior` | The kitchen |
|-|-|
| `reliable` | answers everything (the default) |
| `closed` | declines every hold |
| `backs_out` | holds a cart, then declines to confirm it |
| `flaky` | loses every second answer |
| `silent` | never answers |
| `goes_quiet` | confirms, but never says so |

## What's proved and what's tested

Proved:
- The shares of a fee add up to it exactly, and differ by at most a cent.
- The order book never has anyone in two orders that are confirmed or awaiting confirmation, over
  their limit with their share of the fee, or with a meal that they didn't list, and it has no order
  below its minimum. These rules are checked on every cart that's entered, and the proof is that no
  bad one gets past the check. The program would stop if the planner proposed one.

Only tested:
- The planner proposes only good carts, and leaves nobody who could move up their list on their own.
  It doesn't always feed as many people as possible.
- The book agrees with what the kitchens are cooking, and no two kitchens cook for the same person,
  under simulated lost, late and reordered calls.
- Nothing is ordered after the cutoff.
- Nobody is told that it was too late unless time ran out on a cart, and the choice between
  "too few others" and the fee follows the rule above.
- The file is read correctly, and the printed bills are right. test/audit.py checks the built
  program's reports against its input, for up to 1,000 people.

## The code

In src/, `planner` proposes carts, and `book` admits them as orders. `dispatcher` decides what to ask
each kitchen next, and `worker` runs a task for each kitchen. `kitchens` is their protocol, which
`stand_ins` provides. NOTES.md has the finer rules.
