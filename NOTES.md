# Notes

## Rules that must always hold
1. Nobody is in two carts that could both be confirmed. An addition counts as a cart.
2. Nobody pays more than their limit, including their share of the fee and their tip.
3. An order's fee is charged once, and its shares add up to the cent, however many additions are
   confirmed, declined or in doubt.
4. Nobody is given a meal that they didn't list.
5. No order is placed below its restaurant's minimum, or after the cutoff or a signal to stop.
6. The report tells the truth: everyone is in it once, and nobody is told that they have lunch, or
   that they have none, unless that's so.
7. Nobody is told that it was too late unless time really ran out on a cart.
8. Nobody is told to find more people when there were enough, by README.md's rule, and their own
   limit was in the way.
9. Pressing Ctrl-C again while the program is stopping never costs the report.
10. A day of up to 1,000 people is planned in time, and a restaurant that people can't order from
    doesn't hold up their lunch elsewhere. The exception is a day on which hundreds of kitchens run
    short or decline, or dozens if people list a hundred meals or so.
11. Adding to an order, or trying to, never raises the bill of anyone already in it, changes their
    meal, or puts their lunch in doubt.
12. Tipping never changes who gets which meal, or anyone's share of the fee.
13. Every row of a table adds up to its bill, and every column to its total, to the cent.
14. From the last call on, nobody in a held cart loses lunch because others came to that restaurant
    later, unless someone in that cart is already in another order.
15. With reliable kitchens and time to spare, nobody is told "sold out" of a dish that went to a
    later person whose place they could have taken.
16. However long planning takes, a kitchen that answers within the patience never counts as having
    missed an answer, so it's never dropped as silent.

## Other rules
These are the ones that neither SPEC.md nor README.md gives.

### Fees
- An order's fee is split evenly, and its odd cents go to the first people in the file who have room
  for one. After an addition, a newcomer may therefore take one over from someone who ordered earlier.
  Beyond that cent, nobody covers for someone who can't afford their share.
- A tip is cut to fit beside the share of the fee that its row shows, so it can grow when an addition
  lowers that share. Nobody makes up a cut tip, and the report doesn't remark on it.

### Who moves
- When a cart can't bear its fee, the person with the least room leaves first. When it's below its
  minimum, those who have another choice leave first.
- People move back up their lists when there's room, unless the cart that they'd leave needs them.
  But nobody gives up a choice that works to rescue another cart, even if that would feed more people.
- Those without a meal who are seated together start from their priciest dishes, and move up from
  there. Groups who could all pay an odd cent are seated first. Where README.md says that a group can
  be missed, those who are spared the odd cent are the ones who would lose the most by a cheaper dish,
  and no other choice is tried for that size of share.
- Nobody leaves a confirmed order.

### Kitchens and time
- The time until the cutoff starts once the file has been read, so planning uses some of it.
- An addition that awaits confirmation is waited for as an order is, and its people count toward the
  share that those who wait would pay.
- Once a kitchen is dropped, it's asked to release any unanswered order, again and again until time
  runs out. Those people only move on once it agrees, so they may go hungry.
- After the cutoff, up to three times the patience is spent releasing what's open. An order that was
  sent in time may turn out then to have been confirmed.
- A stand-in's driver is timed from when the kitchen first confirms the order, and not from when that
  answer arrives. Additions don't restart the clock. One that's held when the driver leaves is
  declined, and one that was confirmed stays confirmed.
- The program ends by the first signal that it got, unless a SIGTERM followed.

### Reasons for going without
- The cutoff stopped a cart if it was still planned then, or if it was an order that the kitchen
  released afterward. An order that ends confirmed or in doubt wasn't stopped.
- A meal is judged against the cart from its restaurant that was still planned at the end, or else the
  last that was ordered, even if it was then released. Additions count if they're confirmed, in doubt
  or stopped by the cutoff, but not if they were declined.

### The file
- Names match whatever their case. A repeated name or choice, an unknown dish or an unknown field
  refuses the whole file. Amounts are whole cents, from 0 to a billion.
