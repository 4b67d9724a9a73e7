# Notes

## Rules that must always hold
1. Nobody is in two carts that could both be confirmed. An addition counts as a cart.
2. Nobody pays more than their limit, including their share of the fee and their tip.
3. An order's fee is charged once, and its shares add up to the cent, however many additions are
   confirmed, declined or in doubt.
4. Nobody is given a meal that they didn't list.
5. No order is placed below its restaurant's minimum, or after the cutoff or a signal to stop.
6. The report tells the truth: everyone is in it once, and nobody is told that they have lunch, or
   that they have none, unless that's so.
7. Nobody is told that it was too late unless time really ran out on a cart.
8. Nobody is told to find more people when there were enough, by README.md's rule, and their own
   limit was in the way.
9. Pressing Ctrl-C again while the program is stopping never costs the report.
10. A day of up to 1,000 people is planned in time, unless hundreds of kitchens run short or decline,
    or dozens do and people list a hundred meals or so. With that exception, a restaurant that people
    can't order from doesn't hold up their lunch elsewhere.
11. Adding to an order, or trying to, never raises the bill of anyone already in it, changes their
    meal, or puts their lunch in doubt.
12. Tipping never changes who gets which meal, or anyone's share of the fee.
13. Every row of a table adds up to its bill, and every column to its total, to the cent.
14. From the last call on, nobody in a held cart loses lunch because others came to that restaurant
    later, unless someone in that cart is already in another order.
15. With reliable kitchens and time to spare, nobody is told "sold out" of a dish that went to a
    later person whose place they could have taken.
16. However long planning takes, a kitchen that answers within the patience never counts as having
    missed an answer, so it's never dropped as silent.

## Other rules
- Each order has one flat fee, split evenly. Prices include tax, but no tip.
- A minimum counts the food alone, without the fee or the tips.
- A tip is a percent of the person's own meal, rounded by itself to the nearest cent, with half a
  cent going up. It's cut to what's left of their limit after the meal and the share of the fee that
  their row shows. Nobody makes up the difference, and the report doesn't remark on it.
- When an addition lowers someone's share of the fee, a tip that was cut grows by up to as much.
- A fee's odd cents go to the first people in the file who have room for one. Beyond that cent,
  nobody covers for someone who can't afford their share.
- When a cart can't bear its fee, the person with the least room leaves first. When it's below its
  minimum, those who have another choice leave first.
- Nobody gives up a choice that works to rescue another cart, even if that would feed more people.
- People move back up their lists when there's room, unless the cart that they'd leave needs them, or
  the day is so heavy that it gets README.md's plainer plan.
- People who are still without a meal are then seated together wherever some mix of their choices
  makes a cart fit. That starts from their priciest dishes, and they move up from there. Groups who
  could all pay an odd cent are seated first, and then those in which some couldn't.
- A group of that second kind can be missed if more than 8 people without a meal could afford a dish
  there, and one of those dishes is scarce. Only one choice of who's spared the odd cent is then
  tried for each size of share: those who would lose the most by a cheaper dish.
- The time until the cutoff starts once the file has been read, so planning uses some of it.
- For the first half of the time, nothing is confirmed until every cart is held. Then comes the last
  call. From then on, a held cart or addition is confirmed at once, just as it was held, unless
  someone in it is already in another order. Those who came to it meanwhile are latecomers.
- Nobody leaves a confirmed order. People who come to that restaurant later are added to it if it
  takes additions. Otherwise they make a second order, with its own minimum and fee.
- An addition's odd cents go by the file's order too, so a newcomer may take one over from someone
  who ordered earlier.
- An addition that awaits confirmation is waited for as an order is, and its people count toward the
  share that those who wait would pay.
- A kitchen that declines anything but an addition, or misses three answers in a row, gets no more
  carts or additions.
- A stand-in's driver is timed from when the kitchen first confirms the order, and not from when that
  answer arrives. Additions don't restart the clock. One that's held when the driver leaves is
  declined, and one that was confirmed stays confirmed.
- An unanswered order is then asked to be released, again and again until time runs out. Its people
  only move on once the kitchen agrees. If it never does, the order is reported as in doubt, and
  they aren't moved: they may go hungry, but they never pay for two lunches.
- After the cutoff, up to three times the patience is spent releasing what's open. An order that was
  sent in time may turn out then to have been confirmed.
- The program ends by the first signal that it got, unless a SIGTERM followed.
- The cutoff stopped a cart if it was still planned then, or if it was an order that the kitchen
  released afterward. An order that ends confirmed or in doubt wasn't stopped.
- A reason for going without judges the meal against one cart from its restaurant: the one that was
  still planned at the end, or else the last that was ordered, even if it was then released. That
  takes in the whole order, with its additions that are confirmed, in doubt or stopped by the cutoff,
  but not one that was declined.
- Names match whatever their case. A repeated name or choice, an unknown dish or an unknown field
  refuses the whole file. Amounts are whole cents, from 0 to a billion.
