# Notes

## Open questions
- SPEC.md says "fees", but names only the delivery fee. Each order has that one flat fee, split
  evenly, and prices are taken to include tax and tip. Should there be others?
- SPEC.md doesn't say what to do when a kitchen is asked to confirm and is never heard from again.
  The order may be cooking, so its people aren't moved, and it's reported as in doubt. They may go
  hungry, but they never pay for two lunches.

## Rules that must always hold
1. Nobody is in two carts that could both be confirmed.
2. Nobody pays more than their limit, including their share of the fee.
3. The shares of an order's fee add up to that fee, to the cent.
4. Nobody is given a meal that they didn't list.
5. No order is placed below its restaurant's minimum, or after the cutoff.
6. The report tells the truth: everyone is in it once, and nobody is told that they have lunch, or
   that they have none, unless that's so.
