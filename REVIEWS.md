# Reviews

## 2027-01-08, at 26a66bc

Three bugs. None of them charges anyone wrongly, but each costs someone their lunch.

### What was tried
- 15,000 small days with every kind of kitchen, additions, tips and cutoffs from 8 ms, checked by
  test/audit.py's rules. All passed.
- About 1,000 days of 1,000 people, with up to 80 restaurants and lists of up to 41 meals.
- Odd names, amounts and options, and files that are empty of people, cut short or doubled.
- Repeated and mixed signals, a suspension past the cutoff, and output that's blocked, full or closed.

### Bug 1: a scarce portion goes to someone who signed up later
```json
{"restaurants": [
  {"name": "Grill", "minimum": 30, "delivery_fee": 0, "menu": [{"dish": "Burger", "price": 10}]},
  {"name": "Deli", "minimum": 0, "delivery_fee": 0,
   "menu": [{"dish": "Wrap", "price": 10, "stock": 1}]}],
 "people": [
  {"name": "Ann", "limit": 20, "choices": [["Grill", "Burger"], ["Deli", "Wrap"]]},
  {"name": "Bo", "limit": 20, "choices": [["Deli", "Wrap"]]}]}
```
**Right:** Ann gets the Wrap. README.md says that "scarce portions go by the file's order", and that
"rank doesn't count, so someone's second choice can take the last portion of a later person's only
choice". Nothing had been held or ordered for Bo when the shortage came to light.

**Seen:** Bo gets it, and Ann is told "Wrap from Deli: sold out". She also loses it if it's Grill's
fee that she can't pay, but she gets it if Grill is `closed`. On 40 of 300 ordinary days (audit.py's
`make_day`, with 30 people and 5 reliable kitchens), someone without lunch was told "sold out" of a
dish that a later person got, for a bill within the earlier one's limit.

The ticket in b169575 settled that portions go by the file's order, and also that they "stay as they
are". On this day the two disagree, so the owner may prefer to change the rule.

### Bug 2: a day of 1,000 people isn't planned in time, and nobody eats
Save this as day.py. Every kitchen is reliable, and everyone's list ends with a Wrap from Deli, which
has no minimum, fee or shortage. The lists are long and the fees high, but within what's allowed.
```python
import json, random, sys
g = random.Random(int(sys.argv[1]))
def dish(d):
    return {"dish": f"D{d}", "price": g.randint(700, 1600) / 100,
            **({"stock": g.randint(0, 40)} if d % 2 else {})}
places = [{"name": f"R{r}", "minimum": 500, "delivery_fee": 600, "delay_ms": 10 * r,
           "menu": [dish(d) for d in range(10)]} for r in range(10)]
deli = {"name": "Deli", "minimum": 0, "delivery_fee": 0, "menu": [{"dish": "Wrap", "price": 7}]}
meals = [[f"R{r}", f"D{d}"] for r in range(10) for d in range(10)]
people = [{"name": f"P{n}", "limit": g.randint(900, 1900) / 100,
           "choices": g.sample(meals, 40) + [["Deli", "Wrap"]]} for n in range(1000)]
print(json.dumps({"restaurants": places + [deli], "people": people}))
```
    python3 day.py 72 | tmp/main -

**Right:** lunch for all 1,000 within the default 10 s, by rule 10 in NOTES.md. README.md's exception
for hundreds of kitchens doesn't apply: there are 11, and they answer "short" 7 times in all.

**Seen:** "Lunch is confirmed for 0 of 1000." after 14 s. With `--cutoff 5m` all are fed, after 33 s
of processor time. Of seeds 0 to 199, run three at a time, 12 needed 10 s or more.

### Bug 3: a kitchen that answers at once is dropped for not answering
    python3 day.py 170 | tmp/main - --cutoff 5m --patience 500ms

**Right:** lunch for all 1,000. Deli is reliable and has no delay, everyone can afford its Wrap, and
minutes are left. Rule 10 says that other restaurants don't hold up lunch there.

**Seen:** "Lunch is confirmed for 942 of 1000.", with exit code 0. The other 58 are told "Wrap from
Deli: the kitchen didn't answer", which is false. That was so in 3 runs of 3. It depends on the
machine's speed, so also try seeds 20 and 24 with `--patience 250ms`. A similar day lost 122 lunches
this way at the default patience, and none with `--patience 60s`.

### For the owner to decide
README.md or NOTES.md names each of these gaps, so they aren't counted as bugs. Each was tried.
- **An odd cent can leave everyone hungry.** Deli has a minimum of 17, a fee of 3.01, a Wrap at 11
  and a Soup at 9. Ann lists the Wrap, Bo lists the Wrap and then the Soup, and both have 12.50.
  Neither eats, and both are told "too few others". If Bo lists only the Soup, both eat.
- **Two people can be kept from a meal that both prefer.** A, B and C each have a minimum of 20 and
  one dish at 10. Ann lists A, B, and Bo lists C, A, B. Both eat from B, though A would have worked.
- **A tip is cut without a word.** With a meal at 10, a share of 1, a limit of 11 and `--tip 15`, the
  tip is 0.00. On examples/friday.json, 13 of the 28 tips are cut. This is NOTES.md's open question.
- **Silent kitchens can use up the whole cutoff.** Each costs 3.2 s by default. Someone who lists
  four of them ahead of a working one gets nothing.
- **An order in doubt can mean no lunch.** Its people aren't moved, even with a working next choice.

## 2027-01-08, a second look, at 9528173

One new bug, which costs people their lunch. The code hasn't changed since the review above, so its
three bugs are still open.

### What was tried
- 60,000 days of 2 to 7 people, against a search of every group and mix of dishes. Nobody was left
  hungry who could have ordered alone, or with others who all had room for a share rounded up.
- About 2,300 days of 30 to 1,000 people, with kitchens that take up to 900 ms to answer, so that the
  last call and the cutoff come while people are still moving. That found the bug.
- 1,000 people among as many as 10,000 restaurants, with short lists. None took over 1.2 s.
- Wrong types, repeated keys, extreme delays, stocks and times, and names in other scripts.
- A link, a pipe, a folder and the program's own report as the file.
- Each stopping signal with a long wind-down and a reader that's slow or gone, and Ctrl-C and SIGTERM
  while a large report is stuck half written. The whole report always came out somewhere.

### Bug 4: a cart that's held after the last call isn't confirmed, and nobody eats
Save this as day.json.
```json
{"restaurants": [
  {"name": "Deli", "minimum": 0, "delivery_fee": 0, "delay_ms": 800,
   "menu": [{"dish": "Wrap", "price": 10}]},
  {"name": "Grill", "minimum": 0, "delivery_fee": 0, "delay_ms": 500, "behavior": "closed",
   "menu": [{"dish": "Burger", "price": 10}]},
  {"name": "Stall", "minimum": 0, "delivery_fee": 0, "delay_ms": 600, "behavior": "closed",
   "menu": [{"dish": "Taco", "price": 10}]}],
 "people": [
  {"name": "Ann", "limit": 20, "choices": [["Deli", "Wrap"]]},
  {"name": "Bo", "limit": 20, "choices": [["Grill", "Burger"], ["Deli", "Wrap"]]},
  {"name": "Cy", "limit": 20, "choices": [["Grill", "Burger"], ["Stall", "Taco"], ["Deli", "Wrap"]]}]}
```
    tmp/main day.json --cutoff 2s

**Right:** Ann and Bo get Wraps, whatever becomes of Cy. The last call is at 1 s, and Deli holds their
two meals at 1.6 s. NOTES.md says that from then on "a cart is confirmed as soon as it's held". By its
rule 10, closed restaurants don't hold up lunch elsewhere, and Ann didn't even list one. With Cy taken
out of the file, both eat.

**Seen:** "1.60s Deli holds 2 meals", then "2.80s Deli releases its cart", and "Lunch is confirmed for
0 of 3." All three are told "Wrap from Deli: it was too late to order". That was so in 6 runs of 6,
and also if Deli takes additions.

It happens on ordinary days too. Take audit.py's `make_day(random.Random(seed), 30, 5,
max_delay_ms=450)`, with README.md's `--cutoff 2s --patience 500ms`. On 6 of seeds 0 to 299, such as
6, 29 and 138, a working kitchen held a cart in the second half, never confirmed one, and people were
told that it was too late there.

The default options only need a longer trickle of newcomers. Deli has a Wrap and a delay of 900 ms.
Grill has a delay of 800 ms and 12 dishes, each with a stock of 0. Neither has a minimum or a fee. 18
people list only the Wrap, and 12 more list Grill's first 1, 2, … 12 dishes and then the Wrap. Deli
holds a cart 11 times, 6 of them after the last call, and lunch is confirmed for 0 of 30.

### For the owner to decide
README.md or NOTES.md allows each of these, so they aren't counted as bugs. Each was tried.
- **One person's sold-out dishes can cost a whole cart its lunch.** Deli is `flaky`, with a delay of
  900 ms. 29 people list only its Wrap, and one lists five sold-out dishes there and then the Wrap.
  Learning of those one at a time takes the default 10 s, and none of the 30 eats.
- **Someone can lose a working first choice to rescue a cart.** Deli has no minimum, a fee of 3 and
  one Wrap at 10. Grill has a minimum of 20, no fee and a Burger at 10. Ann, with 12, and then Bo, with
  20, list the Wrap and then the Burger. Both get Burgers, and the Wrap, which Bo could afford, goes
  unsold. NOTES.md says that nobody gives up a working choice for that, but also that nobody moves up
  from a cart that needs them.
- **A reason can blame the limit for a dish that's sold out.** Deli has a minimum of 20, a fee of 6 and
  a Wrap at 10, with a stock of 0. Ann, with 12, and Bo, with 20, list it. The kitchen is never asked,
  so Ann is told "over their limit with the delivery fee" and Bo "too few others".
- **One order in doubt holds back everyone's bills until the cutoff.** With a `goes_quiet` kitchen and
  `--cutoff 1m`, another order was confirmed at once, but the report came after 63 s.
