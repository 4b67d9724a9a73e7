# Reviews

## 2027-01-08, at 26a66bc

Three bugs. None of them charges anyone wrongly, but each costs someone their lunch.

### What was tried
- 15,000 small days with every kind of kitchen, additions, tips and cutoffs from 8 ms, checked by
  test/audit.py's rules. All passed.
- About 1,000 days of 1,000 people, with up to 80 restaurants and lists of up to 41 meals.
- Odd names, amounts and options, and files that are empty of people, cut short or doubled.
- Repeated and mixed signals, a suspension past the cutoff, and output that's blocked, full or closed.

### Bug 1: a scarce portion goes to someone who signed up later
```json
{"restaurants": [
  {"name": "Grill", "minimum": 30, "delivery_fee": 0, "menu": [{"dish": "Burger", "price": 10}]},
  {"name": "Deli", "minimum": 0, "delivery_fee": 0,
   "menu": [{"dish": "Wrap", "price": 10, "stock": 1}]}],
 "people": [
  {"name": "Ann", "limit": 20, "choices": [["Grill", "Burger"], ["Deli", "Wrap"]]},
  {"name": "Bo", "limit": 20, "choices": [["Deli", "Wrap"]]}]}
```
**Right:** Ann gets the Wrap. README.md says that "scarce portions go by the file's order", and that
"rank doesn't count, so someone's second choice can take the last portion of a later person's only
choice". Nothing had been held or ordered for Bo when the shortage came to light.

**Seen:** Bo gets it, and Ann is told "Wrap from Deli: sold out". She also loses it if it's Grill's
fee that she can't pay, but she gets it if Grill is `closed`. On 40 of 300 ordinary days (audit.py's
`make_day`, with 30 people and 5 reliable kitchens), someone without lunch was told "sold out" of a
dish that a later person got, for a bill within the earlier one's limit.

The ticket in b169575 settled that portions go by the file's order, and also that they "stay as they
are". On this day the two disagree, so the owner may prefer to change the rule.

### Bug 2: a day of 1,000 people isn't planned in time, and nobody eats
Save this as day.py. Every kitchen is reliable, and everyone's list ends with a Wrap from Deli, which
has no minimum, fee or shortage. The lists are long and the fees high, but within what's allowed.
```python
import json, random, sys
g = random.Random(int(sys.argv[1]))
def dish(d):
    return {"dish": f"D{d}", "price": g.randint(700, 1600) / 100,
            **({"stock": g.randint(0, 40)} if d % 2 else {})}
places = [{"name": f"R{r}", "minimum": 500, "delivery_fee": 600, "delay_ms": 10 * r,
           "menu": [dish(d) for d in range(10)]} for r in range(10)]
deli = {"name": "Deli", "minimum": 0, "delivery_fee": 0, "menu": [{"dish": "Wrap", "price": 7}]}
meals = [[f"R{r}", f"D{d}"] for r in range(10) for d in range(10)]
people = [{"name": f"P{n}", "limit": g.randint(900, 1900) / 100,
           "choices": g.sample(meals, 40) + [["Deli", "Wrap"]]} for n in range(1000)]
print(json.dumps({"restaurants": places + [deli], "people": people}))
```
    python3 day.py 72 | tmp/main -

**Right:** lunch for all 1,000 within the default 10 s, by rule 10 in NOTES.md. README.md's exception
for hundreds of kitchens doesn't apply: there are 11, and they answer "short" 7 times in all.

**Seen:** "Lunch is confirmed for 0 of 1000." after 14 s. With `--cutoff 5m` all are fed, after 33 s
of processor time. Of seeds 0 to 199, run three at a time, 12 needed 10 s or more.

### Bug 3: a kitchen that answers at once is dropped for not answering
    python3 day.py 170 | tmp/main - --cutoff 5m --patience 500ms

**Right:** lunch for all 1,000. Deli is reliable and has no delay, everyone can afford its Wrap, and
minutes are left. Rule 10 says that other restaurants don't hold up lunch there.

**Seen:** "Lunch is confirmed for 942 of 1000.", with exit code 0. The other 58 are told "Wrap from
Deli: the kitchen didn't answer", which is false. That was so in 3 runs of 3. It depends on the
machine's speed, so also try seeds 20 and 24 with `--patience 250ms`. A similar day lost 122 lunches
this way at the default patience, and none with `--patience 60s`.

### For the owner to decide
README.md or NOTES.md names each of these gaps, so they aren't counted as bugs. Each was tried.
- **An odd cent can leave everyone hungry.** Deli has a minimum of 17, a fee of 3.01, a Wrap at 11
  and a Soup at 9. Ann lists the Wrap, Bo lists the Wrap and then the Soup, and both have 12.50.
  Neither eats, and both are told "too few others". If Bo lists only the Soup, both eat.
- **Two people can be kept from a meal that both prefer.** A, B and C each have a minimum of 20 and
  one dish at 10. Ann lists A, B, and Bo lists C, A, B. Both eat from B, though A would have worked.
- **A tip is cut without a word.** With a meal at 10, a share of 1, a limit of 11 and `--tip 15`, the
  tip is 0.00. On examples/friday.json, 13 of the 28 tips are cut. This is NOTES.md's open question.
- **Silent kitchens can use up the whole cutoff.** Each costs 3.2 s by default. Someone who lists
  four of them ahead of a working one gets nothing.
- **An order in doubt can mean no lunch.** Its people aren't moved, even with a working next choice.
