"""Works out why someone went without a meal, by README.md's rules, for audit.py.

What the kitchens said, and who was in a cart at the end, come from the program's commentary.
"""
import re
from collections import Counter, defaultdict

PRICE = "costs more than their limit"
SOLD_OUT = "sold out"
DECLINED = "the kitchen declined"
SILENT = "the kitchen didn't answer"
TOO_FEW = "too few others to reach the minimum"
FEE = "over their limit with the delivery fee"
TOO_LATE = "it was too late to order"
ALREADY_PLACED = "its order was already placed, and a second one couldn't be made"
ALL = [PRICE, SOLD_OUT, DECLINED, SILENT, TOO_FEW, FEE, TOO_LATE, ALREADY_PLACED]

STOPPING = r" *[\d.]+s Stopping: "


def can_pay_fee(day, place, picks):
    """Gives the larger shares to those with the most to spare."""
    spare = [day.limit(name) - day.price(place, dish) for name, dish in picks.items()]
    share, odd_cents = divmod(day.fee(place), len(picks))
    return all(left >= share + (at < odd_cents) for at, left in enumerate(sorted(spare)[::-1]))


class Ending:
    def __init__(self, day, orders, sold, hungry, log):
        self.day, self.orders, self.hungry = day, orders, hungry
        self.dropouts = {}
        self.scarce = set()
        self.meals = {name: tuple(person["choices"][0]) for name, person in day.people.items()}

        # The cutoff stopped these. Each has a restaurant's picks, which give each person's dish.
        self.planned, self.taken_back = defaultdict(dict), defaultdict(dict)
        self.maybe_taken_back = set()
        self.released_kinds = {}

        # How many orders each kitchen has confirmed, and had when it last declined an addition.
        self.confirmed, self.closed = Counter(), Counter()
        self.read_commentary(log)

        self.sold_out = {meal for meal in self.scarce if sold[meal] == day.stock(*meal)}
        for name in hungry:
            if self.meals[name]:
                place, dish = self.meals[name]
                self.planned[place][name] = dish

    def read_commentary(self, log):
        silences, released = Counter(), None
        for line in log.splitlines():
            if re.match(STOPPING, line):
                continue

            move = re.fullmatch(r" *[\d.]+s   (\w+): .* -> (?:nothing|(\w+) from (\w+))", line)
            if move:
                self.move(move[1], move[2] and (move[3], move[2]), released)
                continue

            place, answer = re.fullmatch(r" *[\d.]+s (\w+) (.*)", line).groups()
            released = place if answer.startswith("releases") else None
            self.scarce.update((place, dish) for dish in re.findall(r"left of (\w+)", answer))
            silences[place] = silences[place] + 1 if answer.startswith("didn't answer") else 0
            if released:
                self.released_kinds[place] = answer.split()[-1]
            if re.fullmatch(r"confirms \d.*|had already confirmed", answer):
                self.confirmed[place] += 1
            if answer.startswith("declines") and "addition" in answer:
                self.closed[place] = self.confirmed[place]
            elif answer.startswith("declines"):
                self.dropouts.setdefault(place, DECLINED)
            if silences[place] == 3:
                self.dropouts.setdefault(place, SILENT)

    def move(self, name, meal, released):
        # A release only moves anyone if it was of an order. A kitchen that hasn't been dropped is
        # only asked for that after the cutoff, but for one that has, the commentary doesn't say.
        if released in self.dropouts:
            self.maybe_taken_back.add(name)
        elif released:
            self.taken_back[released][name] = self.meals[name][1]
        self.meals[name] = meal

    def reasons(self, name, place, dish):
        """Returns the right reason, or two in the one case that the commentary leaves open."""
        day = self.day
        if day.price(place, dish) > day.limit(name):
            return [PRICE]
        if (place, dish) in self.sold_out:
            return [SOLD_OUT]
        if place in self.dropouts:
            return [self.dropouts[place]]

        latest = self.latest_cart(place)
        joined = {**latest, name: dish}
        if self.food(place, joined) < day.minimum(place):
            return [FEE if not latest and self.were_enough(name, place, dish) else TOO_FEW]
        if not can_pay_fee(day, place, joined):
            return [FEE]
        stopped = [*self.planned.items(), *self.taken_back.items()]
        if any(where == place or name in picks for where, picks in stopped):
            return [TOO_LATE]
        return [ALREADY_PLACED, TOO_LATE] if name in self.maybe_taken_back else [ALREADY_PLACED]

    def latest_cart(self, place):
        """What was still planned or else last ordered, with all of any order that it adds to."""
        orders = []
        for order in self.orders:
            if order.place == place:
                orders.append({**(orders.pop() if order.is_addition else {}), **order.picks})
        if place in self.taken_back:
            is_addition = self.released_kinds[place] == "addition"
            orders.append({**(orders.pop() if is_addition else {}), **self.taken_back[place]})

        last = orders[-1] if orders else {}
        if place not in self.planned:
            return last
        is_open = self.day.places[place].get("takes_additions") and len(orders) > self.closed[place]
        return {**(last if is_open else {}), **self.planned[place]}

    def food(self, place, picks):
        return sum(self.day.price(place, dish) for dish in picks.values())

    def were_enough(self, name, place, dish):
        """Whether those without lunch reach the minimum, and this one can't pay an even share."""
        day, group = self.day, {name: dish}
        for other in self.hungry:
            for where, wanted in day.people[other]["choices"]:
                is_possible = day.price(where, wanted) <= day.limit(other)
                if where == place and is_possible and (place, wanted) not in self.sold_out:
                    group.setdefault(other, wanted)

        bill = day.price(place, dish) + day.fee(place) // len(group)
        return self.food(place, group) >= day.minimum(place) and bill > day.limit(name)
