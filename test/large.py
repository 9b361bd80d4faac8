#!/usr/bin/env python3
"""Plans a large ranch's season with the built program, and checks what it prints.

The places are too few and the limit is low, so cows compete for bulls and some are left out.
"""
import random
from collections import Counter
from fractions import Fraction
from functools import cache

from program import run, write

GENERATIONS, COWS, BULLS, CAPACITY = 10, 2000, 60, 30
LIMIT = Fraction(1, 100)

rng = random.Random(1)
parents, males, females = {}, [], []
for generation in range(GENERATIONS):
    bulls = [f"B{generation}-{i}" for i in range(BULLS)]
    cows = [f"C{generation}-{i}" for i in range(COWS)]
    for name in bulls + cows:
        parents[name] = (rng.choice(males[-2 * BULLS:]), rng.choice(females[-2 * COWS:])) if males else ("", "")
    males += bulls
    females += cows
birth_order = {name: at for at, name in enumerate(parents)}


@cache
def kinship(one, other):
    """The textbook's recursion."""
    if not one or not other:
        return Fraction(0)
    if one == other:
        return (1 + kinship(*parents[one])) / 2
    older, younger = sorted([one, other], key=birth_order.get)
    return sum(kinship(parent, older) for parent in parents[younger]) / 2


rows = [f"{name},{'M' if name[0] == 'B' else 'F'},{sire},{dam}" for name, (sire, dam) in parents.items()]
rng.shuffle(rows)
write("herd.csv", "id,sex,sire,dam", rows)
write("bulls.csv", "id,capacity", [f"{bull},{CAPACITY}" for bull in bulls])
write("cows.csv", "id", cows)

animals = run("inbreeding herd.csv", 0)[0][1:]
assert len(animals) == len(parents)
for name, _, exactly, *_ in rng.sample(animals, 200):
    assert Fraction(exactly) == kinship(*parents[name]), name

sections = run(f"plan herd.csv --bulls bulls.csv --cows cows.csv --limit {LIMIT}", 3)
served, left_out = sections[1][1:], sections[2][1:]
assert sorted(row[0] for row in served + left_out) == sorted(cows)
assert Counter(row[1] for row in served) == dict.fromkeys(bulls, CAPACITY)
assert all(Fraction(row[3]) <= LIMIT for row in served)
for cow, bull, _, exactly, *_ in rng.sample(served, 200):
    assert Fraction(exactly) == kinship(cow, bull), cow

# Half of the served cows are now chosen for the bulls that they had, so the best plan is as good.
chosen = {cow: bull for cow, bull, *_ in served[::2]}
write("cows.csv", "id,bull", [f"{cow},{chosen.get(cow, '')}" for cow in cows])
again = run(f"plan herd.csv --bulls bulls.csv --cows cows.csv --limit {LIMIT}", 3)
assert len(again[1][1:]) == len(served)
assert sum(Fraction(row[3]) for row in again[1][1:]) == sum(Fraction(row[3]) for row in served)
assert chosen.items() <= {row[0]: row[1] for row in again[1][1:]}.items()
assert Counter(row[1] for row in again[1][1:]) == dict.fromkeys(bulls, CAPACITY)
