#!/usr/bin/env python3
"""Plans a season on a ranch where thousands of calves have a group for a sire, and checks the figures.

Old bulls and their possible dams are listed too, so some pairs are each other's ancestors.
"""
import random
from fractions import Fraction
from functools import cache

from program import run, write

GENERATIONS, COWS, BULLS, GROUPS = 12, 400, 24, 5
LIMIT = Fraction(1, 16)

rng = random.Random(1)
sires, dams, groups, rows, males, females = {}, {}, {}, [], [], []
for generation in range(GENERATIONS):
    paddocks = [f"G{generation}-{i}" for i in range(GROUPS if males else 0)]
    for paddock in paddocks:
        groups[paddock] = rng.sample(males[-2 * BULLS:], rng.randint(2, 7))
    bulls = [f"B{generation}-{i}" for i in range(BULLS)]
    cows = [f"C{generation}-{i}" for i in range(COWS)]
    for name in bulls + cows:
        sire = rng.choice(paddocks if rng.random() < 0.7 else males[-2 * BULLS:]) if males else ""
        sires[name] = groups.get(sire, [sire])
        dams[name] = rng.choice(females[-2 * COWS:]) if females else ""
        rows.append(f"{name},{'M' if name[0] == 'B' else 'F'},{sire},{dams[name]}")
    males += bulls
    females += cows
birth_order = {name: at for at, name in enumerate(sires)}


@cache
def kinship(one, other, settled=()):
    """The textbook's recursion, with each calf's own draw among its sires, unless it's settled."""
    if not one or not other:
        return Fraction(0)
    older, younger = sorted([one, other], key=birth_order.get)
    fathers = [sire for calf, sire in settled if calf == younger] or sires[younger]
    still = tuple((calf, sire) for calf, sire in settled if birth_order[calf] < birth_order[younger])
    partner = dams[younger] if one == other else older
    by_sire = sum(kinship(father, partner, still) for father in fathers) / len(fathers)
    return (by_sire + (1 if one == other else kinship(dams[younger], older, still))) / 2


def worst(cow, bull):
    return max(kinship(cow, bull, ((cow, hers), (bull, his))) for hers in sires[cow] for his in sires[bull])


def percent(figure):
    thousandths = int(figure * 100_000 + Fraction(1, 2))
    return f"{thousandths // 1000}.{thousandths % 1000:03}%"


listed_bulls, listed_cows = males[-3 * BULLS::3], females[-3 * COWS:]
rng.shuffle(rows)
write("herd.csv", "id,sex,sire,dam", rows)
write("groups.csv", "group,bull", [f"{group},{bull}" for group in groups for bull in groups[group]])
write("bulls.csv", "id,capacity", [f"{bull},45" for bull in listed_bulls])
write("cows.csv", "id", listed_cows)

animals = run("inbreeding herd.csv --groups groups.csv", 0)[0][1:]
assert len(animals) == len(sires)
for name, _, exactly, *_ in rng.sample(animals, 50):
    assert Fraction(exactly) == 2 * kinship(name, name) - 1, name

sections = run(f"plan herd.csv --groups groups.csv --bulls bulls.csv --cows cows.csv --limit {LIMIT}", 3)
served, left_out = sections[1][1:], sections[2][1:]
assert sorted(row[0] for row in served + left_out) == sorted(listed_cows)
for cow, bull, _, exactly, at_worst, *_ in rng.sample(served, 50):
    assert Fraction(exactly) == kinship(cow, bull), cow
    assert at_worst == percent(worst(cow, bull)) and worst(cow, bull) <= LIMIT, cow

bull = males[-1]
granddam = dams[sires[bull][0]]
sections = run(f"kinship herd.csv {granddam} {bull} --groups groups.csv", 0)
assert sections[0][1][3] == f"({worst(granddam, bull)})"
assert sum(Fraction(row[2]) for row in sections[1][1:]) == kinship(granddam, bull)
