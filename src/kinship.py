"""The Python side of kinship.stet.

An entry is an animal or a group, and is known by its position in the pedigree. Groups are numbered
on from the animals, and None is an unknown parent.

A gene that comes from a group comes from each of its bulls with the same chance, and a group adds
nothing of its own. That gives the average over all the ways of naming the sires, since no line of
descent passes through one calf twice.

Nothing here is recursive, since the records decide how deep a pedigree goes.
"""
from collections import defaultdict
from fractions import Fraction
from math import lcm

import stet

ZERO = Fraction(0)
HALF = Fraction(1, 2)
ONE = Fraction(1)


def to_stet(fraction):
    return stet.Fraction(fraction.numerator, fraction.denominator)


def over_one_denominator(fractions):
    denominator = lcm(*{fraction.denominator for fraction in fractions})
    return [f.numerator * (denominator // f.denominator) for f in fractions], denominator


def mean_of(kinships, bulls):
    return sum((kinships[bull] for bull in bulls if bull in kinships), ZERO) / len(bulls)


class Calculator:
    def __init__(self, animals, groups, generations):
        self._parents = [(animal.sire, animal.dam) for animal in animals] + [group.bulls for group in groups]
        self._first_group = len(animals)
        self._generations = generations
        self._inbreeding = {}
        self._within_group = {}
        self._novelties = {}

    @staticmethod
    def load(animals, groups, generations):
        return Calculator(animals, groups, generations)

    def inbreeding(self, animals):
        self._learn_inbreeding(animals)
        return [to_stet(self._inbreeding[animal]) for animal in animals]

    def table(self, rows, columns):
        self._learn_inbreeding(columns)
        lineage = self._lineage(rows)

        # Each column is kept as whole numbers, which take far less memory than Fractions.
        scaled = []
        for column in columns:
            kinships = self._kinships(column, lineage)
            scaled.append(over_one_denominator([kinships.get(row, ZERO) for row in rows]))

        denominator = lcm(*(own for _, own in scaled))
        factors = [(numerators, denominator // own) for numerators, own in scaled]
        cells = [[numerators[at] * factor for numerators, factor in factors] for at in range(len(rows))]
        return stet.Table(cells, denominator)

    def shares(self, one, other):
        """Wright's method: a pair of lines of descent counts for the ancestor where they first meet."""
        self._learn_inbreeding([one])
        from_one, from_other = self._descent(one), self._descent(other)
        meetings = {
            ancestor: chance * from_other[ancestor]
            for ancestor, chance in from_one.items()
            if ancestor in from_other
        }

        shares = []
        for ancestor in reversed(self._oldest_first(meetings)):
            first_meeting = meetings[ancestor]
            # Lines that reach the same group only meet if they go on to the same bull.
            if first_meeting and ancestor < self._first_group:
                shares.append((first_meeting * self._self_kinship(ancestor), ancestor))
                # Lines that have met here may meet again further back, which mustn't count twice.
                for older, chance in self._descent(ancestor).items():
                    meetings[older] -= first_meeting * chance * chance

        shares.sort(key=lambda share: (-share[0], share[1]))
        return [stet.Share(ancestor, to_stet(kinship)) for kinship, ancestor in shares]

    def _known_parents(self, entry):
        return [parent for parent in self._parents[entry] if parent is not None]

    def _oldest_first(self, entries):
        return sorted(entries, key=self._generations.__getitem__)

    def _lineage(self, entries):
        """The entries and all of their ancestors, with parents before their calves."""
        found, waiting = set(entries), list(entries)
        while waiting:
            for parent in self._parents[waiting.pop()]:
                if parent is not None and parent not in found:
                    found.add(parent)
                    waiting.append(parent)
        return self._oldest_first(found)

    def _descent(self, entry):
        """For the entry and each ancestor, the chance that a gene of the entry's came through it."""
        chances = {entry: ONE}
        for ancestor in reversed(self._lineage([entry])):
            parents = self._parents[ancestor]
            if parents == (None, None):
                continue
            chance = chances[ancestor]
            part = chance * HALF if ancestor < self._first_group else chance / len(parents)
            for parent in parents:
                if parent is not None:
                    chances[parent] = chances[parent] + part if parent in chances else part
        return chances

    def _self_kinship(self, entry):
        if entry >= self._first_group:
            return self._within_group[entry]
        return (1 + self._inbreeding[entry]) * HALF

    def _novelty(self, animal):
        """The part of an animal's kinship with itself that its known parents don't account for."""
        if animal not in self._novelties:
            inherited = sum(map(self._self_kinship, self._known_parents(animal)), ZERO) / 4
            self._novelties[animal] = HALF - inherited
        return self._novelties[animal]

    def _kinships(self, entry, lineage):
        """The entry's kinship with each relative in a lineage. Those left out are unrelated.

        This is Colleau's method: one pass up the entry's ancestors, and one down the lineage. It
        needs the inbreeding of those ancestors.
        """
        descent = self._descent(entry)
        kinships = {}
        parents, first_group = self._parents, self._first_group
        for other in lineage:
            if other >= first_group:
                if mean := mean_of(kinships, parents[other]):
                    kinships[other] = mean
                continue
            sire, dam = parents[other]
            if sire in kinships and dam in kinships:
                kinships[other] = (kinships[sire] + kinships[dam]) * HALF
            elif sire in kinships or dam in kinships:
                kinships[other] = kinships[sire if sire in kinships else dam] * HALF
            if other in descent:
                kinships[other] = kinships.get(other, ZERO) + descent[other] * self._novelty(other)
        return kinships

    def _learn_inbreeding(self, animals):
        """Works out the inbreeding of the animals and their ancestors, for all of a sire's calves at once."""
        dams_by_sire = defaultdict(dict)
        for entry in self._lineage(animals):
            if entry >= self._first_group:
                if entry not in self._within_group:
                    # Two of a group's calves are related as the group is with itself.
                    dams_by_sire[entry][entry] = entry
                continue
            sire, dam = self._parents[entry]
            if sire is None or dam is None:
                self._inbreeding[entry] = ZERO
            elif entry not in self._inbreeding:
                dams_by_sire[sire][entry] = dam

        # A sire's ancestors all have older sires, so their inbreeding is known by his turn.
        for sire in self._oldest_first(dams_by_sire):
            dams = dams_by_sire[sire]
            kinships = self._kinships(sire, self._lineage(dams.values()))
            if sire in dams:
                self._within_group[sire] = kinships[dams.pop(sire)]
            for calf, dam in dams.items():
                self._inbreeding[calf] = kinships.get(dam, ZERO)
