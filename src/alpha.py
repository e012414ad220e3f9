"""Krippendorff's alpha, in exact fractions. This answers the port in alpha.stet.

Alpha is 1 - observed / expected. Both add up the distances between pairs of labels: the observed
disagreement within each unit, and the expected one among all labels, as if they were shuffled.
"""

from collections import Counter, defaultdict
from fractions import Fraction
from functools import cache
from itertools import combinations, pairwise

from stet import Confusion, Dispute, Measure, Ratio


class Nominal:
    """Any two different labels are equally far apart."""

    def __init__(self, counts):
        self.counts = counts

    def distance(self, a, b):
        return 1

    def total_distance(self):
        return (self.counts.total() ** 2 - sum(count**2 for count in self.counts.values())) // 2


class Ordinal:
    """Labels are as far apart as the square of the gap between their average ranks."""

    def __init__(self, counts):
        self.counts = counts
        self.ranks = {}
        below = 0
        for label in sorted(counts):
            self.ranks[label] = below + Fraction(counts[label], 2)
            below += counts[label]

    def distance(self, a, b):
        return (self.ranks[a] - self.ranks[b]) ** 2

    def total_distance(self):
        # Over all pairs of n numbers, the squared gaps add up to n * (sum of squares) - (sum) ** 2.
        total = sum(count * self.ranks[label] for label, count in self.counts.items())
        squares = sum(count * self.ranks[label] ** 2 for label, count in self.counts.items())
        return self.counts.total() * squares - total**2


class Masi:
    """Labels are sets, and are closer the more they overlap."""

    def __init__(self, counts):
        self.counts = counts

    def distance(self, a, b):
        return masi_distance(len(a), len(b), len(set(a) & set(b)))

    def total_distance(self):
        # Nearly every set may be different, which makes too many pairs to visit. But a distance
        # depends only on three sizes, so it's enough to count the pairs that have each.
        groups = defaultdict(SetGroup)
        for label in self.counts.elements():
            groups[len(label)].add(label)

        pairs = Counter()
        for label, count in self.counts.items():
            for size, group in groups.items():
                for shared, others in enumerate(group.count_by_overlap(label)):
                    if others:
                        pairs[len(label), size, shared] += count * others

        # That counted each pair from both ends, and each label with itself, at no distance.
        return sum(count * masi_distance(*sizes) for sizes, count in pairs.items()) / 2


class SetGroup:
    """Many sets, with one bit for each, so that a label can be compared with all of them at once."""

    def __init__(self):
        self.size = 0
        self.holders = defaultdict(int)  # For each category, the sets that have it.

    def add(self, label):
        for category in label:
            self.holders[category] |= 1 << self.size
        self.size += 1

    def count_by_overlap(self, label):
        """Returns how many of the sets share no categories with `label`, how many share one, and so on."""
        at_least = [(1 << self.size) - 1] + [0] * len(label)
        for done, category in enumerate(label):
            holders = self.holders[category]
            for shared in range(done, -1, -1):
                at_least[shared + 1] |= at_least[shared] & holders
        totals = [sets.bit_count() for sets in at_least] + [0]
        return [total - more for total, more in pairwise(totals)]


@cache
def masi_distance(a_size, b_size, shared):
    jaccard = Fraction(shared, a_size + b_size - shared)
    if shared == a_size == b_size:
        monotonicity = 1
    elif shared == min(a_size, b_size):
        monotonicity = Fraction(2, 3)
    else:
        monotonicity = Fraction(1, 3)
    return 1 - jaccard * monotonicity


# Each is made from a count of every label. `distance` is between two different labels, and
# `total_distance` adds that up over all pairs of the labels that were counted.
METRICS = {Measure.nominal: Nominal, Measure.ordinal: Ordinal, Measure.masi: Masi}


class Question:
    """One question's units. Each is kept as a sorted tuple, so that equal ones are worked out once."""

    def __init__(self, measure, units):
        self.positions = defaultdict(list)
        for position, unit in enumerate(units):
            self.positions[tuple(sorted(map(tuple, unit)))].append(position)
        counts = Counter(tuple(label) for unit in units for label in unit)
        self.metric = METRICS[measure](counts)
        self.expected = Fraction(self.metric.total_distance(), counts.total() - 1) if counts else 0

    def observed_in(self, unit):
        return sum(weight * self.metric.distance(a, b) for a, b, weight in differing_pairs(unit))

    def observed_by_pair(self, unit):
        """Returns how much of a unit's disagreement would go if each confused pair were one category."""
        amounts = Counter()
        for a, b, weight in differing_pairs(unit):
            distance = self.metric.distance(a, b)
            for pair in confused_pairs(a, b):
                a_merged, b_merged = merged(a, *pair), merged(b, *pair)
                left = 0 if a_merged == b_merged else self.metric.distance(a_merged, b_merged)
                amounts[pair] += weight * (distance - left)
        return amounts


def differing_pairs(unit):
    """Yields each pair of different labels in a unit, with its weight.

    The weights make every label count once, however many others it's compared with.
    """
    for (a, a_count), (b, b_count) in combinations(Counter(unit).items(), 2):
        yield a, b, Fraction(a_count * b_count, len(unit) - 1)


def confused_pairs(a, b):
    """Pairs what only one label has with what only the other has, or else with what they share."""
    a, b = set(a), set(b)
    return [(min(x, y), max(x, y)) for x in a - b or a for y in b - a or b]


def merged(label, first, second):
    return tuple(sorted({first if category == second else category for category in label}))


def largest_first(amounts):
    return sorted(amounts, key=lambda key: (-amounts[key], key))


def to_ratio(fraction):
    return Ratio(fraction.numerator, fraction.denominator)


def score(measure, units):
    question = Question(measure, units)
    if question.expected == 0:
        return None
    observed = sum(len(at) * question.observed_in(unit) for unit, at in question.positions.items())
    return to_ratio(1 - observed / question.expected)


def confusions(measure, units):
    question = Question(measure, units)
    amounts, positions = Counter(), defaultdict(list)
    for unit, unit_positions in question.positions.items():
        for pair, amount in question.observed_by_pair(unit).items():
            amounts[pair] += len(unit_positions) * amount
            positions[pair] += unit_positions
    return [
        Confusion(*pair, to_ratio(amounts[pair] / question.expected), sorted(positions[pair]))
        for pair in largest_first(amounts)
    ]


def disputes(codings):
    costs = Counter()
    for coding in codings:
        question = Question(coding.measure, coding.units)
        for unit, positions in question.positions.items():
            if observed := question.observed_in(unit):
                cost = observed / question.expected
                for position in positions:
                    costs[coding.sources[position]] += cost
    return [Dispute(submission, to_ratio(costs[submission])) for submission in largest_first(costs)]
