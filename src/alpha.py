"""Krippendorff's alpha, in exact fractions. This answers the port in alpha.stet.

Alpha is 1 - observed / expected. Both add up the distances between pairs of labels: the observed
disagreement within each unit, and the expected one among all labels, as if they were shuffled.
"""

from abc import ABC, abstractmethod
from collections import Counter, defaultdict
from collections.abc import Callable, Collection
from fractions import Fraction
from functools import cache, cached_property
from itertools import combinations, combinations_with_replacement, pairwise
from typing import NamedTuple

from stet import Confusion, Dispute, Measure, Ratio

BLOCK = 128  # How many labels are compared with a SetGroup at once. More would only take more memory.


class Metric(ABC):
    """A measure of how far apart one question's labels are. A label is a sorted tuple of categories."""

    def __init__(self, counts):
        self.counts = counts  # How often each label was given.

    @abstractmethod
    def distance(self, a, b):
        """Returns the distance between two different labels."""

    @abstractmethod
    def total_distance(self):
        """Adds that up over all pairs of the labels that were given."""

    @abstractmethod
    def after(self, changes):
        """Returns the Relabelled for a dict from labels to their replacements, and changes nothing."""


class Relabelled(NamedTuple):
    """What a metric becomes when some labels are replaced."""

    distance: Callable  # Between two different labels, as they are afterwards.
    total_distance: int | Fraction
    moved: Collection  # Some of the old labels. Any two others are as far apart as they were.


class Nominal(Metric):
    """Any two different labels are equally far apart."""

    def distance(self, a, b):
        return 1

    def total_distance(self):
        return (self.counts.total() ** 2 - sum(count**2 for count in self.counts.values())) // 2

    def after(self, changes):
        changed = Nominal(recounted(self.counts, changes))
        return Relabelled(changed.distance, changed.total_distance(), moved=changes.keys())


class Ordinal(Metric):
    """Labels are as far apart as the square of the gap between their average ranks."""

    def __init__(self, counts):
        super().__init__(counts)
        self.ranks = {}  # Doubled, to keep them whole. Alpha is the same on any scale.
        below = 0
        for label in sorted(counts):
            self.ranks[label] = 2 * below + counts[label]
            below += counts[label]

    def distance(self, a, b):
        return (self.ranks[a] - self.ranks[b]) ** 2

    def total_distance(self):
        # Over all pairs of n numbers, the squared gaps add up to n * (sum of squares) - (sum) ** 2.
        total = sum(count * self.ranks[label] for label, count in self.counts.items())
        squares = sum(count * self.ranks[label] ** 2 for label, count in self.counts.items())
        return self.counts.total() * squares - total**2

    def after(self, changes):
        changed = Ordinal(recounted(self.counts, changes))
        reranked = {label for label, rank in self.ranks.items() if changed.ranks.get(label) != rank}
        return Relabelled(changed.distance, changed.total_distance(), moved=reranked | changes.keys())


class Masi(Metric):
    """Labels are sets, and are closer the more they overlap."""

    def __init__(self, counts):
        super().__init__(counts)
        # Nearly every set may be different, which makes too many pairs to visit. But a distance
        # depends only on three sizes, so it's enough to count the pairs that have each.
        self.sets = Sets(counts)
        self.pairs = self.sets.count_pairs(self.sets)

    def distance(self, a, b):
        return masi_distance(len(a), len(b), len(set(a) & set(b)))

    def total_distance(self):
        return total_masi_distance(self.pairs)

    def after(self, changes):
        pairs = self.pairs.copy()

        def shift(counted, times, a_growth, b_growth, gain):
            for (a_size, b_size, shared), count in counted.items():
                pairs[a_size, b_size, shared] -= times * count
                pairs[a_size + a_growth, b_size + b_growth, shared + gain] += times * count

        # Start as if each batch kept its overlaps, and no other label changed. That's so for its
        # pairs with the labels that are in no batch.
        batches = self.batches(changes)
        for batch in batches:
            if batch.growth:
                shift(batch.sets.count_pairs(self.sets), 2, batch.growth, 0, 0)

        # Then take that back for the pairs within the batches, and shift those by what's true.
        for a, b in combinations_with_replacement(batches, 2):
            gain = len(a.new & b.new) - len(a.old & b.old)
            if a.growth or b.growth or gain:
                counted, ends = a.sets.count_pairs(b.sets), 1 if a is b else 2
                shift(counted, -ends, a.growth, 0, 0)
                shift(counted, -ends, 0, b.growth, 0)
                shift(counted, ends, a.growth, b.growth, gain)

        return Relabelled(self.distance, total_masi_distance(pairs), moved=changes.keys())

    def batches(self, changes):
        """Groups the labels that change, or have a category that moves. Small batches come first."""
        moving = frozenset().union(*(set(old).symmetric_difference(new) for old, new in changes.items()))
        found = defaultdict(dict)
        for label in set(changes).union(*(self.labels_with[category] for category in moving)):
            old, new = moving.intersection(label), moving.intersection(changes.get(label, label))
            found[old, new][label] = self.counts[label]
        return [Batch(*key, found[key]) for key in sorted(found, key=lambda key: len(found[key]))]

    @cached_property
    def labels_with(self):
        found = defaultdict(list)
        for label in self.counts:
            for category in label:
                found[category].append(label)
        return found


class Batch:
    """Labels that change alike. Of the categories that move, each has `old` before and `new` after."""

    def __init__(self, old, new, counts):
        self.old, self.new = old, new
        self.growth = len(new) - len(old)
        self.sets = Sets(counts)


class Sets:
    """Labels and their counts, laid out so that many pairs of them can be compared at once."""

    def __init__(self, counts):
        self.counts = counts

    def count_pairs(self, others):
        """Counts the pairs of one of these and one of `others`, by their sizes and their overlap."""
        pairs = Counter()
        for (size, count), columns in self.blocks:
            for other_size, group in others.groups.items():
                for shared, found in enumerate(group.count_by_overlap(columns)):
                    if found:
                        pairs[size, other_size, shared] += count * found
        return pairs

    @cached_property
    def blocks(self):
        """Labels of one size and count, in columns: their first categories, their second, and so on."""
        alike = defaultdict(list)
        for label, count in self.counts.items():
            alike[len(label), count].append(label)
        return [
            (key, list(zip(*labels[at : at + BLOCK])))
            for key, labels in alike.items()
            for at in range(0, len(labels), BLOCK)
        ]

    @cached_property
    def groups(self):
        by_size = defaultdict(dict)
        for label, count in self.counts.items():
            by_size[len(label)][label] = count
        return {size: SetGroup(counts) for size, counts in by_size.items()}


class SetGroup:
    """Many sets, with one bit for each, so that labels can be compared with all of them at once."""

    def __init__(self, counts):
        self.size = 0
        holders = defaultdict(int)  # For each category, the sets that have it.
        for label, count in counts.items():
            bits = ((1 << count) - 1) << self.size
            self.size += count
            for category in label:
                holders[category] |= bits
        nobody = bytes((self.size + 7) // 8)
        self.holders = defaultdict(lambda: nobody)
        self.holders.update((category, bits.to_bytes(len(nobody))) for category, bits in holders.items())

    def count_by_overlap(self, columns):
        """Pairs a block's labels with the sets. Returns how many pairs share nothing, one category, and so on."""
        at_least = []  # With one bit for each pair: those that share one category or more, two or more...
        for column in columns:
            carry = holders = int.from_bytes(b"".join(map(self.holders.__getitem__, column)))
            for level, had in enumerate(at_least):
                at_least[level] = had | carry
                carry = had & holders
            if carry:
                at_least.append(carry)
        totals = [self.size * len(columns[0]), *(pairs.bit_count() for pairs in at_least), 0]
        return [total - more for total, more in pairwise(totals)]


def total_masi_distance(pairs):
    # They count each pair from both ends, and each label with itself, at no distance.
    return Fraction(sum(count * masi_distance(*sizes) for sizes, count in pairs.items() if count), 2)


@cache
def masi_distance(a_size, b_size, shared):
    jaccard = Fraction(shared, a_size + b_size - shared)
    if shared == a_size == b_size:
        monotonicity = 1
    elif shared == min(a_size, b_size):
        monotonicity = Fraction(2, 3)
    else:
        monotonicity = Fraction(1, 3)
    return 1 - jaccard * monotonicity


METRICS = {Measure.nominal: Nominal, Measure.ordinal: Ordinal, Measure.masi: Masi}


class Question:
    """One question's units. Each is kept as a sorted tuple, so that equal ones are worked out once."""

    def __init__(self, measure, units):
        self.positions = defaultdict(list)
        for position, unit in enumerate(units):
            self.positions[tuple(sorted(map(tuple, unit)))].append(position)
        counts = Counter(tuple(label) for unit in units for label in unit)
        self.metric = METRICS[measure](counts)
        self.expected = expected_disagreement(self.metric.total_distance(), counts.total())

    def observed(self):
        return sum(len(at) * self.observed_in(unit) for unit, at in self.positions.items())

    def observed_in(self, unit):
        return sum(weight * self.metric.distance(a, b) for a, b, weight in differing_pairs(unit))

    def observed_by_pair(self, unit):
        """Returns how much of a unit's disagreement would go if each confused pair were one category."""
        amounts = Counter()
        for a, b, weight in differing_pairs(unit):
            distance = self.metric.distance(a, b)
            for pair in confused_pairs(a, b):
                a_merged, b_merged = merged(a, *pair), merged(b, *pair)
                left = 0 if a_merged == b_merged else self.metric.distance(a_merged, b_merged)
                amounts[pair] += weight * (distance - left)
        return amounts


class Scorer:
    """Scores a question with some labels replaced, by going over just the pairs that are affected."""

    def __init__(self, question):
        self.metric = question.metric
        self.observed = question.observed()
        self.partners = defaultdict(Counter)  # For each label, the weight of its pairs with each other.
        for unit, positions in question.positions.items():
            for a, b, weight in differing_pairs(unit):
                self.partners[a][b] += len(positions) * weight
                self.partners[b][a] = self.partners[a][b]

    @staticmethod
    def new(measure, units):
        return Scorer(Question(measure, units))

    def score_with(self, changes):
        changes = {tuple(old): tuple(new) for old, new in changes}
        relabelled = self.metric.after(changes)
        expected = expected_disagreement(relabelled.total_distance, self.metric.counts.total())
        return alpha(self.observed_with(changes, relabelled), expected)

    def observed_with(self, changes, relabelled):
        distance, moved = relabelled.distance, relabelled.moved
        observed = self.observed
        for a in moved:
            new_a = changes.get(a, a)
            for b, weight in self.partners.get(a, {}).items():
                if b in moved and b < a:
                    continue  # It's counted from its other end.
                new_b = changes.get(b, b)
                before = self.metric.distance(a, b)
                after = 0 if new_a == new_b else distance(new_a, new_b)
                if before != after:
                    observed += weight * (after - before)
        return observed


def expected_disagreement(total_distance, label_count):
    return Fraction(total_distance, label_count - 1) if label_count else 0


def alpha(observed, expected):
    """Returns None if chance would never disagree, which is when no two labels differ."""
    return to_ratio(1 - observed / expected) if expected else None


def recounted(counts, changes):
    found = counts.copy()
    for old in changes:
        del found[old]
    for old, new in changes.items():
        found[new] += counts[old]
    return found


def differing_pairs(unit):
    """Yields each pair of different labels in a unit, with its weight.

    The weights make every label count once, however many others it's compared with.
    """
    for (a, a_count), (b, b_count) in combinations(Counter(unit).items(), 2):
        yield a, b, Fraction(a_count * b_count, len(unit) - 1)


def confused_pairs(a, b):
    """Pairs what only one label has with what only the other has, or else with what they share."""
    a, b = set(a), set(b)
    return [(min(x, y), max(x, y)) for x in a - b or a for y in b - a or b]


def merged(label, first, second):
    return tuple(sorted({first if category == second else category for category in label}))


def largest_first(amounts):
    return sorted(amounts, key=lambda key: (-amounts[key], key))


def to_ratio(fraction):
    return Ratio(fraction.numerator, fraction.denominator)


def score(measure, units):
    question = Question(measure, units)
    return alpha(question.observed(), question.expected)


def confusions(measure, units):
    question = Question(measure, units)
    amounts, positions = Counter(), defaultdict(list)
    for unit, unit_positions in question.positions.items():
        for pair, amount in question.observed_by_pair(unit).items():
            amounts[pair] += len(unit_positions) * amount
            positions[pair] += unit_positions
    return [
        Confusion(*pair, to_ratio(amounts[pair] / question.expected), sorted(positions[pair]))
        for pair in largest_first(amounts)
    ]


def disputes(codings):
    costs = Counter()
    for coding in codings:
        question = Question(coding.measure, coding.units)
        for unit, positions in question.positions.items():
            if observed := question.observed_in(unit):
                cost = observed / question.expected
                for position in positions:
                    costs[coding.sources[position]] += cost
    return [Dispute(submission, to_ratio(costs[submission])) for submission in largest_first(costs)]
