"""Krippendorff's alpha, in exact fractions. This answers the port in alpha.stet.

Alpha is 1 - observed / expected. Both add up the distances between pairs of labels: the observed
disagreement within each unit, and the expected one among all labels, as if they were shuffled.
"""

from abc import ABC, abstractmethod
from collections import Counter, defaultdict, namedtuple
from fractions import Fraction
from functools import cache, cached_property
from itertools import combinations, combinations_with_replacement, pairwise

from stet import Confusion, Dispute, Measure, Ratio

BLOCK = 128  # How many labels are compared with a BitTable at once. More would only take more memory.


class Metric(ABC):
    """A measure of how far apart one question's labels are. A label is a sorted tuple of categories."""

    def __init__(self, counts):
        self.counts = counts  # How often each label was given.

    @abstractmethod
    def distance(self, a, b):
        """Returns the distance between two different labels."""

    @abstractmethod
    def total_distance(self):
        """Adds that up over all pairs of the labels that were given."""

    @abstractmethod
    def after(self, changes):
        """Returns the Relabelled for a dict from labels to their replacements, and changes nothing."""


# What a metric becomes when some labels are replaced.
Relabelled = namedtuple(
    "Relabelled",
    [
        "distance",  # A function of two different labels, as they are afterwards.
        "total_distance",  # That, added up over all pairs of the labels.
        "moved",  # Some of the old labels. Any two others are as far apart as they were.
    ],
)


class Nominal(Metric):
    """Any two different labels are equally far apart."""

    def distance(self, a, b):
        return 1

    def total_distance(self):
        return (self.counts.total() ** 2 - sum(count**2 for count in self.counts.values())) // 2

    def after(self, changes):
        changed = Nominal(recounted(self.counts, changes))
        return Relabelled(changed.distance, changed.total_distance(), moved=changes.keys())


class Ordinal(Metric):
    """Labels are as far apart as the square of the gap between their average ranks."""

    def __init__(self, counts):
        super().__init__(counts)
        self.ranks = {}  # Doubled, to keep them whole. Alpha is the same on any scale.
        below = 0
        for label in sorted(counts):
            self.ranks[label] = 2 * below + counts[label]
            below += counts[label]

    def distance(self, a, b):
        return (self.ranks[a] - self.ranks[b]) ** 2

    def total_distance(self):
        # Over all pairs of n numbers, the squared gaps add up to n * (sum of squares) - (sum) ** 2.
        total = sum(count * self.ranks[label] for label, count in self.counts.items())
        squares = sum(count * self.ranks[label] ** 2 for label, count in self.counts.items())
        return self.counts.total() * squares - total**2

    def after(self, changes):
        changed = Ordinal(recounted(self.counts, changes))
        reranked = {label for label, rank in self.ranks.items() if changed.ranks.get(label) != rank}
        return Relabelled(changed.distance, changed.total_distance(), moved=reranked | changes.keys())


class Masi(Metric):
    """Labels are sets, and are closer the more they overlap.

    Nearly every set may be different, which makes too many pairs to visit. But a distance depends
    only on a pair's shape, which is (a's size, b's size, how many categories they share). So it's
    enough to count the pairs of each shape. Three classes below help with that:

    - A LabelPool holds any labels, and counts the shapes of their pairs with another pool's.
    - A BitTable is the part of a pool that has one size, packed so that the counting is quick.
    - A Batch is only for `after`. It's a pool of labels that the replacements all change alike.
    """

    def __init__(self, counts):
        super().__init__(counts)
        self.pool = LabelPool(counts)
        self.shapes = self.pool.count_shapes(self.pool)  # Each pair counts as (a, b) and as (b, a).

    def distance(self, a, b):
        return masi_distance(len(a), len(b), len(set(a) & set(b)))

    def total_distance(self):
        return total_masi_distance(self.shapes)

    def after(self, changes):
        """Corrects the count of shapes for the pairs that change, and doesn't count the rest again.

        A category "moves" if any replacement adds or removes it. Every label keeps all of its other
        categories, so only the moving ones can change a pair's shape, and a batch's labels all have
        the same ones. So they all grow by the same amount, and all of their pairs with another
        batch gain the same number of shared categories. Either can be negative. A label that's in
        no batch has no moving category before or after, so it neither grows nor gains.
        """
        shapes, batches = self.shapes.copy(), self.batches(changes)

        # A batch's pairs with the labels in no batch are what's left of its pairs with all labels,
        # once the loop has taken out those with each batch.
        with_rest = {batch: batch.pool.count_shapes(self.pool) for batch in batches if batch.growth}
        for a, b, counted in changing_pairs(batches):
            reshape(shapes, counted, a_growth=a.growth, b_growth=b.growth, gain=a.gain_with(b))
            if a.growth:
                with_rest[a].subtract(counted)

        for batch, counted in with_rest.items():
            reshape(shapes, counted, a_growth=batch.growth)
            reshape(shapes, turned_round(counted), b_growth=batch.growth)

        return Relabelled(self.distance, total_masi_distance(shapes), moved=changes.keys())

    def batches(self, changes):
        """Groups the labels that change, or have a category that moves. Small batches come first."""
        moving = frozenset().union(*(set(old).symmetric_difference(new) for old, new in changes.items()))
        found = defaultdict(dict)
        for label in set(changes).union(*(self.labels_with[category] for category in moving)):
            old, new = moving.intersection(label), moving.intersection(changes.get(label, label))
            found[old, new][label] = self.counts[label]
        return [Batch(*key, found[key]) for key in sorted(found, key=lambda key: len(found[key]))]

    @cached_property
    def labels_with(self):
        found = defaultdict(list)
        for label in self.counts:
            for category in label:
                found[category].append(label)
        return found


class Batch:
    """Labels that change alike. Of the categories that move, each has `old` before and `new` after."""

    def __init__(self, old, new, counts):
        self.old, self.new = old, new
        self.growth = len(new) - len(old)
        self.pool = LabelPool(counts)

    def gain_with(self, other):
        """Returns how many more categories one of these labels will share with one of the other's."""
        return len(self.new & other.new) - len(self.old & other.old)


def changing_pairs(batches):
    """Yields batches a and b whose pairs change shape, in both orders, with a count of those shapes."""
    for a, b in combinations_with_replacement(batches, 2):
        if a.growth or b.growth or a.gain_with(b):
            counted = a.pool.count_shapes(b.pool)
            yield a, b, counted
            if a is not b:
                yield b, a, turned_round(counted)


def turned_round(shapes):
    return {(b_size, a_size, shared): count for (a_size, b_size, shared), count in shapes.items()}


def reshape(shapes, counted, *, a_growth=0, b_growth=0, gain=0):
    """Moves the `counted` pairs, which are among `shapes`, to the shapes that they'll have."""
    for (a_size, b_size, shared), count in counted.items():
        shapes[a_size, b_size, shared] -= count
        shapes[a_size + a_growth, b_size + b_growth, shared + gain] += count


class LabelPool:
    """Labels of any size, and how often each was given.

    To pair two pools, one is laid out in `blocks` and the other in `tables`. Each layout is made
    when it's first needed.
    """

    def __init__(self, counts):
        self.counts = counts

    def count_shapes(self, others):
        """Counts the pairs of one of these labels and one of `others`, by their shapes."""
        shapes = Counter()
        for (size, count), columns in self.blocks:
            for other_size, table in others.tables.items():
                for shared, found in enumerate(table.count_by_overlap(columns)):
                    if found:
                        shapes[size, other_size, shared] += count * found
        return shapes

    @cached_property
    def blocks(self):
        """Labels of one size and count, in columns: their first categories, their second, and so on."""
        alike = defaultdict(list)
        for label, count in self.counts.items():
            alike[len(label), count].append(label)
        return [
            (key, list(zip(*labels[at : at + BLOCK])))
            for key, labels in alike.items()
            for at in range(0, len(labels), BLOCK)
        ]

    @cached_property
    def tables(self):
        """A BitTable for each size of label."""
        by_size = defaultdict(dict)
        for label, count in self.counts.items():
            by_size[len(label)][label] = count
        return {size: BitTable(counts) for size, counts in by_size.items()}


class BitTable:
    """Labels of one size, with a row of bits for each category, and a bit for each time one was given.

    One operation on a row then compares a category with all of those labels at once.
    """

    def __init__(self, counts):
        self.width = 0
        holders = defaultdict(int)  # Each category's row, which marks the labels that have it.
        for label, count in counts.items():
            bits = ((1 << count) - 1) << self.width
            self.width += count
            for category in label:
                holders[category] |= bits
        nobody = bytes((self.width + 7) // 8)
        self.holders = defaultdict(lambda: nobody)
        self.holders.update((category, bits.to_bytes(len(nobody))) for category, bits in holders.items())

    def count_by_overlap(self, columns):
        """Pairs a block's labels with these. Returns how many pairs share nothing, one category, and so on."""
        at_least = []  # With one bit for each pair: those that share one category or more, two or more...
        for column in columns:
            carry = holders = int.from_bytes(b"".join(map(self.holders.__getitem__, column)))
            for level, had in enumerate(at_least):
                at_least[level] = had | carry
                carry = had & holders
            if carry:
                at_least.append(carry)
        totals = [self.width * len(columns[0]), *(pairs.bit_count() for pairs in at_least), 0]
        return [total - more for total, more in pairwise(totals)]


def total_masi_distance(shapes):
    # They count each pair from both ends, and each label with itself, at no distance.
    return Fraction(sum(count * masi_distance(*shape) for shape, count in shapes.items() if count), 2)


@cache
def masi_distance(a_size, b_size, shared):
    jaccard = Fraction(shared, a_size + b_size - shared)
    if shared == a_size == b_size:
        monotonicity = 1
    elif shared == min(a_size, b_size):
        monotonicity = Fraction(2, 3)
    else:
        monotonicity = Fraction(1, 3)
    return 1 - jaccard * monotonicity


METRICS = {Measure.nominal: Nominal, Measure.ordinal: Ordinal, Measure.masi: Masi}


class Question:
    """One question's units. Each is kept as a sorted tuple, so that equal ones are worked out once."""

    def __init__(self, measure, units):
        self.positions = defaultdict(list)
        for position, unit in enumerate(units):
            self.positions[tuple(sorted(map(tuple, unit)))].append(position)
        counts = Counter(tuple(label) for unit in units for label in unit)
        self.metric = METRICS[measure](counts)
        self.expected = expected_disagreement(self.metric.total_distance(), counts.total())

    def observed(self):
        return sum(len(at) * self.observed_in(unit) for unit, at in self.positions.items())

    def observed_in(self, unit):
        return sum(weight * self.metric.distance(a, b) for a, b, weight in differing_pairs(unit))

    def observed_by_pair(self, unit):
        """Returns how much of a unit's disagreement would go if each confused pair were one category."""
        amounts = Counter()
        for a, b, weight in differing_pairs(unit):
            distance = self.metric.distance(a, b)
            for pair in confused_pairs(a, b):
                a_merged, b_merged = merged(a, *pair), merged(b, *pair)
                left = 0 if a_merged == b_merged else self.metric.distance(a_merged, b_merged)
                amounts[pair] += weight * (distance - left)
        return amounts


class Scorer:
    """Scores a question with some labels replaced, by going over just the pairs that are affected."""

    def __init__(self, question):
        self.metric = question.metric
        self.observed = question.observed()
        self.partners = defaultdict(Counter)  # For each label, the weight of its pairs with each other.
        for unit, positions in question.positions.items():
            for a, b, weight in differing_pairs(unit):
                self.partners[a][b] += len(positions) * weight
                self.partners[b][a] = self.partners[a][b]

    @staticmethod
    def new(measure, units):
        return Scorer(Question(measure, units))

    def score_with(self, changes):
        changes = {tuple(old): tuple(new) for old, new in changes}
        relabelled = self.metric.after(changes)
        expected = expected_disagreement(relabelled.total_distance, self.metric.counts.total())
        return alpha(self.observed_with(changes, relabelled), expected)

    def observed_with(self, changes, relabelled):
        distance, moved = relabelled.distance, relabelled.moved
        observed = self.observed
        for a in moved:
            new_a = changes.get(a, a)
            for b, weight in self.partners.get(a, {}).items():
                if b in moved and b < a:
                    continue  # It's counted from its other end.
                new_b = changes.get(b, b)
                before = self.metric.distance(a, b)
                after = 0 if new_a == new_b else distance(new_a, new_b)
                if before != after:
                    observed += weight * (after - before)
        return observed


def expected_disagreement(total_distance, label_count):
    return Fraction(total_distance, label_count - 1) if label_count else 0


def alpha(observed, expected):
    """Returns None if chance would never disagree, which is when no two labels differ."""
    return to_ratio(1 - observed / expected) if expected else None


def recounted(counts, changes):
    found = counts.copy()
    for old in changes:
        del found[old]
    for old, new in changes.items():
        found[new] += counts[old]
    return found


def differing_pairs(unit):
    """Yields each pair of different labels in a unit, with its weight.

    The weights make every label count once, however many others it's compared with.
    """
    for (a, a_count), (b, b_count) in combinations(Counter(unit).items(), 2):
        yield a, b, Fraction(a_count * b_count, len(unit) - 1)


def confused_pairs(a, b):
    """Pairs what only one label has with what only the other has, or else with what they share."""
    a, b = set(a), set(b)
    return [(min(x, y), max(x, y)) for x in a - b or a for y in b - a or b]


def merged(label, first, second):
    return tuple(sorted({first if category == second else category for category in label}))


def largest_first(amounts):
    return sorted(amounts, key=lambda key: (-amounts[key], key))


def to_ratio(fraction):
    return Ratio(fraction.numerator, fraction.denominator)


def score(measure, units):
    question = Question(measure, units)
    return alpha(question.observed(), question.expected)


def confusions(measure, units):
    question = Question(measure, units)
    amounts, positions = Counter(), defaultdict(list)
    for unit, unit_positions in question.positions.items():
        for pair, amount in question.observed_by_pair(unit).items():
            amounts[pair] += len(unit_positions) * amount
            positions[pair] += unit_positions
    return [
        Confusion(*pair, to_ratio(amounts[pair] / question.expected), sorted(positions[pair]))
        for pair in largest_first(amounts)
    ]


def disputes(codings):
    costs = Counter()
    for coding in codings:
        question = Question(coding.measure, coding.units)
        for unit, positions in question.positions.items():
            if observed := question.observed_in(unit):
                cost = observed / question.expected
                for position in positions:
                    costs[coding.sources[position]] += cost
    return [Dispute(submission, to_ratio(costs[submission])) for submission in largest_first(costs)]
