// Alpha from its textbook definition, a pair of labels at a time. It shares no code with alpha.py.
import ./alpha { Category, Confusion, Label, Measure, Unit }
import ./ratio { Ratio }

// A fraction in its lowest terms, which is small enough for an Int.
pub data Exact { top: Int, bottom: Int }

pub fn Exact.new(top: Int, bottom: Int) -> Exact {
  common = top.gcd(bottom)
  Exact { top: top / common, bottom: bottom / common }
}

pub fn Exact.plus(self, other: Exact) -> Exact {
  Exact(@top * other.bottom + other.top * @bottom, @bottom * other.bottom)
}

pub fn Exact.minus(self, other: Exact) -> Exact { @plus(Exact(-other.top, other.bottom)) }
pub fn Exact.over(self, other: Exact) -> Exact { Exact(@top * other.bottom, @bottom * other.top) }
pub fn Exact.ratio(self) -> Ratio { Ratio(@top, @bottom) }

pub fn Exact.from_ratio(ratio: Ratio) -> Exact {
  (some(top), some(bottom)) = (ratio.numerator.to_int(), ratio.denominator.to_int())
    else panic("the tests' fractions are small")
  Exact(top, bottom)
}

// A question's number of categories. With few, generated labels often coincide. With many, some
// positions have two digits.
pub table Width | categories: Size {
  few           | 4
  many          | 12
}

pub type Pick = Int where 0 <= it <= 11
pub fn Width.category(self, pick: Pick) -> Category { pick % @categories }

pub data Picks { first: Pick, others: List<Pick> } where others.size <= 3
pub type Readers = List<Picks> where 2 <= it.size <= 4
pub type Units = List<Readers> where it.size <= 10

const categories = List.filled_by(Width.many.categories, at => Category(at))

pub fn label(measure: Measure, width: Width, picks: Picks) -> Label {
  first = width.category(picks.first)
  if measure != :masi { return [first] }
  categories.filter(x => x == first or picks.others.any(other => x == width.category(other)))
}

pub fn units(measure: Measure, width: Width, drawn: Units) -> List<Unit> {
  drawn.map(readers => readers.map(picks => label(measure, width, picks)))
}

pub fn distance(measure: Measure, all: [Label], a: Label, b: Label) -> Exact {
  if a == b { return Exact(0, 1) }
  match measure {
    :nominal => Exact(1, 1)
    :ordinal => {
      between = all.count(x => min(a[0], b[0]) <= x[0] <= max(a[0], b[0]))
      ends = all.count(x => x == a or x == b)
      Exact((2 * between - ends).pow(2), 4)
    }
    :masi => {
      both = a.count(x => b.has(x))
      either = a.size + b.count(x => not a.has(x))
      thirds = if a.all(x => b.has(x)) or b.all(x => a.has(x)) { 2 } else { 1 }
      Exact(1, 1).minus(Exact(both * thirds, either * 3))
    }
  }
}

pub fn all_labels(units: [Unit]) -> List<Label> {
  var all = List<Label>()
  for unit in units { all.extend(unit) }
  all
}

// The distance from each label to each of the others, on average, added up over the labels.
pub fn disagreement(measure: Measure, all: [Label], among: [Label]) -> Exact {
  var total = Exact(0, 1)
  for a in among {
    for b in among { total = total.plus(distance(measure, all, a, b)) }
  }

  total.over(Exact(among.size - 1, 1))
}

pub fn alpha(measure: Measure, units: [Unit]) -> Exact? {
  all = all_labels(units)
  if all.all(x => x == all[0]) { return none }
  var observed = Exact(0, 1)
  for unit in units { observed = observed.plus(disagreement(measure, all, unit)) }
  Exact(1, 1).minus(observed.over(disagreement(measure, all, all)))
}

pub fn merged(label: Label, first: Category, second: Category) -> Label {
  categories.filter(x => x != second and (label.has(x) or (x == first and label.has(second))))
}

// What a unit's disagreement would lose if analysts didn't mix up these two categories.
fn mixed_up(
  measure: Measure,
  all: [Label],
  unit: Unit,
  first: Category,
  second: Category,
) -> Exact {
  var total = Exact(0, 1)
  for a in unit {
    for b in unit {
      a_part = a.filter(x => x == first or x == second)
      b_part = b.filter(x => x == first or x == second)
      if a_part.is_empty() or b_part.is_empty() or a_part == b_part { continue }
      is_nested = a.all(x => b.has(x)) or b.all(x => a.has(x))
      if a_part.size != b_part.size and not is_nested { continue }
      left = distance(measure, all, merged(a, first, second), merged(b, first, second))
      total = total.plus(distance(measure, all, a, b).minus(left))
    }
  }

  total.over(Exact(unit.size - 1, 1))
}

pub fn confusions(measure: Measure, units: [Unit]) -> List<Confusion> {
  all = all_labels(units)
  var found = List<(Exact, Confusion)>()
  used = categories.filter(category => all.any(label => label.has(category)))
  for position, first in used {
    for second in used[position + 1..] {
      var total = Exact(0, 1), positions = List<Size>()
      for at, unit in units {
        amount = mixed_up(measure, all, unit, first, second)
        total = total.plus(amount)
        if amount.top != 0 { positions.push(at) }
      }

      if positions.is_empty() { continue }
      cost = total.over(disagreement(measure, all, all))
      found.push((total, Confusion { first, second, cost: cost.ratio(), units: positions }))
    }
  }

  found.sort_with((a, b) => a.0.minus(b.0).top > 0)
  found.map(pair => pair.1)
}
