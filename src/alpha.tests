// These tests call the real Python. The published examples are from Krippendorff's "Computing
// Krippendorff's Alpha-Reliability" (2011).
import ./model

// Each word is a unit, and each digit in it is one analyst's label.
fn units_of(words: Str) -> List<Unit> {
  words.words().map(word => word.bytes.map(digit => {
    label: Label = [Int(digit - '0')]
    label
  }))
}

// Four analysts, with gaps. The paper's twelfth unit has one label, so it isn't here.
const published = "111 2232 3333 3333 2222 1234 4444 1121 2222 555 11"

test "the published nominal scores: 0.095, 0.692 and 0.743" {
  expect Alpha.score(:nominal, units_of("01 11 01 00 00 01 00 00 10 00")) == Ratio(2, 21)
  expect Alpha.score(:nominal, units_of("12 11 22 22 42 33 33 33 55 44 44 14")) == Ratio(155, 224)
  expect Alpha.score(:nominal, units_of(published)) == Ratio(113, 152)
}

test "full agreement is 1, and disagreeing every time is below 0" {
  expect Alpha.score(:nominal, units_of("11 22")) == Ratio(1, 1)
  expect Alpha.score(:nominal, units_of("12 21")) == Ratio(-1, 2)
}

test "there's no score unless two labels differ" {
  expect Alpha.score(each(Measure.all), units_of(each("", "11", "222 22"))) == none
}

test "the published ordinal score: 0.815" {
  expect Alpha.score(:ordinal, units_of(published))?.rounded_down() == 0.815
}

test "on a scale, a near miss costs less than a far one" {
  expect Alpha.score(:ordinal, units_of("11 22 33 12"))?.rounded_down() == 0.79
  expect Alpha.score(:ordinal, units_of("11 22 33 13"))?.rounded_down() == 0.416
  expect Alpha.score(:nominal, units_of("11 22 33 12"))
    == Alpha.score(:nominal, units_of("11 22 33 13"))
}

// Worked by hand. Steps 0, 2, 9 and 10 are given 1, 2, 3 and 2 times, so their ranks are 0.5, 2,
// 4.5 and 7. The observed disagreement is 25 + 6.25 + 2.25 = 33.5, and the expected one is 312/7.
test "on a scale from 0 to 10, step 10 ranks last" {
  units: List<Unit> = [[[2], [10]], [[9], [10]], [[0], [2]], [[9], [9]]]
  expect Alpha.score(:ordinal, units) == Ratio(155, 624)
  expect Alpha.confusions(:ordinal, units) == [
    Confusion { first: 2, second: 10, cost: Ratio(175, 312), units: [0] },
    Confusion { first: 9, second: 10, cost: Ratio(175, 1248), units: [1] },
    Confusion { first: 0, second: 2, cost: Ratio(21, 416), units: [2] },
  ]
}

test "unused categories, or listing them all backwards, leave a score as it was" (
  measure: Measure,
  drawn: model.Units,
) {
  units = model.units(measure, :many, drawn)
  expect Alpha.score(measure, renumbered(units, at => at * 97)) == Alpha.score(measure, units)
  expect Alpha.score(measure, renumbered(units, at => 11 - at)) == Alpha.score(measure, units)
}

fn renumbered(units: [Unit], position: fn(Category) -> Category) -> List<Unit> {
  units.map(unit => unit.map(label => label.map(at => position(at)).sorted()))
}

// Worked by hand. {1} is 2/3 from {1, 2}, which is 8/9 from {2, 3}, which is 1 from {1}. So the
// observed disagreement is 2/3, and the expected one is (2/3 + 2 * 8/9 + 2 * 1) / 3 = 40/27.
test "overlapping sets get partial credit" {
  expect Alpha.score(:masi, [[[1], [1, 2]], [[2, 3], [2, 3]]]) == Ratio(11, 20)
}

test "one category each is scored the same as a set or not" {
  expect Alpha.score(:masi, units_of(published)) == Ratio(113, 152)
}

test "scores match the definition" (measure: Measure, drawn: model.Units) {
  units = model.units(measure, each(model.Width.all), drawn)
  expect Alpha.score(measure, units) == model.alpha(measure, units)?.ratio()
}

// Each change picks one of the labels in use, so labels can swap, grow, shrink or become one.
test "a scorer matches the definition, whatever is replaced, and is left as it was" (
  measure: Measure,
  drawn: model.Units,
  replacements: List<(u8, model.Picks)>,
) {
  width = each(model.Width.all)
  units = model.units(measure, width, drawn)
  (all, scorer) = (model.all_labels(units), Scorer(measure, units))
  var changes = Changes()
  for (pick, new) in replacements {
    if all.is_empty() { break }
    changes[all[Int(pick) % all.size]] = model.label(measure, width, new)
  }

  changed: List<Unit> = units.map(unit => unit.map(label => changes.get(label) else label))
  expect scorer.score_with(changes) == model.alpha(measure, changed)?.ratio()
  expect scorer.score_with(Changes()) == model.alpha(measure, units)?.ratio()
}

test "on a scale, one far miss can do more damage than two near ones" {
  units = units_of("11 22 33 44 12 21 14")
  expect Alpha.confusions(:nominal, units).map(pair => (pair.first, pair.second))
    == [(1, 2), (1, 4)]
  expect Alpha.confusions(:ordinal, units).map(pair => (pair.first, pair.second))
    == [(1, 4), (1, 2)]
}

test "with one category each, the pairs' costs add up to what alpha lost" {
  // 1 - 155/224 is 69/224.
  expect Alpha.confusions(:nominal, units_of("12 11 22 22 42 33 33 33 55 44 44 14")) == [
    Confusion { first: 1, second: 2, cost: Ratio(23, 224), units: [0] },
    Confusion { first: 1, second: 4, cost: Ratio(23, 224), units: [11] },
    Confusion { first: 2, second: 4, cost: Ratio(23, 224), units: [4] },
  ]
}

test "two categories that both analysts gave aren't confused with each other" {
  pairs = Alpha.confusions(:masi, [[[1, 2], [1, 2, 3]]])
  expect pairs.map(pair => (pair.first, pair.second)) == [(1, 3), (2, 3)]
}

test "where one category is swapped for another, those that were agreed on aren't blamed" {
  pairs = Alpha.confusions(:masi, [[[1, 2], [1, 3]]])
  expect pairs.map(pair => (pair.first, pair.second)) == [(2, 3)]
}

test "confusions match the definition" (measure: Measure, drawn: model.Units) {
  units = model.units(measure, each(model.Width.all), drawn)
  expect Alpha.confusions(measure, units) == model.confusions(measure, units)
}

test "a submission's costs are added up over the questions, and ties keep their order" {
  codings = [
    Coding { measure: :nominal, units: units_of("12 11 21"), sources: [0, 1, 3] },
    Coding { measure: :ordinal, units: units_of("11 11"), sources: [0, 3] },
    Coding { measure: :nominal, units: units_of("12 21 11"), sources: [2, 3, 4] },
  ]

  expect Alpha.disputes(codings) == [
    Dispute { submission: 3, cost: Ratio(5, 4) },
    Dispute { submission: 0, cost: Ratio(5, 8) },
    Dispute { submission: 2, cost: Ratio(5, 8) },
  ]
}

test "the submissions' costs add up to what alpha lost" (measure: Measure, drawn: model.Units) {
  units = model.units(measure, each(model.Width.all), drawn)
  sources = List.filled_by(units.size, at => Size(at))
  disputes = Alpha.disputes([Coding { measure, units, sources }])
  expect disputes.map(dispute => dispute.submission).sorted()
    == sources.filter(at => units[at].any(label => label != units[at][0]))

  var left = model.Exact(1, 1)
  for dispute in disputes { left = left.minus(model.Exact.from_ratio(dispute.cost)) }
  if model.alpha(measure, units) is some(expected) { expect left == expected }
}
