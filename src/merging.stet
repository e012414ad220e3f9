// What a question's score would be if two of its categories were one.
import ./alpha { Category, Label, Measure, Unit }
import ./scoring { Score }

// Returns none for steps of a scale that aren't neighbours, as the merged one would have no place
// in the order.
pub fn score(measure: Measure, units: [Unit], kept: Category, dropped: Category) -> Score? {
  if measure == :ordinal and (kept - dropped).abs() != 1 { return none }
  Score.of_units(measure, units.map(unit => unit.map(label => merged(label, kept, dropped))))
}

fn merged(label: Label, kept: Category, dropped: Category) -> Label {
  var categories = List<Category>()
  for category in label {
    categories.push_unique(if category == dropped { kept } else { category })
  }

  categories.sort()
  categories
}
