// What a question's score would be if two of its categories were one.
import ./alpha { Category, Label, Measure, Unit }
import ./scoring { Score }

// Steps of a scale have to be neighbours, or the merged one would have no place in the order.
pub fn is_possible(measure: Measure, first: Category, second: Category) -> Bool {
  measure != :ordinal or (first - second).abs() == 1
}

// A merge has the score of the relabelled units, by the same measure. Only steps of a scale that
// aren't neighbours have none.
pub spec fn is_merged_score(
  if_merged: Score?,
  measure: Measure,
  units: [[Label]],
  kept: Category,
  dropped: Category,
) -> Bool {
  if measure == :ordinal and kept != dropped + 1 and dropped != kept + 1 {
    if_merged is none
  } else {
    if_merged is some(found)
      and scoring.is_score_of(
        found,
        measure,
        units.map(unit => unit.map(label => merged(label, kept, dropped))),
      )
  }
}

pub fn score(measure: Measure, units: [Unit], kept: Category, dropped: Category) -> Score? {
  claim is_merged_score(result, measure, units, kept, dropped)

  if not is_possible(measure, kept, dropped) { return none }
  Score.of_units(measure, units.map(unit => unit.map(label => merged(label, kept, dropped))))
}

fn merged(label: Label, kept: Category, dropped: Category) -> Label {
  // The dropped category becomes the kept one, and no other is gained or lost.
  claim every category: Category {
    result.has(category)
      == ((label.has(category) and category != dropped)
        or (category == kept and label.has(dropped)))
  }

  claim alpha.is_ascending(result)

  var categories = List<Category>()
  for category in label {
    invariant categories.all_distinct(each => each)

    categories.push_unique(if category == dropped { kept } else { category })
  }

  categories.sort()
  categories
}
