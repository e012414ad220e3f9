// What a question's score would be if two of its categories were one.
import ./alpha { Category, Changes, Label, Measure, Scorer, Unit }
import ./scoring { Score }

// Steps of a scale have to be neighbours, or the merged one would have no place in the order.
pub fn is_possible(measure: Measure, first: Category, second: Category) -> Bool {
  measure != :ordinal or (first - second).abs() == 1
}

// A merge is scored by a scorer that was given just these units and this measure.
pub spec fn is_merged_score(
  if_merged: Score?,
  measure: Measure,
  units: [[Label]],
  kept: Category,
  dropped: Category,
) -> Bool {
  any Scorer.new(used, given) returned scorer {
    used == measure
      and given == units
      and is_merged_score_by(scorer, if_merged, measure, units, kept, dropped)
  }
}

// A merge has the score of the relabelled units. That's what Python answered for changes that give
// just those units, and if it's undefined, it has the right reason. Only steps of a scale that
// aren't neighbours have none.
spec fn is_merged_score_by(
  scorer: Scorer,
  if_merged: Score?,
  measure: Measure,
  units: [[Label]],
  kept: Category,
  dropped: Category,
) -> Bool {
  relabelled = with_merge(units, kept, dropped)
  if measure == :ordinal and kept != dropped + 1 and dropped != kept + 1 {
    if_merged is none
  } else {
    if_merged is some(found)
      and found.suits(relabelled)
      and if found is :alpha(exact) {
        any Scorer.score_with(asked, changes) returned answer {
          identical(asked, scorer)
            and alpha.with_changes(units, changes) == relabelled
            and answer == exact
        }
      }
  }
}

// Each pair is a category to keep and one to drop, and is merged by itself.
pub fn scores(measure: Measure, units: [Unit], pairs: [(Category, Category)]) -> List<Score?> {
  claim result.size == pairs.size
  claim every at, pair in pairs { is_merged_score(result[at], measure, units, pair.0, pair.1) }

  if pairs.is_empty() { return [] }
  merger = Merger { measure, units, in_use: labels_in(units), scorer: Scorer(measure, units) }
  pairs.map(((kept, dropped)) => merger.score(kept, dropped))
}

// What all of one question's merges share. There can be thousands of them, so each goes through
// the labels in use, and not the units.
type Merger { measure: Measure, units: [Unit], in_use: List<Label>, scorer: Scorer }
  claim are_labels_in(@in_use, @units)

fn Merger.score(self, kept: Category, dropped: Category) -> Score? {
  claim is_merged_score_by(@scorer, result, @measure, @units, kept, dropped)

  if not is_possible(@measure, kept, dropped) { return none }
  Score.decide(
    first: @units.first().map(unit => merged(unit[0], kept, dropped)),
    all_equal: first => @in_use.all(label => merged(label, kept, dropped) == first),
    ask_python: () => @scorer.score_with(@changes(kept, dropped)),
  )
}

fn Merger.changes(self, kept: Category, dropped: Category) -> Changes {
  claim alpha.with_changes(@units, result) == with_merge(@units, kept, dropped)

  var changes = Changes()
  for label in @in_use {
    new = merged(label, kept, dropped)
    if new != label { changes[label] = new }
  }

  prove every label in @in_use {
    (changes.get(label) else label) == merged(label, kept, dropped)
  }

  changes
}

spec fn with_merge(units: [[Label]], kept: Category, dropped: Category) -> [[Label]] {
  units.map(unit => unit.map(label => merged(label, kept, dropped)))
}

spec fn are_labels_in(in_use: [Label], units: [[Label]]) -> Bool {
  (every unit in units {
    every label in unit { in_use.has(label) }
  })
    and every label in in_use {
      any unit in units { unit.has(label) }
    }
}

// Each label once.
fn labels_in(units: [Unit]) -> List<Label> {
  claim are_labels_in(result, units)

  var found = Set<Label>()
  for unit in units { found.extend(unit) }
  found.keys()
}

fn merged(label: Label, kept: Category, dropped: Category) -> Label {
  // The dropped category becomes the kept one, and no other is gained or lost.
  claim every category: Category {
    result.has(category)
      == ((label.has(category) and category != dropped)
        or (category == kept and label.has(dropped)))
  }

  claim alpha.is_ascending(result)

  var categories = List<Category>()
  for category in label {
    invariant categories.all_distinct(each => each)

    categories.push_unique(if category == dropped { kept } else { category })
  }

  categories.sort()
  categories
}
