// Krippendorff's alpha, in exact fractions. alpha.py answers the port.
//
// Python is told nothing about analysts, and these types have no way to hold a blank.
import ./ratio { Ratio }

// A category's position in its question's list.
pub type Category = Size

// The categories that one analyst gave one submission, in ascending order and without repeats.
pub type Label = List<Category> where it.size > 0

// Labels are compared as lists, so this is what makes the same categories the same label.
pub spec fn is_ascending(label: [Category]) -> Bool {
  every at in 1..label.size { label[at - 1] < label[at] }
}

// The labels that one submission was given. It takes two to agree or disagree.
pub type Unit = List<Label> where it.size >= 2

// How far apart two labels are.
pub type Measure =
  | nominal  // They're the same or they aren't.
  | ordinal  // Krippendorff's: the square of the number of labels that rank between them.
  | masi     // Passonneau's, for sets: partial credit for an overlap, and more for a subset.

// Two categories that analysts mixed up: one gave the first where another gave the second. If one
// analyst's set only adds to another's, each added category is paired with each shared one.
pub data Confusion {
  first: Category,
  second: Category,
  cost: Ratio,        // What alpha would gain without these mix-ups, if chance stayed as it is.
  units: List<Size>,  // The positions of the units where it happened, in order.
} where first < second

// One question's units, and the position of the submission that each came from.
pub data Coding { measure: Measure, units: List<Unit>, sources: List<Size> }
  where units.size == sources.size

// The cost is what the submission's disagreements take off alpha, added up over the questions.
pub data Dispute { submission: Size, cost: Ratio }

// Labels to replace, each with what takes its place.
pub type Changes = Map<Label, Label>

pub spec fn with_changes(units: [[Label]], changes: Changes) -> [[Label]] {
  units.map(unit => unit.map(label => changes.get(label) else label))
}

// One question's units, which Python keeps, so that they needn't be sent again for each merge.
pub foreign type Scorer

pub port Alpha {
  // Returns none if no two labels differ, since chance would then agree every time too.
  score(measure: Measure, units: [Unit]) readonly -> Ratio?

  Scorer.new(measure: Measure, units: [Unit]) readonly -> Scorer

  // The score of `with_changes(units, changes)`. The scorer's own units stay as they are.
  Scorer.score_with(self, changes: Changes) readonly -> Ratio?

  // Every pair that was mixed up, costliest first. Ties are in the order of the categories.
  confusions(measure: Measure, units: [Unit]) readonly -> List<Confusion>

  // Every submission whose labels differ, costliest first. Ties are in the order of the
  // submissions.
  disputes(codings: [Coding]) readonly -> List<Dispute>
}
