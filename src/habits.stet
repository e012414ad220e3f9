// The way in which an analyst's labels tend to differ from their colleagues'.
import ./alpha { Category, Label }
import ./codebook { Kind }

// An analyst's label, beside a colleague's different one for the same submission.
pub data Difference { own: Label, other: Label }

// Each count is of differences, so one submission can add several.
pub type Habit =
  | leaning(higher: Size, lower: Size)
  | swap(own: Category, other: Category, count: Int)
  | coverage(adds: (Category, Int)?, omits: (Category, Int)?)

// An analyst who never differed has no habit.
pub fn find(kind: Kind, differences: [Difference]) -> Habit? {
  if differences.is_empty() { return none }
  match kind {
    :ordered => :leaning(
      higher: differences.count(each => each.own[0] > each.other[0]),
      lower: differences.count(each => each.own[0] < each.other[0]),
    )
    :unordered => {
      ((own, other), count) = try commonest(differences.map(each => (each.own[0], each.other[0])))
      :swap(own, other, count)
    }
    :multiple => :coverage(
      adds: commonest(differences.flat_map(each => only_in(each.own, each.other))),
      omits: commonest(differences.flat_map(each => only_in(each.other, each.own))),
    )
  }
}

fn only_in(label: Label, other: Label) -> List<Category> {
  label.filter(category => not other.has(category))
}

// The item that comes most often, and its count. Ties go to the lowest, which for categories is the
// first in the codebook.
fn commonest<T: Key + Ordered + Plain>(items: [T]) -> (T, Int)? {
  var counts = Map<T, Int>()
  for item in items { counts.increment(item) }
  best = try counts.entry_list().min_by(entry => (-entry.value, entry.key))
  (best.key, best.value)
}
