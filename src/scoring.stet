// Decides which labels are compared, and whether a question passes.
import ./alpha { Alpha, Coding, Label, Measure, Unit }
import ./labels { Reading, Submission }
import ./ratio { Ratio, Thousandths }
import ./roster { Analyst }

pub type Threshold = Thousandths where 0 < it <= 1, "has to be above 0, and at most 1"

pub type Score =
  | alpha(Ratio)
  | no_pairs      // Undefined: no submission has two labels.
  | no_variation  // Undefined: all of the labels that can be compared are the same.

// The labels that a submission has for a question, without blanks or the names of analysts.
// Returns none if there are fewer than two, since there's nothing to compare.
pub fn unit(submission: Submission, question: Size) -> Unit? {
  // **Blanks.** Each label is counted as often as it was given, and nothing else is counted.
  claim (result is not none)
    == (submission.readings.count(reading => reading.answers[question] is not none) >= 2)
  claim if result is some(compared) {
    every label: Label {
      compared.count(each => each == label)
        == submission.readings.count(reading => reading.answers[question] == label)
    }
  }

  claim if result is some(compared) { compared == filled_in(submission.readings, question) }

  unit_without(submission, question, absent: none)
}

pub fn units(submissions: [Submission], question: Size) -> List<Unit> {
  claim result == comparable(submissions, question)

  submissions.filter_map(submission => unit(submission, question))
}

// The units that would be left if an analyst's rows were deleted.
pub fn units_without(submissions: [Submission], question: Size, absent: Analyst) -> List<Unit> {
  claim result == comparable(without(submissions, absent), question)

  submissions.filter_map(submission => unit_without(submission, question, absent))
}

// A submission's unit, leaving out the absent analyst's row if there is one.
fn unit_without(submission: Submission, question: Size, absent: Analyst?) -> Unit? {
  spec left = filled_in(submission.readings.filter(reading => reading.who != absent), question)
  claim if result is some(compared) { compared == left } else { left.size < 2 }

  given = submission.readings.filter_map(reading => {
    if reading.who == absent { return none }
    reading.answers[question]
  })

  if given.size < 2 { return none }
  given
}

pub spec fn without(submissions: [Submission], absent: Analyst) -> [Submission] {
  submissions.map(each => Submission {
    ..each,
    readings: each.readings.filter(reading => reading.who != absent),
  })
}

// All that Python is told about a question.
pub fn coding(submissions: [Submission], question: Size, measure: Measure) -> Coding {
  claim result.measure == measure and result.units == comparable(submissions, question)

  var sources = List<Size>()
  for at, submission in submissions {
    if unit(submission, question) is not none { sources.push(at) }
  }

  Coding { measure, units: units(submissions, question), sources }
}

// `unit` and `units` claim to equal these two, which the rules below are about.
spec fn filled_in(readings: [Reading], question: Size) -> [Label] {
  readings.filter_map(reading => if question < reading.answers.size {
    reading.answers[question]
  } else {
    none
  })
}

pub spec fn comparable(submissions: [Submission], question: Size) -> [[Label]] {
  submissions.map(each => filled_in(each.readings, question)).filter(given => given.size >= 2)
}

// **Blanks.** A reading that leaves a question blank might as well not be there, wherever it comes.
pub proof fn a_blank_changes_nothing(
  earlier: [Reading],
  blank: Reading,
  later: [Reading],
  question: Size,
) {
  require question < blank.answers.size and blank.answers[question] is none

  claim filled_in(earlier + [blank] + later, question) == filled_in(earlier + later, question)
}

spec fn same_but_for_names(a: [Reading], b: [Reading]) -> Bool {
  a.size == b.size and every at in 0..a.size { a[at].answers == b[at].answers }
}

// **Renaming.** Whatever the analysts are called, the same labels are compared.
pub proof fn names_change_nothing(a: [Submission], b: [Submission], question: Size) {
  require a.size == b.size
  require every at in 0..a.size { same_but_for_names(a[at].readings, b[at].readings) }

  claim comparable(a, question) == comparable(b, question)
}

pub spec fn has_variation(compared: [[Label]]) -> Bool {
  compared.any(labels => labels.any(label => label != compared[0][0]))
}

// A score is a number if two of the labels differ. If it's undefined, it has the right reason.
pub spec fn Score.suits(self, compared: [[Label]]) -> Bool {
  match self {
    :alpha(_) => has_variation(compared)
    :no_pairs => compared.size == 0
    :no_variation => compared.size > 0 and not has_variation(compared)
  }
}

// That number is what Python answered when it was given just these labels and this measure.
pub spec fn is_score_of(score: Score, measure: Measure, compared: [[Label]]) -> Bool {
  score.suits(compared)
    and if score is :alpha(exact) {
      any Alpha.score(used, given) returned answer {
        used == measure and given == compared and answer == exact
      }
    }
}

// Every score is made here, so this alone decides when one is undefined. `first` is the first of
// the compared labels, if there are any, and `all_equal` says whether all of them equal a label.
pub fn Score.decide(
  first: Label?,
  all_equal: fn(Label) -> Bool,
  ask_python: fn() -> Ratio?,
) -> Score {
  label = first else return :no_pairs
  if all_equal(label) { return :no_variation }
  :alpha(ask_python() else panic("labels that differ have a score"))
}

pub fn Score.of_units(measure: Measure, compared: [Unit]) -> Score {
  claim is_score_of(result, measure, compared)

  Score.decide(
    first: compared.first().map(labels => labels[0]),
    all_equal: first => compared.all(labels => labels.all(label => label == first)),
    ask_python: () => Alpha.score(measure, compared),
  )
}

// An undefined score never passes, and any other is judged by its exact value.
pub spec fn reaches(score: Score, threshold: Threshold) -> Bool {
  score is :alpha(exact)
    and exact.numerator.value() * 1000 >= threshold.units * exact.denominator.value()
}

pub fn Score.passes(self, threshold: Threshold) -> Bool {
  claim result == reaches(self, threshold)

  self is :alpha(ratio) and ratio.rounded_down() >= threshold
}
