// Decides which labels are compared, and whether a question passes.
import ./alpha { Alpha, Coding, Measure, Unit }
import ./labels { Submission }
import ./ratio { Ratio, Thousandths }

pub type Threshold = Thousandths where 0 < it <= 1, "has to be above 0, and at most 1"

pub type Score =
  | alpha(Ratio)
  | no_pairs      // Undefined: no submission has two labels.
  | no_variation  // Undefined: all of the labels that can be compared are the same.

// The labels that a submission has for a question, without blanks or the names of analysts.
// Returns none if there are fewer than two, since there's nothing to compare.
pub fn unit(submission: Submission, question: Size) -> Unit? {
  given = submission.readings.filter_map(reading => reading.answers[question])
  if given.size < 2 { return none }
  given
}

pub fn units(submissions: [Submission], question: Size) -> List<Unit> {
  submissions.filter_map(submission => unit(submission, question))
}

// All that Python is told about a question.
pub fn coding(submissions: [Submission], question: Size, measure: Measure) -> Coding {
  var sources = List<Size>()
  for at, submission in submissions {
    if unit(submission, question) is not none { sources.push(at) }
  }

  Coding { measure, units: units(submissions, question), sources }
}

pub fn Score.of_units(measure: Measure, compared: [Unit]) -> Score {
  // **One category.** Whatever Python would say, there's a score just when two labels differ.
  claim (result is :alpha(_))
    == compared.any(labels => labels.any(label => label != compared[0][0]))

  if compared.is_empty() { return :no_pairs }
  first = compared[0][0]
  if compared.all(labels => labels.all(label => label == first)) { return :no_variation }
  :alpha(Alpha.score(measure, compared) else panic("labels that differ have a score"))
}

pub fn Score.passes(self, threshold: Threshold) -> Bool {
  // An undefined score never passes, and any other is judged by its exact value.
  claim result
    == (self is :alpha(exact)
      and exact.numerator.value() * 1000 >= threshold.units * exact.denominator.value())

  self is :alpha(ratio) and ratio.rounded_down() >= threshold
}
