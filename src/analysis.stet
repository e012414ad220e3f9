// Everything that the report says, before it's put into words.
import ./alpha { Alpha }
import ./codebook { Question }
import ./labels { Submission }
import ./merging
import ./ratio { Ratio }
import ./scoring { Score, Threshold }

// How many entries a ranked list shows.
pub type Top = Int where it >= 1, "has to be at least 1"

pub data ConfusedPair {
  first: Text,
  second: Text,
  cost: Ratio,
  if_merged: Score?,  // None if the two can't be merged.
  submissions: List<Text>,
}

pub data Finding {
  question: Question,
  compared: Size,  // The number of submissions with two labels or more.
  score: Score,
  pairs: List<ConfusedPair>,  // The costliest, in order.
  pair_count: Size,
}

pub data Analysis { threshold: Threshold, findings: List<Finding> }

pub fn Analysis.new(
  questions: [Question],
  submissions: [Submission],
  threshold: Threshold,
  top: Top,
) -> Analysis {
  findings = List.filled_by(questions.size, at => examine(questions[at], at, submissions, top))
  Analysis { threshold, findings }
}

pub fn Analysis.all_pass(self) -> Bool {
  @findings.all(finding => finding.score.passes(@threshold))
}

fn examine(question: Question, at: Size, submissions: [Submission], top: Top) -> Finding {
  measure = question.kind.measure
  units = scoring.units(submissions, at)
  sources = scoring.sources(submissions, at)
  confusions = Alpha.confusions(measure, units)
  pairs = confusions.first_items(top).map(confusion => ConfusedPair {
    first: question.categories[confusion.first],
    second: question.categories[confusion.second],
    cost: confusion.cost,
    if_merged: merging.score(measure, units, confusion.first, confusion.second),
    submissions: confusion.units.map(unit => submissions[sources[unit]].id),
  })

  score = Score.of_units(measure, units)
  Finding { question, compared: units.size, score, pairs, pair_count: confusions.size }
}
