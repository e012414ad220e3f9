// Everything that the report says, before it's put into words.
import ./alpha { Alpha, Coding, Confusion, Label, Measure, Scorer }
import ./analysts { Comparison }
import ./codebook { Question }
import ./discussion { Agenda }
import ./labels { Submission }
import ./merging
import ./ranking { Top }
import ./ratio { Ratio }
import ./scoring { Score, Threshold }

pub data ConfusedPair {
  first: Text,
  second: Text,
  cost: Ratio,
  if_merged: Score?,  // None if the two can't be merged.
  submissions: List<Text>,
}

pub data Finding {
  question: Question,
  compared: Size,  // The number of submissions with two labels or more.
  score: Score,
  pairs: List<ConfusedPair>,  // The costliest, in order.
  pair_count: Size,
  by_analyst: Comparison?,  // None unless it was asked for.
}

pub data Analysis { threshold: Threshold, findings: List<Finding>, agenda: Agenda }

pub fn Analysis.new(
  questions: [Question],
  submissions: [Submission],
  threshold: Threshold,
  top: Top,
  with_analysts: Bool,
) -> Analysis {
  claim result.threshold == threshold and result.findings.size == questions.size

  // **One category.** Each question has a score just when its own compared labels differ.
  claim every at in 0..questions.size {
    (result.findings[at].score is :alpha(_))
      == scoring.has_variation(scoring.comparable(submissions, at))
  }

  // **Blanks and renaming.** Each finding is about its own question's compared labels, and has
  // their score by that question's measure.
  claim every at, finding in result.findings {
    compared = scoring.comparable(submissions, at)
    identical(finding.question, questions[at])
      and finding.compared == compared.size
      and scoring.is_score_of(finding.score, questions[at].kind.measure, compared)
  }

  claim every at, finding in result.findings {
    question = questions[at]
    has_true_merges(
      finding.pairs,
      question.categories,
      question.kind.measure,
      scoring.comparable(submissions, at),
    )
  }

  // The analysts are compared just when that's asked for, and on each finding's own question.
  claim every at, finding in result.findings {
    if finding.by_analyst is some(comparison) {
      with_analysts
        and analysts.has_true_figures_without(
          comparison,
          submissions,
          at,
          questions[at].kind.measure,
        )
        and any Comparison.new(given, question, _, shown) returned made {
          given == submissions and question == at and shown == top and made == comparison
        }
    } else {
      not with_analysts
    }
  }

  codings = List.filled_by(
    questions.size,
    at => scoring.coding(submissions, at, questions[at].kind.measure),
  )
  findings = List.filled_by(questions.size, at => {
    question = questions[at]
    by_analyst = if with_analysts { Comparison(submissions, at, question.kind, top) } else { none }
    examine(question, codings[at], submissions, top, by_analyst)
  })

  Analysis { threshold, findings, agenda: Agenda(questions, codings, submissions, top) }
}

pub fn Analysis.all_pass(self) -> Bool {
  claim result == (every finding in @findings { scoring.reaches(finding.score, @threshold) })

  // The run never succeeds while a score is undefined.
  claim if result {
    every finding in @findings { finding.score is :alpha(_) }
  }

  @findings.all(finding => finding.score.passes(@threshold))
}

// **Merging.** Each pair is shown with the score for merging the two categories that it names.
spec fn has_true_merges(
  pairs: [ConfusedPair],
  names: [Text],
  measure: Measure,
  compared: [[Label]],
) -> Bool {
  every pair in pairs { is_true_merge(pair, names, measure, compared) }
}

spec fn is_true_merge(
  pair: ConfusedPair,
  names: [Text],
  measure: Measure,
  compared: [[Label]],
) -> Bool {
  any first in 0..names.size {
    any second in first + 1..names.size {
      (pair.first, pair.second) == (names[first], names[second])
        and merging.is_merged_score(pair.if_merged, measure, compared, first, second)
    }
  }
}

fn examine(
  question: Question,
  coding: Coding,
  submissions: [Submission],
  top: Top,
  take by_analyst: Comparison?,
) -> Finding {
  claim identical(result.question, question) and result.compared == coding.units.size
  claim scoring.is_score_of(result.score, coding.measure, coding.units)
  claim has_true_merges(result.pairs, question.categories, coding.measure, coding.units)
  claim result.by_analyst == by_analyst

  // However many pairs are listed, Python isn't given all of the labels again for each.
  claim Alpha.confusions.calls.size <= 1 and Alpha.score.calls.size <= 1
  claim Scorer.new.calls.size <= 1

  confusions = Alpha.confusions(coding.measure, coding.units)
  pairs = confused_pairs(shortlist(coding.measure, confusions, top), question, coding, submissions)
  score = Score.of_units(coding.measure, coding.units)
  Finding {
    question,
    compared: coding.units.size,
    score,
    pairs,
    pair_count: confusions.size,
    by_analyst,
  }
}

fn confused_pairs(
  confusions: [Confusion],
  question: Question,
  coding: Coding,
  submissions: [Submission],
) -> List<ConfusedPair> {
  claim has_true_merges(result, question.categories, coding.measure, coding.units)

  merges = confusions.map(confusion => (confusion.first, confusion.second))
  scores = merging.scores(coding.measure, coding.units, merges)
  List.filled_by(confusions.size, at => {
    confusion = confusions[at]
    ConfusedPair {
      first: question.categories[confusion.first],
      second: question.categories[confusion.second],
      cost: confusion.cost,
      if_merged: scores[at],
      submissions: confusion.units.map(unit => submissions[coding.sources[unit]].id),
    }
  })
}

// The costliest pairs, and the costliest that can be merged. On a scale, far misses cost the most,
// so they could otherwise crowd out every merge.
fn shortlist(measure: Measure, confusions: [Confusion], top: Top) -> List<Confusion> {
  var chosen = List<Confusion>(), merges = 0
  for rank, confusion in confusions {
    can_merge = merging.is_possible(measure, confusion.first, confusion.second)
    if can_merge { merges += 1 }
    if rank < top or (can_merge and merges <= top) { chosen.push(confusion) }
  }

  chosen
}
