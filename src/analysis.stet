// Everything that the report says, before it's put into words.
import ./codebook { Question }
import ./labels { Submission }
import ./scoring { Score, Threshold }

pub data Finding {
  question: Question,
  compared: Size,  // The number of submissions with two labels or more.
  score: Score,
}

pub data Analysis { threshold: Threshold, findings: List<Finding> }

pub fn Analysis.new(
  questions: [Question],
  submissions: [Submission],
  threshold: Threshold,
) -> Analysis {
  findings = List.filled_by(questions.size, at => {
    question = questions[at]
    units = scoring.units(submissions, at)
    Finding { question, compared: units.size, score: Score.of_units(question.kind.measure, units) }
  })

  Analysis { threshold, findings }
}

pub fn Analysis.all_pass(self) -> Bool {
  @findings.all(finding => finding.score.passes(@threshold))
}
