// The submissions that analysts should go through together, and what each of them said.
import ./alpha { Alpha, Coding }
import ./codebook { Question }
import ./labels { Submission }
import ./ranking { Top }
import ./ratio { Ratio }
import ./scoring

pub data View { analyst: Text, categories: List<Text> }
pub data Point { question: Text, views: List<View> }
pub data Item { submission: Text, cost: Ratio, points: List<Point> }

pub data Agenda {
  items: List<Item>,  // The costliest, in order.
  disputed: Size,     // The number of submissions with any disagreement.
}

pub fn Agenda.new(
  questions: [Question],
  codings: [Coding],
  submissions: [Submission],
  top: Top,
) -> Agenda {
  disputes = Alpha.disputes(codings)
  items = disputes.first_items(top).map(dispute => {
    submission = submissions[dispute.submission]
    Item { submission: submission.id, cost: dispute.cost, points: points(questions, submission) }
  })

  Agenda { items, disputed: disputes.size }
}

// The questions on which a submission's labels differ.
fn points(questions: [Question], submission: Submission) -> List<Point> {
  var found = List<Point>()
  for at, question in questions {
    given = scoring.unit(submission, at) else continue
    if given.all(label => label == given[0]) { continue }
    views = submission.readings.filter_map(reading => {
      label = try reading.answers[at]
      View { analyst: reading.analyst, categories: label.map(each => question.categories[each]) }
    })

    found.push(Point { question: question.name, views })
  }

  found
}
