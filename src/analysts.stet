// How each analyst's labels compare with their colleagues', on one question. Analysts are only
// known here by their positions, so their names can't change a number or an order.
import graph
import ./alpha { Label, Measure }
import ./codebook { Kind }
import ./habits { Difference, Habit }
import ./labels { Submission }
import ./ranking { Top }
import ./roster { Analyst }
import ./scoring { Score }

// Each count is of submissions.
pub data Tally {
  who: Analyst,
  labelled: Size = 0,
  compared: Size = 0,  // Someone else labelled it too.
  differed: Size = 0,  // At least one other label isn't the same as theirs.
}

pub data Standing {
  tally: Tally,
  left: Size,  // The number of submissions that would still be compared without this analyst.
  score_without: Score,
  habit: Habit?,
}

pub data Comparison {
  standings: List<Standing>,  // Those who differ most often, in order.
  compared_count: Size,       // The number of analysts who were ever compared.
  never_compared: List<Tally>,
  teams: List<List<Analyst>>,
}

pub fn Comparison.new(
  submissions: [Submission],
  question: Size,
  kind: Kind,
  top: Top,
) -> Comparison {
  claim has_true_figures_without(result, submissions, question, kind.measure)

  claim result.standings.size == min(top, result.compared_count)

  // The counts are true, and each analyst is on the right side of the table.
  spec given = submissions.map(submission => panel(submission, question))
  claim every standing in result.standings {
    is_tally_of(standing.tally, given) and standing.tally.compared > 0
  }

  claim every tally in result.never_compared { is_tally_of(tally, given) and tally.compared == 0 }

  // Nobody's work goes unchecked without our being told, and only `top` keeps anyone else out.
  claim every opinions in given {
    every opinion in opinions {
      if times_compared(given, opinion.who) == 0 {
        any tally in result.never_compared { tally.who == opinion.who }
      } else {
        result.compared_count > top
          or any standing in result.standings { standing.tally.who == opinion.who }
      }
    }
  }

  panels = submissions.map(submission => panel(submission, question))
  everyone = tallies(panels)
  compared = everyone.filter(tally => tally.compared > 0)
  Comparison {
    standings: ranked(compared)
      .first_items(top)
      .map(tally => standing(tally, submissions, question, panels, kind)),
    compared_count: compared.size,
    never_compared: everyone.filter(tally => tally.compared == 0),
    teams: teams(panels, compared.map(tally => tally.who)),
  }
}

// This covers just Left and Alpha without. The rest of a comparison is in Comparison.new's claims.
pub spec fn has_true_figures_without(
  comparison: Comparison,
  submissions: [Submission],
  question: Size,
  measure: Measure,
) -> Bool {
  every standing in comparison.standings {
    is_true_without(standing, submissions, question, measure)
  }
}

// **Without an analyst.** Left and the score are those of the question's compared labels, once that
// analyst's rows are deleted.
spec fn is_true_without(
  standing: Standing,
  submissions: [Submission],
  question: Size,
  measure: Measure,
) -> Bool {
  compared = scoring.comparable(scoring.without(submissions, standing.tally.who), question)
  standing.left == compared.size and scoring.is_score_of(standing.score_without, measure, compared)
}

// The labels that one submission has for the question, and who gave each. Blanks are left out.
type Panel = List<Opinion>
data Opinion { who: Analyst, label: Label }

fn panel(submission: Submission, question: Size) -> Panel {
  claim every opinion: Opinion {
    result.count(each => each == opinion) == submission.readings.count(
      reading => reading.who == opinion.who and reading.answers[question] == opinion.label
    )
  }

  submission.readings.filter_map(reading => Opinion {
    who: reading.who,
    label: try reading.answers[question],
  })
}

spec fn is_tally_of(tally: Tally, panels: [Panel]) -> Bool {
  tally.labelled == times_labelled(panels, tally.who)
    and tally.compared == times_compared(panels, tally.who)
    and tally.differed == times_differed(panels, tally.who)
}

spec fn times_labelled(panels: [Panel], who: Analyst) -> Int {
  panels.sum(opinions => opinions.count(own => own.who == who))
}

spec fn times_compared(panels: [Panel], who: Analyst) -> Int {
  panels.sum(opinions => opinions.count(own => own.who == who and opinions.size >= 2))
}

spec fn times_differed(panels: [Panel], who: Analyst) -> Int {
  panels.sum(
    opinions => opinions.count(
      own => own.who == who and opinions.any(other => other.label != own.label)
    )
  )
}

// Everyone who gave a label, in file order.
fn tallies(panels: [Panel]) -> List<Tally> {
  claim every tally in result { is_tally_of(tally, panels) }
  claim every opinions in panels {
    every opinion in opinions {
      any tally in result { tally.who == opinion.who }
    }
  }

  var found = Map<Analyst, Tally>()
  for done, opinions in panels {
    invariant every who: Analyst {
      tally = found.get(who) else Tally { who }
      tally.who == who and is_tally_of(tally, panels[..done])
    }

    invariant every earlier in panels[..done] {
      every opinion in earlier { found.has(opinion.who) }
    }

    // If any two labels differ, then each of them differs from some other.
    is_split = opinions.any(opinion => opinion.label != opinions[0].label)
    prove every own in opinions { is_split == opinions.any(other => other.label != own.label) }
    spec had = found
    for at, opinion in opinions {
      invariant every who: Analyst {
        was = had.get(who) else Tally { who }
        now = found.get(who) else Tally { who }
        added = opinions[..at].count(own => own.who == who)
        now.who == who
          and now.labelled == was.labelled + added
          and now.compared == was.compared + (if opinions.size >= 2 { added } else { 0 })
          and now.differed == was.differed + (if is_split { added } else { 0 })
          and found.has(who) == (had.has(who) or added > 0)
      }

      edit tally = found.get_or_insert(opinion.who, Tally { who: opinion.who })
      tally.labelled += 1
      if opinions.size >= 2 { tally.compared += 1 }
      if is_split { tally.differed += 1 }
    }
  }

  found.values().sorted_by(tally => tally.who)
}

// The sort is stable, so full ties stay in file order.
fn ranked(take compared: List<Tally>) -> List<Tally> {
  compared.sort_with((a, b) => ranks_above(a, b))
  compared
}

// The higher share of differences comes first, and then the analyst who was compared more. The
// shares are cross-multiplied, so that nothing is rounded.
fn ranks_above(a: Tally, b: Tally) -> Bool {
  (a.differed * b.compared, a.compared) > (b.differed * a.compared, b.compared)
}

fn standing(
  tally: Tally,
  submissions: [Submission],
  question: Size,
  panels: [Panel],
  kind: Kind,
) -> Standing {
  claim result.tally == tally and is_true_without(result, submissions, question, kind.measure)

  units = scoring.units_without(submissions, question, tally.who)
  Standing {
    tally,
    left: units.size,
    score_without: Score.of_units(kind.measure, units),
    habit: habits.find(kind, panels.flat_map(opinions => differences(opinions, tally.who))),
  }
}

fn differences(opinions: Panel, who: Analyst) -> List<Difference> {
  own = opinions.first_where(opinion => opinion.who == who) else return []
  opinions
    .filter(other => other.label != own.label)
    .map(other => Difference { own: own.label, other: other.label })
}

// Groups the analysts who were compared with each other, directly or through others. Members keep
// the order of `compared`, and teams go by their first member.
fn teams(panels: [Panel], compared: [Analyst]) -> List<List<Analyst>> {
  var links = graph.UnionFind()
  for opinions in panels {
    for opinion in opinions { _ = links.union(opinions[0].who, opinion.who) }
  }

  compared.group_by(who => links.find(who)).values()
}
