// How each analyst's labels compare with their colleagues', on one question. Analysts are only
// known here by their positions, so their names can't change a number or an order.
import graph
import ./alpha { Label, Unit }
import ./codebook { Kind }
import ./habits { Difference, Habit }
import ./labels { Submission }
import ./roster { Analyst }
import ./scoring { Score }

// Each count is of submissions.
pub data Tally {
  who: Analyst,
  labelled: Size = 0,
  compared: Size = 0,  // Someone else labelled it too.
  differed: Size = 0,  // At least one other label isn't the same as theirs.
}

pub data Standing {
  tally: Tally,
  left: Size,  // The number of submissions that would still be compared without this analyst.
  score_without: Score,
  habit: Habit?,
}

pub data Comparison {
  standings: List<Standing>,  // Those who differ most often, in order.
  compared_count: Size,       // The number of analysts who were ever compared.
  never_compared: List<Tally>,
  teams: List<List<Analyst>>,
}

pub fn Comparison.new(
  submissions: [Submission],
  question: Size,
  kind: Kind,
  top: Int,
) -> Comparison {
  panels = submissions.map(submission => panel(submission, question))
  everyone = tallies(panels)
  compared = everyone.filter(tally => tally.compared > 0)
  Comparison {
    standings: ranked(compared).first_items(top).map(tally => standing(tally, panels, kind)),
    compared_count: compared.size,
    never_compared: everyone.filter(tally => tally.compared == 0),
    teams: teams(panels, compared.map(tally => tally.who)),
  }
}

// The labels that one submission has for the question, and who gave each. Blanks are left out.
type Panel = List<Opinion>
data Opinion { who: Analyst, label: Label }

fn panel(submission: Submission, question: Size) -> Panel {
  submission.readings.filter_map(reading => Opinion {
    who: reading.who,
    label: try reading.answers[question],
  })
}

// Everyone who gave a label, in file order.
fn tallies(panels: [Panel]) -> List<Tally> {
  var found = Map<Analyst, Tally>()
  for opinions in panels {
    // If any two labels differ, then each of them differs from some other.
    is_split = opinions.any(opinion => opinion.label != opinions[0].label)
    for opinion in opinions {
      edit tally = found.get_or_insert(opinion.who, Tally { who: opinion.who })
      tally.labelled += 1
      if opinions.size >= 2 { tally.compared += 1 }
      if is_split { tally.differed += 1 }
    }
  }

  found.values().sorted_by(tally => tally.who)
}

// The sort is stable, so full ties stay in file order.
fn ranked(take compared: List<Tally>) -> List<Tally> {
  compared.sort_with((a, b) => ranks_above(a, b))
  compared
}

// The higher share of differences comes first, and then the analyst who was compared more. The
// shares are cross-multiplied, so that nothing is rounded.
fn ranks_above(a: Tally, b: Tally) -> Bool {
  (a.differed * b.compared, a.compared) > (b.differed * a.compared, b.compared)
}

fn standing(tally: Tally, panels: [Panel], kind: Kind) -> Standing {
  units = panels.filter_map(opinions => unit_without(opinions, tally.who))
  Standing {
    tally,
    left: units.size,
    score_without: Score.of_units(kind.measure, units),
    habit: habits.find(kind, panels.flat_map(opinions => differences(opinions, tally.who))),
  }
}

fn unit_without(opinions: Panel, absent: Analyst) -> Unit? {
  given = opinions.filter(opinion => opinion.who != absent).map(opinion => copy opinion.label)
  if given.size < 2 { return none }
  given
}

fn differences(opinions: Panel, who: Analyst) -> List<Difference> {
  own = opinions.first_where(opinion => opinion.who == who) else return []
  opinions
    .filter(other => other.label != own.label)
    .map(other => Difference { own: own.label, other: other.label })
}

// Groups the analysts who were compared with each other, directly or through others. Members keep
// the order of `compared`, and teams go by their first member.
fn teams(panels: [Panel], compared: [Analyst]) -> List<List<Analyst>> {
  var links = graph.UnionFind()
  for opinions in panels {
    for opinion in opinions { _ = links.union(opinions[0].who, opinion.who) }
  }

  compared.group_by(who => links.find(who)).values()
}
