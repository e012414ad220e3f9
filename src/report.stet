// Puts an analysis into words.
import printf
import unicode
import ./analysis { Analysis, Finding }
import ./analysts { Comparison }
import ./codebook { Question }
import ./discussion { Agenda }
import ./habits { Habit }
import ./labels { Labels }
import ./ratio { Ratio }
import ./scoring { Score, Threshold }

pub fn text(read: Labels, found: Analysis) -> Text {
  // Every verdict, on a question, a merge or an analyst, goes by the threshold that was asked for.
  claim before Score.passes(_, threshold) { threshold == found.threshold }

  findings = found.findings.sorted_by(finding => weakness_order(finding.score))
  var sections: List<Text> = [overview(read), summary(findings, found.threshold)]
  sections.append(findings.map(finding => details(finding, found.threshold)))
  sections.push(agenda_text(found.agenda))
  for finding in findings {
    comparison = finding.by_analyst else continue
    sections.push(analysts_text(finding.question, comparison, read.analysts, found.threshold))
  }

  sections.join("\n")
}

// Undefined scores come first, and then the lowest.
fn weakness_order(score: Score) -> (Bool, Int) {
  if score is :alpha(exact) { (true, exact.rounded_down().units) } else { (false, 0) }
}

// Names come from the files, so they could hold a line break or a terminal's escape codes.
fn line(words: Str) -> Text { "{printf.replace_control_chars(words)}\n" }

fn overview(read: Labels) -> Text {
  total = read.submissions.size.with_noun("submission", "submissions")
  reread = read.submissions.count(submission => submission.readings.size > 1)
  var section = line("{total}, with {reread.with_commas()} read more than once.")
  if not read.ignored_columns.is_empty() {
    section += line("Not in the codebook, so not scored: {read.ignored_columns.join(", ")}.")
  }

  section
}

fn summary(findings: [Finding], threshold: Threshold) -> Text {
  var rows: List<List<Text>> = [["Question", "Measure", "Compared", "Alpha", "Result"]]
  for finding in findings {
    rows.push([
      finding.question.name,
      finding.question.kind.measure_name,
      finding.compared.with_commas(),
      score_text(finding.score),
      verdict(finding.score, threshold),
    ])
  }

  passed = findings.count(finding => finding.score.passes(threshold))
  total = findings.size.with_noun("question", "questions")
  unicode.format_table(rows, [:left, :left, :right, :right])
    + line("{passed} of {total} passed, with an alpha of at least {threshold}.")
}

fn score_text(score: Score) -> Text {
  if score is :alpha(exact) { "{exact.rounded_down()}" } else { "undefined" }
}

fn verdict(score: Score, threshold: Threshold) -> Str {
  claim (result == "passed") == scoring.reaches(score, threshold)
  claim (result == "not passed") == (score is not :alpha(_))

  if score.passes(threshold) {
    "passed"
  } else if score is :alpha(_) {
    "weak"
  } else {
    "not passed"
  }
}

fn details(finding: Finding, threshold: Threshold) -> Text {
  name = finding.question.name
  heading = line(match finding.score {
    :alpha(exact) => "{name}: alpha is exactly {exact.exact_text()}."
    :no_pairs => "{name}: alpha is undefined, as no submission has labels from two analysts."
    :no_variation => "{name}: alpha is undefined, as all of the labels compared are the same."
  })

  heading + pair_table(finding, threshold)
}

fn pair_table(finding: Finding, threshold: Threshold) -> Text {
  if finding.pairs.is_empty() { return "" }
  var rows: List<List<Text>> = [["Confused pair", "Cost", "Alpha if merged", "Seen in"]]
  for pair in finding.pairs {
    rows.push([
      "{pair.first} / {pair.second}",
      cost_text(pair.cost),
      merge_text(pair.if_merged, threshold),
      first_few(pair.submissions),
    ])
  }

  indented(
    unicode.format_table(rows, [:left, :right]) + left_out(finding.pair_count - finding.pairs.size)
  )
}

// In a large consultation each cost is tiny, but none is nothing.
fn cost_text(cost: Ratio) -> Text {
  rounded = cost.rounded_down()
  if rounded == 0 { "<0.001" } else { "{rounded}" }
}

fn merge_text(if_merged: Score?, threshold: Threshold) -> Text {
  score = if_merged else return "not neighbours"
  what_if_text(score, threshold)
}

// A score that we'd get after a change to the labels.
fn what_if_text(score: Score, threshold: Threshold) -> Text {
  "{score_text(score)} ({what_if_verdict(score, threshold)})"
}

fn what_if_verdict(score: Score, threshold: Threshold) -> Str {
  claim result == if scoring.reaches(score, threshold) { "would pass" } else { "wouldn't pass" }

  if score.passes(threshold) { "would pass" } else { "wouldn't pass" }
}

const ids_shown = 4

fn first_few(ids: [Text]) -> Text {
  shown = ids.first_items(ids_shown).join(", ")
  if ids.size > ids_shown {
    "{shown} and {(ids.size - ids_shown).with_commas()} more"
  } else {
    shown
  }
}

fn agenda_text(agenda: Agenda) -> Text {
  if agenda.items.is_empty() { return line("There are no disagreements to discuss.") }
  var items = ""
  for item in agenda.items {
    items += line("{item.submission} (cost {cost_text(item.cost)})")
    for point in item.points {
      views = point.views.map(view => "{view.analyst} [{view.categories.join("; ")}]")
      items += line("  {point.question}: {views.join(", ")}")
    }
  }

  line("Submissions to discuss together, costliest first:")
    + indented(items + left_out(agenda.disputed - agenda.items.size))
}

fn analysts_text(
  question: Question,
  comparison: Comparison,
  names: [Text],
  threshold: Threshold,
) -> Text {
  body = analyst_table(question, comparison, names, threshold)
    + never_compared_text(comparison, names)
    + teams_text(comparison, names)
  line("{question.name}, by analyst:") + indented(if body.is_empty() { "No labels." } else { body })
}

fn analyst_table(
  question: Question,
  comparison: Comparison,
  names: [Text],
  threshold: Threshold,
) -> Text {
  if comparison.standings.is_empty() { return "" }
  var rows: List<List<Text>> = [
    ["Analyst", "Labelled", "Compared", "Differed", "Left", "Alpha without", "Habit"],
  ]
  for standing in comparison.standings {
    rows.push([
      names[standing.tally.who],
      standing.tally.labelled.with_commas(),
      standing.tally.compared.with_commas(),
      standing.tally.differed.with_commas(),
      standing.left.with_commas(),
      what_if_text(standing.score_without, threshold),
      standing.habit.map(habit => habit_text(habit, question.categories)) else "",
    ])
  }

  unicode.format_table(rows, [:left, :right, :right, :right, :right])
    + left_out(comparison.compared_count - comparison.standings.size)
}

fn habit_text(habit: Habit, categories: [Text]) -> Text {
  match habit {
    :leaning(higher, lower) => "higher {higher.with_commas()}, lower {lower.with_commas()}"
    :swap(own, other, count) =>
      "{categories[own]} instead of {categories[other]} ({count.with_commas()})"
    :coverage(adds, omits) => [("adds", adds), ("omits", omits)]
      .filter_map(((verb, commonest)) => {
        (category, count) = try commonest
        "{verb} {categories[category]} ({count.with_commas()})"
      })
      .join(", ")
  }
}

fn never_compared_text(comparison: Comparison, names: [Text]) -> Text {
  if comparison.never_compared.is_empty() { return "" }
  listed = comparison.never_compared.map(
    tally => "{names[tally.who]} ({tally.labelled.with_noun("label", "labels")})"
  )
  line("Never compared: {listed.join(", ")}.")
}

fn teams_text(comparison: Comparison, names: [Text]) -> Text {
  if comparison.teams.size < 2 { return "" }
  listed = comparison.teams.map(team => "[{team.map(who => names[who]).join("; ")}]")
  line("Teams never compared with each other: {listed.join(", ")}.")
}

fn left_out(count: Int) -> Text {
  if count == 0 {
    ""
  } else {
    line("... and {count.with_commas()} more, which a higher --top shows.")
  }
}

fn indented(lines: Str) -> Text { lines.lines().map(each => "  {each}\n").join("") }
