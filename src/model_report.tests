// A generated consultation, its two files, and the report that README.md and NOTES.md call for.
// The report is worked out from the drawn rows and the slow model. All that it takes from the
// program is Ratio.rounded_down, which is proved.
import random
import ./alpha { Confusion, Label, Measure, Unit }
import ./model { Exact, Picks, Width }
import ./ratio { Ratio, Thousandths }

pub table Kind | measure: Measure | title: Str {
  unordered    | :nominal         | "nominal"
  ordered      | :ordinal         | "ordinal"
  multiple     | :masi            | "MASI"
}

// The file's rows are sorted by `place`, so a submission's can be far apart. If `analyst` has
// read the submission already, the row is the next free analyst's.
pub data Reader { answers: [Picks?; 3], place: model.Pick, analyst: model.Pick }
pub type Readers = List<Reader> where 1 <= it.size <= 6

pub data Drawn { kinds: List<Kind>, submissions: List<Readers>, threshold: Thousandths, top: Int }
  where 1 <= kinds.size <= 3 and submissions.size <= 8 and 0 < threshold <= 1 and 1 <= top <= 7

// Generated values are mostly small, and seldom agree. This has every kind of question and as many
// submissions as a Drawn can hold, and its analysts usually give a submission's first answers.
pub fn Drawn.busy(seed: u64, most_readers: Int = 6) -> Drawn {
  var rng = random.new(seed), submissions = List<Readers>()
  staff = 1 + rng.below(12)
  for _ in 0..8 {
    usual = [any_picks(edit rng), any_picks(edit rng), any_picks(edit rng)]
    var readers = List<Reader>()
    for _ in 0..=rng.below(most_readers) {
      var answers: [Picks?; 3] = [none; 3]
      for at in 0..3 {
        answers[at] = match rng.below(8) {
          0 => none
          1 | 2 => any_picks(edit rng)
          else => usual[at]
        }
      }

      readers.push(Reader { answers, place: rng.below(12), analyst: rng.below(staff) })
    }

    submissions.push(readers)
  }

  threshold = Thousandths.units(1 + rng.below(1000))
  Drawn { kinds: copy Kind.all, submissions, threshold, top: 1 + rng.below(7) }
}

fn any_picks(edit rng: random.Rng) -> Picks {
  var others = List<model.Pick>()
  for _ in 0..rng.below(4) { others.push(rng.below(12)) }
  Picks { first: rng.below(12), others }
}

data Row { id: Text, who: Int, analyst: Text, answers: List<Label?> }
pub type Consultation { pub readonly drawn: Drawn, width: Width, rows: List<Row>, ids: List<Text> }

pub fn Consultation.new(drawn: Drawn, width: Width) -> Consultation {
  var placed = List<(model.Pick, Row)>()
  for id, readers in drawn.submissions {
    var taken = Set<Int>()
    for reader in readers {
      var who: Int = reader.analyst
      while not taken.add(who) { who += 1 }
      analyst = if reader.place % 2 == 0 { "A{who}" } else { "a{who}" }
      answers = List.filled_by(
        drawn.kinds.size,
        at => reader.answers[at].map(picks => model.label(drawn.kinds[at].measure, width, picks)),
      )
      placed.push((reader.place, Row { id: "S{id}", who, analyst, answers }))
    }
  }

  rows = placed.sorted_by(each => each.0).map(each => each.1)
  var ids = List<Text>()
  for row in rows { ids.push_unique(row.id) }
  Consultation { drawn, width, rows, ids }
}

// Has each analyst go by up to four names, and returns options that join them again, in any order.
// The rows keep their `who`, which is all that the model knows a person by.
pub fn Consultation.vary_names(edit self, seed: u64) -> Text {
  var rng = random.new(seed), used = Map<Int, List<Text>>(), options = List<Text>()
  for edit row in @rows {
    row.analyst += "-{rng.below(4)}"
    edit names = used.get_or_insert(row.who, [])
    names.push(row.analyst)
    other = names[rng.below(max(names.size - 1, 1))]
    pair = if rng.below(2) == 0 { "{other}={row.analyst}" } else { "{row.analyst}={other}" }
    options.push("--same {pair}")
  }

  rng.shuffle(edit options)
  options.join(" ")
}

pub fn Consultation.codebook(self) -> Text {
  categories = List.filled_by(@width.categories, at => "c{at}").join(";")
  var file = "question,kind,categories\n"
  for at, kind in @drawn.kinds { file += "q{at},{kind.name},{categories}\n" }
  file
}

// Its columns, and the categories in a cell, are in the opposite order from the codebook's.
pub fn Consultation.labels(self) -> Text {
  names = List.filled_by(@drawn.kinds.size, at => "q{at}")
  var file = "{names.reversed().join(",")},analyst,submission\n"
  for row in @rows {
    cells =
      row.answers.map(answer => if answer is some(label) { listed(label.reversed()) } else { "" })
    file += "{cells.reversed().join(",")},{row.analyst},{row.id}\n"
  }

  file
}

fn listed(label: [Size]) -> Text { label.map(at => "c{at}").join("; ") }

fn Consultation.given(self, id: Str, question: Size) -> List<Label> {
  @rows.filter(row => row.id == id).filter_map(row => row.answers[question])
}

// One question, with the submissions that have two labels or more for it.
data Scored { at: Size, kind: Kind, ids: List<Text>, units: List<Unit>, alpha: Exact? }

fn Consultation.scored(self, at: Size) -> Scored {
  kind = @drawn.kinds[at]
  ids = @ids.filter(id => @given(id, at).size >= 2)
  units: List<Unit> = ids.map(id => @given(id, at))
  Scored { at, kind, ids, units, alpha: model.alpha(kind.measure, units) }
}

fn Consultation.passes(self, alpha: Exact?) -> Bool {
  alpha is some(exact) and exact.top * 1000 >= @drawn.threshold.units * exact.bottom
}

pub fn Consultation.exit_code(self) -> Int {
  for at in 0..@drawn.kinds.size {
    if not @passes(@scored(at).alpha) { return 1 }
  }

  0
}

// The report's lines, without the empty ones or the spaces that line up its columns.
pub fn Consultation.report(self, with_analysts: Bool) -> List<Text> {
  questions = List.filled_by(@drawn.kinds.size, at => @scored(at))
  weakest_first = questions.sorted_by(
    question => question.alpha.map(exact => thousandths(exact)) else Int.min_value()
  )
  reread = @ids.count(id => @rows.count(row => row.id == id) >= 2)
  var lines: List<Text> = [
    "{@ids.size.with_noun("submission", "submissions")}, with {reread} read more than once.",
    "Question Measure Compared Alpha Result",
  ]

  for question in weakest_first {
    verdict = if question.alpha is none {
      "not passed"
    } else if @passes(question.alpha) {
      "passed"
    } else {
      "weak"
    }

    lines.push(
      "q{question.at} {question.kind.title} {question.ids.size} {shown(question.alpha)} {verdict}"
    )
  }

  passed = questions.count(question => @passes(question.alpha))
  total = questions.size.with_noun("question", "questions")
  lines.push("{passed} of {total} passed, with an alpha of at least {@drawn.threshold}.")
  for question in weakest_first {
    lines.push("q{question.at}: alpha is {in_full(question)}.")
    lines.append(@pairs(question))
  }

  lines.append(@agenda(questions))
  if with_analysts {
    lines.append(weakest_first.flat_map(question => @by_analyst(question)))
  }

  lines
}

fn thousandths(exact: Exact) -> Int { (exact.top * 1000).floor_div(exact.bottom) }

fn shown(alpha: Exact?) -> Text {
  if alpha is some(exact) { "{Thousandths.units(thousandths(exact))}" } else { "undefined" }
}

fn in_full(question: Scored) -> Text {
  if question.ids.is_empty() {
    return "undefined, as no submission has labels from two analysts"
  }

  exact = question.alpha else return "undefined, as all of the labels compared are the same"
  if exact.bottom == 1 { "exactly {exact.top}" } else { "exactly {exact.top}/{exact.bottom}" }
}

fn can_merge(question: Scored, pair: Confusion) -> Bool {
  question.kind != :ordered or pair.second == pair.first + 1
}

fn Consultation.pairs(self, question: Scored) -> List<Text> {
  all = model.confusions(question.kind.measure, question.units)
  if all.is_empty() { return [] }
  mergeable = all.filter(pair => can_merge(question, pair))
  chosen = all.filter(
    pair => all.first_items(@drawn.top).has(pair) or mergeable.first_items(@drawn.top).has(pair)
  )
  var lines: List<Text> = ["Confused pair Cost Alpha if merged Seen in"]
  for pair in chosen {
    var seen = pair.units.first_items(4).map(at => question.ids[at]).join(", ")
    if pair.units.size > 4 { seen += " and {pair.units.size - 4} more" }
    lines.push(
      "c{pair.first} / c{pair.second} {cost(pair.cost)} {@if_merged(question, pair)} {seen}"
    )
  }

  lines + left_out(all.size - chosen.size)
}

fn Consultation.if_merged(self, question: Scored, pair: Confusion) -> Text {
  if not can_merge(question, pair) { return "not neighbours" }
  relabelled: List<Unit> =
    question.units.map(unit => unit.map(label => model.merged(label, pair.first, pair.second)))
  @what_if(model.alpha(question.kind.measure, relabelled))
}

fn Consultation.what_if(self, alpha: Exact?) -> Text {
  "{shown(alpha)} ({if @passes(alpha) { "would" } else { "wouldn't" }} pass)"
}

fn Consultation.agenda(self, questions: [Scored]) -> List<Text> {
  var items = List<(Ratio, List<Text>)>()
  for id in @ids {
    var total = Ratio(0, 1), points = List<Text>()
    for question in questions {
      labels = @given(id, question.at)
      if labels.all(label => label == labels[0]) { continue }
      (measure, all) = (question.kind.measure, model.all_labels(question.units))
      share = model.disagreement(measure, all, labels).over(model.disagreement(measure, all, all))
      total = plus(total, share.ratio())
      views = @rows
        .filter(row => row.id == id)
        .filter_map(row => "{row.analyst} [{listed(try row.answers[question.at])}]")
      points.push("q{question.at}: {views.join(", ")}")
    }

    if points.is_empty() { continue }
    points.insert(0, "{id} (cost {cost(total)})")
    items.push((total, points))
  }

  if items.is_empty() { return ["There are no disagreements to discuss."] }
  items.sort_with((a, b) => is_more(a.0, b.0))
  var lines: List<Text> = ["Submissions to discuss together, costliest first:"]
  for item in items.first_items(@drawn.top) { lines.extend(item.1) }
  lines + left_out(items.size - @drawn.top)
}

// One analyst's work on a question. `compared` has, for each submission that someone else labelled
// too, their label beside each colleague's.
data Work { who: Int, name: Text, labelled: Int, compared: List<List<(Label, Label)>> }

fn Work.differed(self) -> Int {
  @compared.count(pairs => pairs.any(((own, other)) => own != other))
}

// Everyone who has a label for the question, in file order.
fn Consultation.work(self, question: Size) -> List<Work> {
  var found = List<Work>()
  for at, first in @rows {
    if @rows[..at].any(row => row.who == first.who) { continue }
    var work = Work { who: first.who, name: first.analyst, labelled: 0, compared: [] }
    for row in @rows.filter(each => each.who == first.who) {
      own = row.answers[question] else continue
      others = @rows.filter(other => other.id == row.id and other.who != row.who)
      pairs: List<(Label, Label)> = others.filter_map(other => (own, try other.answers[question]))
      work.labelled += 1
      if not pairs.is_empty() { work.compared.push(pairs) }
    }

    if work.labelled > 0 { found.push(work) }
  }

  found
}

fn Consultation.by_analyst(self, question: Scored) -> List<Text> {
  var lines: List<Text> = ["q{question.at}, by analyst:"]
  everyone = @work(question.at)
  if everyone.is_empty() { lines.push("No labels.") }

  // 840 is a multiple of every count up to 8, so these shares are exact.
  ranked = everyone
    .filter(work => not work.compared.is_empty())
    .sorted_by(work => (-840 * work.differed() / work.compared.size, -work.compared.size))
  if not ranked.is_empty() {
    lines.push("Analyst Labelled Compared Differed Left Alpha without Habit")
  }

  for work in ranked.first_items(@drawn.top) {
    rest = Consultation { ..self, rows: @rows.filter(row => row.who != work.who) }
    without = rest.scored(question.at)
    counts = "{work.labelled} {work.compared.size} {work.differed()} {without.ids.size}"
    habit = if work.differed() == 0 { "" } else { " {@habit(question.kind, work)}" }
    lines.push("{work.name} {counts} {@what_if(without.alpha)}{habit}")
  }

  lines.append(left_out(ranked.size - @drawn.top))
  alone = everyone
    .filter(work => work.compared.is_empty())
    .map(work => "{work.name} ({work.labelled} label{if work.labelled == 1 { "" } else { "s" }})")
  if not alone.is_empty() { lines.push("Never compared: {alone.join(", ")}.") }

  var teams = List<Text>()
  for work in everyone.filter(each => not each.compared.is_empty()) {
    team = @team(question.at, work.who)
    members = everyone.filter(each => team.has(each.who)).map(each => each.name)
    teams.push_unique("[{members.join("; ")}]")
  }

  if teams.size >= 2 {
    lines.push("Teams never compared with each other: {teams.join(", ")}.")
  }

  lines
}

// Starts with one analyst, and adds whoever was compared with a member, until nobody is left to
// add.
fn Consultation.team(self, question: Size, founder: Int) -> List<Int> {
  labelled = @rows.filter(row => row.answers[question] is not none)
  var team: List<Int> = [founder]
  loop {
    recruit = labelled.first_where(
      row => not team.has(row.who)
        and labelled.any(other => other.id == row.id and team.has(other.who))
    ) else return team
    team.push(recruit.who)
  }
}

// Every category, or pair of them, is tried in the codebook's order, and the first best is kept.
fn Consultation.habit(self, kind: Kind, work: Work) -> Text {
  pairs = work.compared.flat_map(each => each)
  if kind == :ordered {
    higher = pairs.count(((own, other)) => own > other)
    return "higher {higher}, lower {pairs.count(((own, other)) => own < other)}"
  }

  var swaps = List<(Text, Int)>(), adds = List<(Text, Int)>(), omits = List<(Text, Int)>()
  for a in 0..@width.categories {
    adds.push(("adds c{a}", pairs.count(((own, other)) => own.has(a) and not other.has(a))))
    omits.push(("omits c{a}", pairs.count(((own, other)) => other.has(a) and not own.has(a))))
    for b in 0..@width.categories {
      count = pairs.count(((own, other)) => own == [a] and other == [b])
      if a != b { swaps.push(("c{a} instead of c{b}", count)) }
    }
  }

  parts = if kind == :unordered { first_best(swaps) } else { first_best(adds) + first_best(omits) }
  parts.join(", ")
}

fn first_best(counts: [(Text, Int)]) -> List<Text> {
  var best = List<Text>(), most = 0
  for (words, count) in counts {
    if count > most {
      best = ["{words} ({count})"]
      most = count
    }
  }

  best
}

// A sum over several questions is too large for an Exact.
fn plus(a: Ratio, b: Ratio) -> Ratio {
  Ratio {
    numerator: a.numerator.mul(b.denominator).add(b.numerator.mul(a.denominator)),
    denominator: a.denominator.mul(b.denominator),
  }
}

fn is_more(a: Ratio, b: Ratio) -> Bool {
  a.numerator.mul(b.denominator).compare(b.numerator.mul(a.denominator)) > 0
}

fn cost(amount: Ratio) -> Text {
  if is_more(Ratio(1, 1000), amount) { "<0.001" } else { "{amount.rounded_down()}" }
}

fn left_out(count: Int) -> List<Text> {
  if count > 0 { ["... and {count} more, which a higher --top shows."] } else { [] }
}
