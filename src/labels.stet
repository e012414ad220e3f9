// The analysts' labels: a row for each time that someone read a submission, and a column for each
// question.
import ./aliases { Aliases, Join, Person }
import ./alpha { Category, Label }
import ./codebook { Question }
import ./columns { Columns }
import ./numbering { Numbering }
import ./quotes
import ./roster { Roster }
import ./sheet { Row, Sheet }
import ./spelling

// One analyst's answers, in the codebook's order. A blank is none.
pub data Reading {
  analyst: Text,  // As it's spelled on this row.
  who: roster.Analyst,
  answers: List<Label?>,
}

pub data Submission { id: Text, readings: List<Reading> }

pub data Labels {
  submissions: List<Submission>,
  analysts: List<Text>,  // Each Analyst's name, as it's spelled on their first row.
  ignored_columns: List<Text>,
}

// A name that --same gives, as it was typed, and that no row has.
pub data UnknownAnalyst { name: Text }

pub fn read(text: Str, questions: [Question], same: Aliases = Aliases([])) -> Labels {
  // **Nobody is compared with themselves,** under any of their names.
  claim if succeeds {
    every submission in result.submissions {
      submission.readings.all_distinct(reading => same.person(reading.analyst))
    }
  }

  // The whole file is read, and the submissions have just its rows, which are sound.
  claim before Sheet.read(source) { source == text }
  claim if succeeds { quotes.refuse_hidden_rows returned _ }
  claim if succeeds {
    any Sheet.read(_) returned file {
      any Columns.find(_, _) returned columns {
        columns.are_those_of(file, questions)
          and are_sound(file.rows, columns, same)
          and has_just_these_rows(result.submissions, file.rows, columns, questions)
          and has_joined_names(file.rows, columns, same.joins)
      }
    }
  }

  // Each analyst has one position, which all of their rows have, and nobody else's do.
  claim if succeeds {
    result.analysts.all_distinct(name => same.person(name))
      and every submission in result.submissions {
        every reading in submission.readings { is_listed(reading, result.analysts, same) }
      }
  }

  file = Sheet.read(text)
  columns = Columns.find(file, questions)
  name_keys = Set.of(file.rows.map(row => spelling.key(row.cells[columns.analyst])))
  quotes.refuse_hidden_rows(
    file,
    (column, value) => is_known_value(column, value, columns, questions, name_keys),
  )
  refuse_unknown_analysts(same.joins, name_keys)
  prove every name: Text {
    if name_keys.has(spelling.key(name)) { has_analyst(file.rows, columns, name) }
  }

  var submissions = Map<Text, Submission>(), first_rows = Map<(Text, Person), Size>()
  var numbers = Numbering(), analysts = Roster(same)
  for done, row in file.rows {
    invariant submissions.values().sum(submission => submission.readings.size) == done
    invariant every id_key, gathered in submissions {
      gathered.readings.all_distinct(reading => same.person(reading.analyst))
        and every reading in gathered.readings {
          first_rows.has((id_key, same.person(reading.analyst)))
        }
    }

    invariant file.rows[..done].all_distinct(
      each => (key_at(each, columns.id), person_at(each, columns.analyst, same))
    )
    invariant every earlier in file.rows[..done] {
      key_at(earlier, columns.id) is some(id_key)
        and person_at(earlier, columns.analyst, same) is some(person)
        and first_rows.has((id_key, person))
    }

    invariant every id_key, gathered in submissions { id_key == spelling.key(gathered.id) }
    invariant every earlier in file.rows[..done] {
      columns.id < earlier.cells.size
        and submissions.get(spelling.key(earlier.cells[columns.id])) is some(gathered)
        and has_row(gathered, earlier, columns, questions)
    }

    invariant every earlier in file.rows[..done] {
      key_at(earlier, columns.id) is some(id_key) and numbers.has_seen(id_key)
    }

    invariant every a in file.rows[..done] {
      every b in file.rows[..done] { not lost_zeros_between(a, b, columns.id) }
    }

    invariant every _, gathered in submissions {
      every reading in gathered.readings { is_listed(reading, analysts.names, same) }
    }

    invariant every earlier in file.rows[..done] {
      has_name_at(earlier, columns.id) and has_name_at(earlier, columns.analyst)
    }

    id = row.cells[columns.id]
    analyst = row.cells[columns.analyst]
    refuse_unless_name(row, columns.id, codebook.submission_column)
    refuse_unless_name(row, columns.analyst, codebook.analyst_column)

    // A second row would have the analyst agreeing with themselves.
    key = (spelling.key(id), same.person(analyst))
    if first_rows.get(key) is some(first) {
      fail second_row(file.rows[first], row, id, columns.analyst)
    }

    first_rows[key] = done
    numbers.add(key.0, row)
    who = analysts.enrol(analyst, key.1)
    answers = read_answers(row, columns, questions)
    prove are_answers_in(answers, row, columns, questions)
    edit submission = submissions.get_or_insert(key.0, Submission { id, readings: [] })
    spec had = submission
    submission.readings.push(Reading { analyst, who, answers })
    prove submission.readings[had.readings.size].analyst == analyst
    prove has_row(submission, row, columns, questions)
    prove every earlier in file.rows {
      if has_row(had, earlier, columns, questions) {
        has_row(submission, earlier, columns, questions)
      }
    }
  }

  Labels {
    submissions: submissions.values(),
    analysts: analysts.names,
    ignored_columns: columns.ignored(file),
  }
}

fn refuse_unless_name(row: Row, column: Size, heading: Str) {
  claim succeeds == has_name_at(row, column)

  cell = row.cells[column]
  if cell.is_empty() { fail row.problem("the {heading} is blank") }
  if not spelling.is_name(cell) {
    fail row.problem("the {heading} is {cell}, which has no letter or digit")
  }
}

fn second_row(first: Row, second: Row, id: Str, analyst_at: Size) -> sheet.Problem {
  first_name = first.cells[analyst_at]
  name = second.cells[analyst_at]
  var message = "{name} already labelled {id}, on line {first.line}"
  if spelling.key(name) != spelling.key(first_name) {
    message += ", as {first_name}, since --same joins those names"
  }

  second.problem(message)
}

// A row that's inside quotes gives itself away by a label, or by an analyst who has other rows.
fn is_known_value(
  column: Size,
  value: Str,
  columns: Columns,
  questions: [Question],
  name_keys: Set<Text>,
) -> Bool {
  if columns.answers.find(column) is some(at) {
    sheet.items(value).any(name => questions[at].category(name) is not none)
  } else {
    column == columns.analyst and not value.is_empty() and name_keys.has(spelling.key(value))
  }
}

fn refuse_unknown_analysts(joins: [Join], name_keys: Set<Text>) {
  claim succeeds == every join in joins {
    name_keys.has(spelling.key(join.first)) and name_keys.has(spelling.key(join.second))
  }

  for join in joins {
    if not name_keys.has(spelling.key(join.first)) { fail UnknownAnalyst { name: join.first } }
    if not name_keys.has(spelling.key(join.second)) { fail UnknownAnalyst { name: join.second } }
  }
}

spec fn is_listed(reading: Reading, analysts: [Text], same: Aliases) -> Bool {
  reading.who < analysts.size and same.person(analysts[reading.who]) == same.person(reading.analyst)
}

// **A slip in --same is noticed.** Each name that it gives is on some row.
spec fn has_joined_names(rows: [Row], columns: Columns, joins: [Join]) -> Bool {
  every join in joins {
    has_analyst(rows, columns, join.first) and has_analyst(rows, columns, join.second)
  }
}

spec fn has_analyst(rows: [Row], columns: Columns, name: Text) -> Bool {
  opaque
  any row in rows { key_at(row, columns.analyst) == spelling.key(name) }
}

spec fn are_sound(rows: [Row], columns: Columns, same: Aliases) -> Bool {
  has_only_names(rows, columns)
    and has_no_repeats(rows, columns, same)
    and has_no_lost_zeros(rows, columns)
}

// **Every row says whose it is,** and what it's about. A ditto mark or a dash doesn't.
spec fn has_only_names(rows: [Row], columns: Columns) -> Bool {
  every row in rows {
    has_name_at(row, columns.id) and has_name_at(row, columns.analyst)
  }
}

// **No second row** for an analyst and a submission gets in, even under some other name.
spec fn has_no_repeats(rows: [Row], columns: Columns, same: Aliases) -> Bool {
  rows.all_distinct(row => (key_at(row, columns.id), person_at(row, columns.analyst, same)))
}

spec fn has_name_at(row: Row, column: Size) -> Bool {
  opaque
  row.cells.get(column) is some(cell) and spelling.is_name(cell)
}

// **Leading zeros.** No number is written in two ways, which would split its submission.
spec fn has_no_lost_zeros(rows: [Row], columns: Columns) -> Bool {
  every a in rows {
    every b in rows { not lost_zeros_between(a, b, columns.id) }
  }
}

spec fn lost_zeros_between(a: Row, b: Row, id_at: Size) -> Bool {
  key_at(a, id_at) is some(a_key)
    and key_at(b, id_at) is some(b_key)
    and numbering.differ_in_zeros(a_key.bytes, b_key.bytes)
}

spec fn key_at(row: Row, column: Size) -> Text? {
  row.cells.get(column).map(cell => spelling.key(cell))
}

spec fn person_at(row: Row, column: Size, same: Aliases) -> Person? {
  row.cells.get(column).map(cell => same.person(cell))
}

// **No row is dropped,** or counted twice, and each is with the others of its submission.
spec fn has_just_these_rows(
  submissions: [Submission],
  rows: [Row],
  columns: Columns,
  questions: [Question],
) -> Bool {
  submissions.sum(submission => submission.readings.size) == rows.size
    and submissions.all_distinct(submission => spelling.key(submission.id))
    and every row in rows {
      any submission in submissions { has_row(submission, row, columns, questions) }
    }
}

spec fn has_row(submission: Submission, row: Row, columns: Columns, questions: [Question]) -> Bool {
  key_at(row, columns.id) == spelling.key(submission.id) and any reading in submission.readings {
    row.cells.get(columns.analyst) == reading.analyst
      and are_answers_in(reading.answers, row, columns, questions)
  }
}

// Each answer comes from its own column.
spec fn are_answers_in(
  answers: [Label?],
  row: Row,
  columns: Columns,
  questions: [Question],
) -> Bool {
  opaque
  answers.size == questions.size and every at, question in questions {
    columns.answers.get(at) is some(column)
      and row.cells.get(column) is some(cell)
      and is_answer_in(answers[at], cell, question)
  }
}

// **Blanks.** An answer is blank just when its cell names nothing. Otherwise it has just the
// categories that were named.
spec fn is_answer_in(answer: Label?, cell: Text, question: Question) -> Bool {
  opaque
  names = sheet.items(cell)
  label = answer else return names.is_empty()
  alpha.is_ascending(label) and every category: Category {
    label.has(category) == names.any(name => question.category(name) == category)
  }
}

fn read_answers(row: Row, columns: Columns, questions: [Question]) -> List<Label?> {
  claim if succeeds { are_answers_in(result, row, columns, questions) }

  List.filled_by(questions.size, at => read_answer(row, columns.answers[at], questions[at]))
}

fn read_answer(row: Row, column: Size, question: Question) -> Label? {
  claim if succeeds { is_answer_in(result, row.cells[column], question) }

  // **No guessing.** A cell is refused just when it has an unknown name, or several categories
  // where the question takes one.
  spec names = sheet.items(row.cells[column])
  claim fails
    == (names.any(name => question.category(name) is none)
      or (question.kind != :multiple
        and names.any(name => question.category(name) != question.category(names[0]))))

  var categories = List<Category>()
  for name in sheet.items(row.cells[column]) {
    invariant categories.all_distinct(each => each)

    category = question.category(name)
      else fail row.problem("\"{name}\" isn't one of the codebook's categories for {question.name}")
    categories.push_unique(category)
  }

  if categories.is_empty() { return none }
  if categories.size > 1 and question.kind != :multiple {
    fail row.problem("{question.name} takes one category, and this row has {categories.size}")
  }

  categories.sort()
  categories
}
