// The analysts' labels: a row for each time that someone read a submission, and a column for each
// question.
import ./aliases { Aliases, Join, Person }
import ./alpha { Category, Label }
import ./codebook { Question }
import ./numbering { Numbering }
import ./quotes
import ./roster { Roster }
import ./sheet { Row, Sheet }
import ./spelling

// One analyst's answers, in the codebook's order. A blank is none.
pub data Reading {
  analyst: Text,  // As it's spelled on this row.
  who: roster.Analyst,
  answers: List<Label?>,
}

pub data Submission { id: Text, readings: List<Reading> }

pub data Labels {
  submissions: List<Submission>,
  analysts: List<Text>,  // Each Analyst's name, as it's spelled on their first row.
  ignored_columns: List<Text>,
}

// A name that --same gives, as it was typed, and that no row has.
pub data UnknownAnalyst { name: Text }

pub fn read(text: Str, questions: [Question], same: Aliases = Aliases([])) -> Labels {
  // **Nobody is compared with themselves,** under any of their names.
  claim if succeeds {
    every submission in result.submissions {
      submission.readings.all_distinct(reading => same.person(reading.analyst))
    }
  }

  // Nor does a second row get in under some other name.
  claim if succeeds {
    every Sheet.read(_) returned table_read { has_no_repeats(table_read, same) }
  }

  // **Leading zeros.** No number is written in two ways, which would split its submission.
  claim if succeeds {
    every Sheet.read(_) returned table_read { has_no_lost_zeros(table_read) }
  }

  // **Every row says whose it is,** and what it's about. A ditto mark or a dash doesn't.
  claim if succeeds {
    every Sheet.read(_) returned table_read { has_only_names(table_read) }
  }

  // **No row is dropped,** or counted twice.
  claim before Sheet.read(source) { source == text }
  claim if succeeds { quotes.refuse_hidden_rows returned _ }
  claim if succeeds {
    any Sheet.read(_) returned table_read {
      result.submissions.sum(submission => submission.readings.size) == table_read.rows.size
    }
  }

  // Each row is with the others of its submission, and each answer comes from its own column.
  claim if succeeds {
    result.submissions.all_distinct(submission => spelling.key(submission.id))
  }

  claim if succeeds {
    any Sheet.read(_) returned table_read {
      every row in table_read.rows {
        any submission in result.submissions { has_row(submission, row, table_read, questions) }
      }
    }
  }

  // Each analyst has one position, which all of their rows have, and nobody else's do.
  claim if succeeds {
    result.analysts.all_distinct(name => same.person(name))
      and every submission in result.submissions {
        every reading in submission.readings { is_listed(reading, result.analysts, same) }
      }
  }

  // **A slip in --same is noticed.** Each name that it gives is on some row.
  claim if succeeds {
    every Sheet.read(_) returned table_read {
      every join in same.joins {
        has_analyst(table_read, join.first) and has_analyst(table_read, join.second)
      }
    }
  }

  file = Sheet.read(text)
  id_at = file.column(codebook.submission_column)
  analyst_at = file.column(codebook.analyst_column)
  answers_at = questions.map(question => file.column(question.name))
  name_keys = Set.of(file.rows.map(row => spelling.key(row.cells[analyst_at])))
  quotes.refuse_hidden_rows(
    file,
    (column, value) => is_known_value(column, value, analyst_at, answers_at, questions, name_keys),
  )
  refuse_unknown_analysts(same.joins, name_keys)
  prove every name: Text {
    if name_keys.has(spelling.key(name)) { has_analyst(file, name) }
  }

  var submissions = Map<Text, Submission>(), first_rows = Map<(Text, Person), Size>()
  var numbers = Numbering(), analysts = Roster(same)
  for done, row in file.rows {
    invariant submissions.values().sum(submission => submission.readings.size) == done
    invariant every id_key, gathered in submissions {
      gathered.readings.all_distinct(reading => same.person(reading.analyst))
        and every reading in gathered.readings {
          first_rows.has((id_key, same.person(reading.analyst)))
        }
    }

    invariant file.rows[..done].all_distinct(
      each => (key_at(each, id_at), person_at(each, analyst_at, same))
    )
    invariant every earlier in file.rows[..done] {
      key_at(earlier, id_at) is some(id_key)
        and person_at(earlier, analyst_at, same) is some(person)
        and first_rows.has((id_key, person))
    }

    invariant every id_key, gathered in submissions { id_key == spelling.key(gathered.id) }
    invariant every earlier in file.rows[..done] {
      id_at < earlier.cells.size
        and submissions.get(spelling.key(earlier.cells[id_at])) is some(gathered)
        and has_row(gathered, earlier, file, questions)
    }

    invariant every earlier in file.rows[..done] {
      key_at(earlier, id_at) is some(id_key) and numbers.has_seen(id_key)
    }

    invariant every a in file.rows[..done] {
      every b in file.rows[..done] { not lost_zeros_between(a, b, id_at) }
    }

    invariant every _, gathered in submissions {
      every reading in gathered.readings { is_listed(reading, analysts.names, same) }
    }

    invariant every earlier in file.rows[..done] {
      has_name_at(earlier, id_at) and has_name_at(earlier, analyst_at)
    }

    id = row.cells[id_at]
    analyst = row.cells[analyst_at]
    refuse_unless_name(row, id_at, codebook.submission_column)
    refuse_unless_name(row, analyst_at, codebook.analyst_column)

    // A second row would have the analyst agreeing with themselves.
    key = (spelling.key(id), same.person(analyst))
    if first_rows.get(key) is some(first) { fail second_row(file.rows[first], row, id, analyst_at) }

    first_rows[key] = done
    numbers.add(key.0, row)
    who = analysts.enrol(analyst, key.1)
    answers = read_answers(row, answers_at, questions)
    prove every at, question in questions { file.column(question.name) == answers_at[at] }
    prove has_answers(Reading { analyst, who, answers }, row, file, questions)
    edit submission = submissions.get_or_insert(key.0, Submission { id, readings: [] })
    spec had = submission
    submission.readings.push(Reading { analyst, who, answers })
    prove submission.readings[had.readings.size].analyst == analyst
    prove has_row(submission, row, file, questions)
    prove every earlier in file.rows {
      if has_row(had, earlier, file, questions) { has_row(submission, earlier, file, questions) }
    }
  }

  var ignored_columns = List<Text>()
  for at, name in file.header.cells {
    if at == id_at or at == analyst_at or answers_at.has(at) { continue }
    if not name.is_empty() {
      ignored_columns.push(name)
    } else if file.rows.any(row => not row.cells[at].is_empty()) {
      ignored_columns.push("column {at + 1}")
    }
  }

  Labels { submissions: submissions.values(), analysts: analysts.names, ignored_columns }
}

fn refuse_unless_name(row: Row, column: Size, heading: Str) {
  claim succeeds == has_name_at(row, column)

  cell = row.cells[column]
  if cell.is_empty() { fail row.problem("the {heading} is blank") }
  if not spelling.is_name(cell) {
    fail row.problem("the {heading} is {cell}, which has no letter or digit")
  }
}

fn second_row(first: Row, second: Row, id: Str, analyst_at: Size) -> sheet.Problem {
  first_name = first.cells[analyst_at]
  name = second.cells[analyst_at]
  var message = "{name} already labelled {id}, on line {first.line}"
  if spelling.key(name) != spelling.key(first_name) {
    message += ", as {first_name}, since --same joins those names"
  }

  second.problem(message)
}

// A row that's inside quotes gives itself away by a label, or by an analyst who has other rows.
fn is_known_value(
  column: Size,
  value: Str,
  analyst_at: Size,
  answers_at: [Size],
  questions: [Question],
  name_keys: Set<Text>,
) -> Bool {
  if answers_at.find(column) is some(at) {
    sheet.items(value).any(name => questions[at].category(name) is not none)
  } else {
    column == analyst_at and not value.is_empty() and name_keys.has(spelling.key(value))
  }
}

fn refuse_unknown_analysts(joins: [Join], name_keys: Set<Text>) {
  claim succeeds == every join in joins {
    name_keys.has(spelling.key(join.first)) and name_keys.has(spelling.key(join.second))
  }

  for join in joins {
    if not name_keys.has(spelling.key(join.first)) { fail UnknownAnalyst { name: join.first } }
    if not name_keys.has(spelling.key(join.second)) { fail UnknownAnalyst { name: join.second } }
  }
}

spec fn is_listed(reading: Reading, analysts: [Text], same: Aliases) -> Bool {
  reading.who < analysts.size and same.person(analysts[reading.who]) == same.person(reading.analyst)
}

spec fn has_analyst(file: Sheet, name: Text) -> Bool {
  opaque
  analyst_at = file.column(codebook.analyst_column) catch _ { return false }
  any row in file.rows { key_at(row, analyst_at) == spelling.key(name) }
}

spec fn has_no_repeats(file: Sheet, same: Aliases) -> Bool {
  id_at = file.column(codebook.submission_column) catch _ { return false }
  analyst_at = file.column(codebook.analyst_column) catch _ { return false }
  file.rows.all_distinct(row => (key_at(row, id_at), person_at(row, analyst_at, same)))
}

spec fn has_only_names(file: Sheet) -> Bool {
  id_at = file.column(codebook.submission_column) catch _ { return false }
  analyst_at = file.column(codebook.analyst_column) catch _ { return false }
  every row in file.rows { has_name_at(row, id_at) and has_name_at(row, analyst_at) }
}

spec fn has_name_at(row: Row, column: Size) -> Bool {
  opaque
  row.cells.get(column) is some(cell) and spelling.is_name(cell)
}

spec fn has_no_lost_zeros(file: Sheet) -> Bool {
  id_at = file.column(codebook.submission_column) catch _ { return false }
  every a in file.rows {
    every b in file.rows { not lost_zeros_between(a, b, id_at) }
  }
}

spec fn lost_zeros_between(a: Row, b: Row, id_at: Size) -> Bool {
  key_at(a, id_at) is some(a_key)
    and key_at(b, id_at) is some(b_key)
    and numbering.differ_in_zeros(a_key.bytes, b_key.bytes)
}

spec fn key_at(row: Row, column: Size) -> Text? {
  row.cells.get(column).map(cell => spelling.key(cell))
}

spec fn person_at(row: Row, column: Size, same: Aliases) -> Person? {
  row.cells.get(column).map(cell => same.person(cell))
}

spec fn has_row(submission: Submission, row: Row, file: Sheet, questions: [Question]) -> Bool {
  id_at = file.column(codebook.submission_column) catch _ { return false }
  analyst_at = file.column(codebook.analyst_column) catch _ { return false }
  row.cells.get(id_at) is some(id)
    and spelling.key(id) == spelling.key(submission.id)
    and any reading in submission.readings {
      row.cells.get(analyst_at) == reading.analyst and has_answers(reading, row, file, questions)
    }
}

spec fn has_answers(reading: Reading, row: Row, file: Sheet, questions: [Question]) -> Bool {
  opaque
  reading.answers.size == questions.size and every at, question in questions {
    file.column(question.name) returns column
      and row.cells.get(column) is some(cell)
      and is_answer_in(reading.answers[at], cell, question)
  }
}

// **Blanks.** An answer is blank just when its cell names nothing. Otherwise it has just the
// categories that were named.
spec fn is_answer_in(answer: Label?, cell: Text, question: Question) -> Bool {
  opaque
  names = sheet.items(cell)
  label = answer else return names.is_empty()
  alpha.is_ascending(label) and every category: Category {
    label.has(category) == names.any(name => question.category(name) == category)
  }
}

fn read_answers(row: Row, answers_at: [Size], questions: [Question]) -> List<Label?> {
  claim if succeeds {
    result.size == questions.size and every at, question in questions {
      answers_at[at] < row.cells.size
        and is_answer_in(result[at], row.cells[answers_at[at]], question)
    }
  }

  List.filled_by(questions.size, at => read_answer(row, answers_at[at], questions[at]))
}

fn read_answer(row: Row, column: Size, question: Question) -> Label? {
  claim if succeeds { is_answer_in(result, row.cells[column], question) }

  // **No guessing.** A cell is refused just when it has an unknown name, or several categories
  // where the question takes one.
  spec names = sheet.items(row.cells[column])
  claim fails
    == (names.any(name => question.category(name) is none)
      or (question.kind != :multiple
        and names.any(name => question.category(name) != question.category(names[0]))))

  var categories = List<Category>()
  for name in sheet.items(row.cells[column]) {
    invariant categories.all_distinct(each => each)

    category = question.category(name)
      else fail row.problem("\"{name}\" isn't one of the codebook's categories for {question.name}")
    categories.push_unique(category)
  }

  if categories.is_empty() { return none }
  if categories.size > 1 and question.kind != :multiple {
    fail row.problem("{question.name} takes one category, and this row has {categories.size}")
  }

  categories.sort()
  categories
}
