// Reads each row of the labels file, and refuses the first one that has a mistake.
import ./aliases { Aliases, Person }
import ./alpha { Category, Label }
import ./codebook { Question }
import ./columns { Columns }
import ./numbering { Numbering }
import ./sheet { Row }
import ./spelling

// What a row is about and whose it is, however either was spelled. No two rows can share one.
pub data Identity { id_key: Text, person: Person }

// A row that was accepted. Its id and its analyst are as they were typed.
pub data Entry { id: Str, analyst: Str, identity: Identity, answers: List<Label?> }

pub fn read(rows: [Row], columns: Columns, questions: [Question], same: Aliases) -> List<Entry> {
  claim if succeeds {
    are_those_of(result, rows, columns, questions) and are_sound(result, same)
  }

  var entries = List<Entry>(), first_rows = Map<Identity, Size>(), numbers = Numbering()
  for done, row in rows {
    invariant are_those_of(entries, rows[..done], columns, questions) and are_sound(entries, same)
    invariant every entry in entries {
      first_rows.has(entry.identity) and numbers.has_seen(entry.identity.id_key)
    }

    id = name_at(row, columns.id, codebook.submission_column)
    analyst = name_at(row, columns.analyst, codebook.analyst_column)

    // A second row would have the analyst agreeing with themselves.
    identity = Identity { id_key: spelling.key(id), person: same.person(analyst) }
    if first_rows.get(identity) is some(first) { fail second_row(rows[first], row, columns) }
    first_rows[identity] = done

    numbers.add(identity.id_key, row)
    entries.push(Entry { id, analyst, identity, answers: read_answers(row, columns, questions) })
  }

  entries
}

fn name_at(row: Row, column: Size, heading: Str) -> Str {
  from row

  claim succeeds == spelling.is_name(row.cells[column])
  claim if succeeds { result == row.cells[column] }

  cell = row.cells[column]
  if cell.is_empty() { fail row.problem("the {heading} is blank") }
  if not spelling.is_name(cell) {
    fail row.problem("the {heading} is {cell}, which has no letter or digit")
  }

  cell
}

fn second_row(first: Row, second: Row, columns: Columns) -> sheet.Problem {
  first_name = first.cells[columns.analyst]
  name = second.cells[columns.analyst]
  var message = "{name} already labelled {second.cells[columns.id]}, on line {first.line}"
  if spelling.key(name) != spelling.key(first_name) {
    message += ", as {first_name}, since --same joins those names"
  }

  second.problem(message)
}

fn read_answers(row: Row, columns: Columns, questions: [Question]) -> List<Label?> {
  claim if succeeds { are_answers_in(result, row, columns, questions) }

  List.filled_by(questions.size, at => read_answer(row, columns.answers[at], questions[at]))
}

fn read_answer(row: Row, column: Size, question: Question) -> Label? {
  claim if succeeds { is_answer_in(result, row.cells[column], question) }

  // **No guessing.** A cell is refused just when it has an unknown name, or several categories
  // where the question takes one.
  spec names = sheet.items(row.cells[column])
  claim fails
    == (names.any(name => question.category(name) is none)
      or (question.kind != :multiple
        and names.any(name => question.category(name) != question.category(names[0]))))

  var categories = List<Category>()
  for name in sheet.items(row.cells[column]) {
    invariant categories.all_distinct(each => each)

    category = question.category(name)
      else fail row.problem("\"{name}\" isn't one of the codebook's categories for {question.name}")
    categories.push_unique(category)
  }

  if categories.is_empty() { return none }
  if categories.size > 1 and question.kind != :multiple {
    fail row.problem("{question.name} takes one category, and this row has {categories.size}")
  }

  categories.sort()
  categories
}

pub spec fn are_sound(entries: [Entry], same: Aliases) -> Bool {
  has_only_names(entries) and has_no_repeats(entries, same) and has_no_lost_zeros(entries)
}

// **Every row says whose it is,** and what it's about. A ditto mark or a dash doesn't.
spec fn has_only_names(entries: [Entry]) -> Bool {
  every entry in entries {
    spelling.is_name(entry.id) and spelling.is_name(entry.analyst)
  }
}

// **No second row** for an analyst and a submission gets in, even under some other name.
pub spec fn has_no_repeats(entries: [Entry], same: Aliases) -> Bool {
  entries.all_distinct(entry => entry.identity) and every entry in entries {
    entry.identity.id_key == spelling.key(entry.id)
      and entry.identity.person == same.person(entry.analyst)
  }
}

// **Leading zeros.** No number is written in two ways, which would split its submission.
spec fn has_no_lost_zeros(entries: [Entry]) -> Bool {
  every a in entries {
    every b in entries {
      not numbering.differ_in_zeros(a.identity.id_key.bytes, b.identity.id_key.bytes)
    }
  }
}

// There's an entry for each row, with that row's id, analyst and answers.
pub spec fn are_those_of(
  entries: [Entry],
  rows: [Row],
  columns: Columns,
  questions: [Question],
) -> Bool {
  entries.size == rows.size
    and every at, entry in entries { is_entry_of(entry, rows[at], columns, questions) }
}

spec fn is_entry_of(entry: Entry, row: Row, columns: Columns, questions: [Question]) -> Bool {
  row.cells.get(columns.id) == entry.id
    and row.cells.get(columns.analyst) == entry.analyst
    and are_answers_in(entry.answers, row, columns, questions)
}

// Each answer comes from its own column.
spec fn are_answers_in(
  answers: [Label?],
  row: Row,
  columns: Columns,
  questions: [Question],
) -> Bool {
  opaque
  answers.size == questions.size and every at, question in questions {
    columns.answers.get(at) is some(column)
      and row.cells.get(column) is some(cell)
      and is_answer_in(answers[at], cell, question)
  }
}

// **Blanks.** An answer is blank just when its cell names nothing. Otherwise it has just the
// categories that were named.
spec fn is_answer_in(answer: Label?, cell: Text, question: Question) -> Bool {
  opaque
  names = sheet.items(cell)
  label = answer else return names.is_empty()
  alpha.is_ascending(label) and every category: Category {
    label.has(category) == names.any(name => question.category(name) == category)
  }
}
