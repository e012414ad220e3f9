// Where the labels file keeps each thing. Its columns can come in any order.
import ./codebook { Question }
import ./sheet { Sheet }

pub data Columns {
  id: Size,
  analyst: Size,
  answers: List<Size>,  // One for each question, in the codebook's order.
}

pub fn Columns.find(file: Sheet, questions: [Question]) -> Columns {
  claim if succeeds { result.are_those_of(file, questions) }

  Columns {
    id: file.column(codebook.submission_column),
    analyst: file.column(codebook.analyst_column),
    answers: questions.map(question => file.column(question.name)),
  }
}

pub spec fn Columns.are_those_of(self, file: Sheet, questions: [Question]) -> Bool {
  is_headed(file, @id, codebook.submission_column)
    and is_headed(file, @analyst, codebook.analyst_column)
    and @answers.size == questions.size
    and every at, question in questions { is_headed(file, @answers[at], question.name) }
}

spec fn is_headed(file: Sheet, column: Size, heading: Str) -> Bool {
  file.column(heading) returns found and found == column
}

// The file's other columns, by their headings. One with none is listed only if it holds something.
pub fn Columns.ignored(self, file: Sheet) -> List<Text> {
  var ignored = List<Text>()
  for at, heading in file.header.cells {
    if at == @id or at == @analyst or @answers.has(at) { continue }
    if not heading.is_empty() {
      ignored.push(heading)
    } else if file.rows.any(row => not row.cells[at].is_empty()) {
      ignored.push("column {at + 1}")
    }
  }

  ignored
}
