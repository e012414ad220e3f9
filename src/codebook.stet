// The questions that analysts answer about each submission, and the categories they choose from.
import ./alpha { Category, Measure }
import ./quotes
import ./sheet { Row, Sheet }
import ./spelling

pub table Kind | measure: Measure | measure_name: Str {
  unordered    | :nominal         | "nominal"
  ordered      | :ordinal         | "ordinal"
  multiple     | :masi            | "MASI"
}

pub type Question {
  pub readonly name: Text,
  pub readonly kind: Kind,
  pub readonly categories: List<Text>,
  by_key: Map<Text, Category>,
}
  claim is_index_of(@by_key, @categories)

spec fn is_index_of(by_key: Map<Text, Category>, categories: [Text]) -> Bool {
  (every at, category in categories { by_key.get(spelling.key(category)) == at })
    and every key, at in by_key { at < categories.size and spelling.key(categories[at]) == key }
}

pub fn Question.category(self, name: Str) -> Category? {
  // A name is found just where the codebook lists it.
  claim every at, category in @categories {
    (result == at) == (spelling.key(category) == spelling.key(name))
  }

  claim if result is some(at) { at < @categories.size }

  @by_key.get(spelling.key(name))
}

// The labels file has these two columns beside the questions' own.
pub const submission_column = "submission"
pub const analyst_column = "analyst"

pub fn read(text: Str) -> List<Question> {
  // A question that was left out, or a codebook with none, would let a run pass without it.
  claim before Sheet.read(source) { source == text }
  claim if succeeds { quotes.refuse_hidden_rows returned _ }
  claim if succeeds {
    result.size > 0
      and any Sheet.read(_) returned table_read {
        result.size == table_read.rows.size
          and every at, question in result { is_in_row(question, table_read.rows[at], table_read) }
      }
  }

  book = Sheet.read(text)
  name_at = book.column("question")
  kind_at = book.column("kind")
  categories_at = book.column("categories")
  quotes.refuse_hidden_rows(
    book,
    (column, value) => column == kind_at and read_kind(value) is not none,
  )
  if book.rows.is_empty() { fail book.header.problem("there are no questions") }

  var questions = List<Question>(), keys = Set<Text>()
  for done, row in book.rows {
    invariant questions.size == done
    invariant every at, question in questions { is_in_row(question, book.rows[at], book) }

    name = row.cells[name_at]
    key = spelling.key(name)
    if name.is_empty() { fail row.problem("the question has no name") }
    if key == submission_column or key == analyst_column {
      fail row.problem("a question can't be named \"{name}\"")
    }

    if not keys.add(key) { fail row.problem("the question \"{name}\" is listed twice") }
    questions.push(read_question(row, name, row.cells[kind_at], row.cells[categories_at]))
  }

  questions
}

spec fn is_in_row(question: Question, row: Row, book: Sheet) -> Bool {
  opaque
  cell_in(book, row, "question") == question.name
    and cell_in(book, row, "kind") is some(kind)
    and read_kind(kind) == question.kind
    and cell_in(book, row, "categories") is some(categories)
    and sheet.items(categories) == question.categories
}

spec fn cell_in(book: Sheet, row: Row, column: Str) -> Text? {
  at = book.column(column) catch _ { return none }
  row.cells.get(at)
}

fn read_kind(cell: Str) -> Kind? { Kind.from_name(spelling.key(cell)) }

fn read_question(row: Row, name: Str, kind_cell: Str, categories_cell: Str) -> Question {
  claim if succeeds { result.name == name and read_kind(kind_cell) == result.kind }

  // A scale's steps keep the order that they're listed in.
  claim if succeeds { result.categories == sheet.items(categories_cell) }

  kind = read_kind(kind_cell) else fail row.problem(
    "the kind is \"{kind_cell}\", and has to be unordered, ordered or multiple"
  )

  var categories = List<Text>(), by_key = Map<Text, Category>()
  for category in sheet.items(categories_cell) {
    invariant is_index_of(by_key, categories)

    key = spelling.key(category)
    if by_key.has(key) {
      fail row.problem("the category \"{category}\" is listed twice")
    }

    by_key[key] = categories.size
    categories.push(category)
  }

  if categories.is_empty() {
    fail row.problem("the question \"{name}\" has no categories")
  }

  Question { name, kind, categories, by_key }
}
