import ./quotes { hidden_row_message }
import ./sheet { Problem }

fn read_rows(rows: Str) -> List<Question> { read("question,kind,categories\n{rows}") }

test "each kind of question gets the measure that suits it" {
  questions = read_rows("who,unordered,a;b\nsupport,Ordered,a;b\ntopics,multiple,a;b\n")
  expect questions.map(question => question.kind.measure) == [:nominal, :ordinal, :masi]
}

test "categories keep the codebook's order, and are found in any case" {
  support = read_rows("support,ordered,Oppose; neutral ;Support")[0]
  expect support.categories == ["Oppose", "neutral", "Support"]
  expect support.category("SUPPORT") == 2 and support.category("maybe") == none
}

table Mistake   | rows: Str                  | line: Int | message: Str {
  no_questions  | ""                         | 1         | "there are no questions"
  no_name       | ",ordered,a"               | 2         | "the question has no name"
  taken_name    | "Analyst,ordered,a"        | 2         | "a question can't be named \"Analyst\""
  same_name     | "q,ordered,a\nQ,ordered,a" | 3         | "the question \"Q\" is listed twice"
  no_categories | "q,ordered,;"              | 2         | "the question \"q\" has no categories"
  same_category | "q,ordered,a;b;A"          | 2         | "the category \"A\" is listed twice"
  unknown_kind  | "q,scale,a"                | 2         | "the kind is \"scale\", and has to be unordered, ordered or multiple"
}

test "a mistake in the codebook is refused, with its line" {
  mistake = each(Mistake.all)
  expect read_rows(mistake.rows) fails Problem { line: mistake.line, message: mistake.message }
}

test "a question that's hidden inside quotes is refused, whatever its kind" {
  name = each(Kind.all).name
  kind = each("{name}", " {name.upper_ascii()} ", "\u{200b}{name}")
  note = each("", "new")
  file = "question,kind,categories,notes\np,ordered,a,\"{note}\nq,{kind},a; b,\"\n"
  message = hidden_row_message(4, is_ditto: note == "")
  expect read(file) fails Problem { line: 2, message }
}
