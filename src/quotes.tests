import random
import ./sheet { Row }

// The refusal of a quoted cell that hides rows, for every test that expects one. As in its words,
// the first column is 1.
pub fn hidden_row_message(column: Int, is_ditto: Bool) -> Text {
  advice = if is_ditto { ": ditto marks have to be written out" } else { "" }
  "the quote that opens column {column} runs on into another row{advice}"
}

test "a stray quote or line ending is refused, and doesn't swallow the rows after it" {
  row = each("1,5\" nail", "1,\"so\" he said", "1,\"he said", "1,x\r2,y")
  expect Sheet.read("a,b\n{row}\n3,z\n") fails Problem { line: 2, .. }
}

table Cell | typed: Str {
  blank    | ""
  spaces   | " \u{a0}"
  word     | "late"
  list     | "rent; bonds"
  saved    | "\"\"\"\""
}

// Each row can have any number of cells, whatever the header has.
data DittoRows {
  column: Int,
  after_first: List<Cell>,
  between: List<List<Cell>>,
  after_second: List<Cell>,
} where 0 <= column <= 3

fn joined(cells: [Cell]) -> Text { cells.map(cell => cell.typed).join(",") }

test "rows between two ditto marks in one column are refused, whatever is in them" (
  rows: DittoRows,
  is_after_long_cell: Bool,
  seed: u64,
) {
  var rng = random.new(seed)
  pad = ["", " ", "\t ", "\u{a0}", "\u{200b}"][rng.below(5)]
  above = if is_after_long_cell and rows.column > 0 { "\"x\ny\"," } else { "" }
  earlier = "x,".repeat(rows.column - above.count(","))

  // A line with nothing but a quote is just how a note in the first column can open.
  rest = if rows.after_first.is_empty() and rows.column > 0 {
    ""
  } else {
    ",{joined(rows.after_first)}"
  }

  var lines: List<Text> = ["{above}{earlier}\"{pad}{rest}"]
  lines.append(rows.between.map(cells => joined(cells)))
  lines.push(
    "{"x,{pad}".repeat(rows.column)}\"{rows.after_second.map(cell => ",{cell.typed}").join("")}"
  )
  file = "a,b,c,d\n\n{lines.join(each("\n", "\r\n", "\r"))}\n"
  message = hidden_row_message(rows.column + 1, is_ditto: true)
  expect Sheet.read(file) fails Problem { line: 3 + above.count("\n"), message }
}

table End | opening: Str | closing: Str {
  comma   | ",x"         | "x,"
  newline | "\nx"        | "x\n"
  words   | "x,"         | ",x"
}

test "a quoted cell is taken for ditto marks just when it spans lines, and has their ends" {
  (first, last, pad, middle) = (each(End.all), each(End.all), each("", " \t"), each("", "\n"))
  text = "{pad}{first.opening}{middle}{last.closing}{pad}".replace("\n", each("\n", "\r\n"))
  file = "a,b\n1,\"{text}\"\n"
  if text.has('\n') and (first, last) is (:comma, :comma | :newline) | (:newline, :comma) {
    message = hidden_row_message(2, is_ditto: true)
    expect Sheet.read(file) fails Problem { line: 2, message }
  } else {
    expect Sheet.read(file).rows == [Row { line: 2, cells: ["1", text.trim()] }]
  }
}

test "a lone CR is a line break for ditto marks, but not for other hidden rows" {
  expect Sheet.read("a,b\n1,\"\r2,\"\n") fails Problem {
    line: 2,
    message: hidden_row_message(2, is_ditto: true),
  }

  file = "a,b\n1,\"late\r2,checked\"\n"
  expect refuse_hidden_rows(Sheet.read(file), (_, value) => value == "2") succeeds
  expect refuse_hidden_rows(
    Sheet.read(file.replace("\r", "\n")),
    (_, value) => value == "2",
  ) fails Problem { line: 2, message: hidden_row_message(2, is_ditto: false) }
}

// Good CSV, which can end a row, or leave it unfinished.
table Piece   | typed: Str {
  plain       | "x,"
  empty       | "\"\","
  quoted      | "\"x, \"\"y\"\"\","
  long        | "\"x\n\"\"y\"\"\nz\","
  plain_last  | "x\n"
  long_last   | "\"x\ny\"\n"
  blank_lines | "\n\n"
}

table Inside | typed: Str {
  words      | "x,y"
  quote      | "\"\""
  line_break | "\n"
}

test "text after a closing quote is refused, with the lines where its cell opens and closes" (
  before: List<Piece>,
  inside: List<Inside>,
  after: List<Piece>,
) {
  above = before.map(piece => piece.typed).join("")
  cell = inside.map(part => part.typed).join("")
  below = after.map(piece => piece.typed).join("")
  file = "{each("", "\u{feff}")}{above}\"{cell}\"{each("late\"", " ")},{below}"
  opens = above.count("\n") + 1
  line = opens + cell.count("\n")
  var message = "there's text after a cell's closing quote"
  if opens < line { message += ", and that cell opened on line {opens}" }
  expect Sheet.read(file.replace("\n", each("\n", "\r\n"))) fails Problem { line, message }
}
