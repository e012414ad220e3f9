// A CSV file with a header row, as a spreadsheet saves it.
import csv
import ./spelling

// What's wrong with a file. Each one stops the run, since a score on misread labels would mislead.
pub data Problem { line: Int, message: Text }

pub data Row { line: Int, cells: List<Text> }
pub data Sheet { header: Row, rows: List<Row>, long_cells: List<LongCell> }

// A quoted cell that spans lines, before it's trimmed. `line` is where its row starts.
pub data LongCell { line: Int, column: Size, text: Text }

// Trims every cell, and leaves out the rows that have nothing in them.
pub fn Sheet.read(text: Str) -> Sheet {
  claim if succeeds {
    every row in result.rows { row.cells.size == result.header.cells.size }
  }

  var reader = csv.reader(text, ','), rows = List<Row>(), long_cells = List<LongCell>()
  while reader.next() catch e { fail csv_problem(e, text) } {
    cells: List<Text> = reader.row.map(cell => Text(spelling.trim(cell)))
    if cells.all(cell => cell.is_empty()) { continue }
    rows.push(Row { line: reader.line, cells })
    var opens_on: Int = reader.line
    for column, cell in reader.row {
      if is_between_ditto_marks(cell) {
        message = "{runs_on(column)}: ditto marks have to be written out"
        fail Problem { line: opens_on, message }
      }

      if cell.has('\n') {
        long_cells.push(LongCell { line: reader.line, column, text: cell })
        opens_on += cell.count("\n")
      }
    }
  }

  if rows.is_empty() { fail Problem { line: 1, message: "the file is empty" } }
  header = rows.remove(0)
  if rows.first_where(row => row.cells.size != header.cells.size) is some(row) {
    fail row.problem(
      "this row has {row.cells.size.with_noun("cell", "cells")}, and the header has {header.cells.size}"
    )
  }

  Sheet { header, rows, long_cells }
}

// A stray quote is closed by the one that opens the next quoted cell, and the reader stops there.
// That row may have nothing wrong with it, so both lines are named.
fn csv_problem(error: csv.ParseError, text: Str) -> Problem {
  var message = "{error.kind.message()}"
  if error.kind == :text_after_quote {
    opens_on = bad_cell_line(text)
    if opens_on < error.line { message += ", and that cell opened on line {opens_on}" }
  }

  Problem { line: error.line, message }
}

// The line that opens the first cell with text after its closing quote. The file has to be good CSV
// up to there, so that every other part between its quotes is inside a cell.
fn bad_cell_line(text: Str) -> Int {
  var line = 1, opens_on = 1
  for at, part in text.split('"').list() {
    line += part.count("\n")

    // A doubled quote has nothing between its halves, and is inside a cell too.
    if at % 2 == 1 or part.is_empty() { continue }
    if at > 0 and part[0] is not ',' | '\r' | '\n' { break }
    opens_on = line
  }

  opens_on
}

const line_breaks = ascii_set("\r\n")

// Two ditto marks make the rows between them one cell, and that's valid CSV. But each mark was a
// whole cell, so it's next to a comma or a line break, whatever those rows hold. A line break at
// both ends is just how some notes are typed.
fn is_between_ditto_marks(cell: Str) -> Bool {
  [first, .., last] = cell.split_in(line_breaks) else return false
  (opening, closing) = (spelling.trim(first), spelling.trim(last))
  (opening.starts_with(",") and (closing.ends_with(",") or closing.is_empty()))
    or (opening.is_empty() and closing.ends_with(","))
}

fn runs_on(column: Size) -> Text {
  "the quote that opens column {column + 1} runs on into another row"
}

// Other stray quotes can pair up too, as when one note is never closed and another never opened.
// Such a cell differs from a long note in having values just where its commas would put them.
// `belongs_in` says whether a value is one that a column is known to hold.
pub fn Sheet.refuse_hidden_rows(self, belongs_in: fn(Size, Str) -> Bool) {
  for cell in @long_cells {
    if cell.hidden_cells(@header.cells.size).any(((column, value)) => belongs_in(column, value)) {
      fail Problem { line: cell.line, message: runs_on(cell.column) }
    }
  }
}

// The values that this cell would give to other columns, if each of its lines were in its own row.
fn LongCell.hidden_cells(self, width: Size) -> List<(Size, Str)> {
  var hidden = List<(Size, Str)>()
  lines = @text.split('\n').list()
  for at, line in lines {
    // The first row's earlier cells, and the last row's later ones, are outside the quotes.
    earlier = if at == 0 { 0 } else { @column }
    later = if at == lines.size - 1 { 0 } else { width - 1 - @column }
    values = line.split(',').map(value => spelling.trim(value))
    if values.size <= earlier + later { continue }
    for column in 0..earlier { hidden.push((column, values[column])) }
    for back in 1..=later { hidden.push((width - back, values[values.size - back])) }
  }

  hidden
}

pub fn Sheet.column(self, name: Str) -> Size {
  // It's the one column with that name.
  claim if succeeds {
    result < @header.cells.size and every at, cell in @header.cells {
      (spelling.key(cell) == spelling.key(name)) == (at == result)
    }
  }

  key = spelling.key(name)
  at = @header.cells.find_where(cell => spelling.key(cell) == key)
    else fail @header.problem("there's no column named \"{name}\"")
  if @header.cells[at + 1..].any(cell => spelling.key(cell) == key) {
    fail @header.problem("two columns are named \"{name}\"")
  }

  at
}

pub fn Row.problem(self, take message: Text) -> Problem { Problem { line: @line, message } }

// The items in a cell such as "housing; tenancy". A blank cell has none.
pub fn items(cell: Str) -> List<Str> {
  cell.split(';').map(item => spelling.trim(item)).filter(item => not item.is_empty())
}
