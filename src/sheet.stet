// A CSV file with a header row, as a spreadsheet saves it.
import csv
import ./quotes { LongCell }
import ./spelling

// What's wrong with a file. Each one stops the run, since a score on misread labels would mislead.
pub data Problem { line: Int, message: Text }

pub data Row { line: Int, cells: List<Text> }
pub data Sheet { header: Row, rows: List<Row>, long_cells: List<LongCell> }

// Trims every cell, and leaves out the rows that have nothing in them.
//
// It refuses a file that isn't valid CSV, is empty, has rows between ditto marks, or has a row that
// isn't as wide as the header. Other stray quotes take knowing what the columns hold, so the caller
// has to follow this with `quotes.refuse_hidden_rows`.
pub fn Sheet.read(text: Str) -> Sheet {
  claim if succeeds {
    every row in result.rows { row.cells.size == result.header.cells.size }
  }

  var reader = csv.reader(text, ','), rows = List<Row>(), long_cells = List<LongCell>()
  while reader.next() catch e { fail quotes.csv_problem(e, text) } {
    cells: List<Text> = reader.row.map(cell => Text(spelling.trim(cell)))
    if cells.all(cell => cell.is_empty()) { continue }
    rows.push(Row { line: reader.line, cells })
    for cell in quotes.long_cells(reader.row, reader.line) {
      cell.refuse_ditto_marks()
      long_cells.push(cell)
    }
  }

  if rows.is_empty() { fail Problem { line: 1, message: "the file is empty" } }
  header = rows.remove(0)
  if rows.first_where(row => row.cells.size != header.cells.size) is some(row) {
    fail row.problem(
      "this row has {row.cells.size.with_noun("cell", "cells")}, and the header has {header.cells.size}"
    )
  }

  Sheet { header, rows, long_cells }
}

pub fn Sheet.column(self, name: Str) -> Size {
  // It's the one column with that name.
  claim if succeeds {
    result < @header.cells.size and every at, cell in @header.cells {
      (spelling.key(cell) == spelling.key(name)) == (at == result)
    }
  }

  key = spelling.key(name)
  at = @header.cells.find_where(cell => spelling.key(cell) == key)
    else fail @header.problem("there's no column named \"{name}\"")
  if @header.cells[at + 1..].any(cell => spelling.key(cell) == key) {
    fail @header.problem("two columns are named \"{name}\"")
  }

  at
}

pub fn Row.problem(self, take message: Text) -> Problem { Problem { line: @line, message } }

// The items in a cell such as "housing; tenancy". A blank cell has none.
pub fn items(cell: Str) -> List<Str> {
  cell.split(';').map(item => spelling.trim(item)).filter(item => not item.is_empty())
}
