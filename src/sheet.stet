// A CSV file with a header row, as a spreadsheet saves it.
import csv
import unicode

// What's wrong with a file. Each one stops the run, since a score on misread labels would mislead.
pub data Problem { line: Int, message: Text }

pub data Row { line: Int, cells: List<Text> }
pub data Sheet { header: Row, rows: List<Row> }

// Trims every cell, and leaves out the rows that have nothing in them.
pub fn Sheet.read(text: Str) -> Sheet {
  claim if succeeds {
    every row in result.rows { row.cells.size == result.header.cells.size }
  }

  var reader = csv.reader(text, ','), rows = List<Row>()
  while reader.next() catch e { fail Problem { line: e.line, message: "{e.kind.message()}" } } {
    cells: List<Text> = reader.row.map(cell => Text(unicode.trim(cell)))
    if cells.any(cell => not cell.is_empty()) { rows.push(Row { line: reader.line, cells }) }
  }

  if rows.is_empty() { fail Problem { line: 1, message: "the file is empty" } }
  header = rows.remove(0)
  if rows.first_where(row => row.cells.size != header.cells.size) is some(row) {
    fail row.problem(
      "this row has {row.cells.size.with_noun("cell", "cells")}, and the header has {header.cells.size}"
    )
  }

  Sheet { header, rows }
}

pub fn Sheet.column(self, name: Str) -> Size {
  // It's the one column with that name.
  claim if succeeds {
    result < @header.cells.size and every at, cell in @header.cells {
      (unicode.name_key(cell) == unicode.name_key(name)) == (at == result)
    }
  }

  key = unicode.name_key(name)
  at = @header.cells.find_where(cell => unicode.name_key(cell) == key)
    else fail @header.problem("there's no column named \"{name}\"")
  if @header.cells[at + 1..].any(cell => unicode.name_key(cell) == key) {
    fail @header.problem("two columns are named \"{name}\"")
  }

  at
}

pub fn Row.problem(self, take message: Text) -> Problem { Problem { line: @line, message } }

// The items in a cell such as "housing; tenancy". A blank cell has none.
pub fn items(cell: Str) -> List<Str> {
  cell.split(';').map(item => unicode.trim(item)).filter(item => not item.is_empty())
}
