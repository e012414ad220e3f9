// Stray quotes. Two of them can turn the rows between them into one quoted cell, and those rows'
// labels would then be lost, or go to someone else. Each of these notices one way that it happens:
//
// 1. `LongCell.refuse_ditto_marks`: each quote was a whole cell. The cell's two ends show that, so
//    it's refused as soon as it's read. A lone CR counts as a line break, and the refusal has the
//    line where the cell opens.
// 2. `refuse_hidden_rows`: any other two quotes paired up. Only the values between them show that,
//    so it waits until the file's columns are known. A lone CR isn't a line break, and the refusal
//    has the line where the cell's row starts.
// 3. `csv_problem`: a quote was closed by the one that opens a good cell. That isn't valid CSV, so
//    the reader has already stopped. The refusal has that line, and the one where the cell opened.
//
// The lines in 1 and 2 differ only if an earlier cell of the row spans lines too. A lone CR never
// adds to a line's number. README.md's limits say which hidden rows none of these notices.
import csv
import ./sheet { Problem, Sheet }
import ./spelling

// A cell with a CR or an LF in it, which must have been quoted. Its text isn't trimmed.
pub type LongCell { row_starts_on: Int, opens_on: Int, column: Size, text: Text }

const line_breaks = ascii_set("\r\n")

// Those of one row's cells.
pub fn long_cells(cells: [Text], row_starts_on: Int) -> List<LongCell> {
  var found = List<LongCell>(), opens_on = row_starts_on
  for column, text in cells {
    if text.find_in(line_breaks) is none { continue }
    found.push(LongCell { row_starts_on, opens_on, column, text })
    opens_on += text.count("\n")
  }

  found
}

pub fn LongCell.refuse_ditto_marks(self) {
  if @is_between_ditto_marks() {
    fail Problem { line: @opens_on, message: "{@runs_on()}: ditto marks have to be written out" }
  }
}

// Each mark was a whole cell, so it's next to a comma or a line break, whatever the rows between
// them hold. A line break at both ends is just how some notes are typed.
fn LongCell.is_between_ditto_marks(self) -> Bool {
  [first, .., last] = @text.split_in(line_breaks) else return false
  (opening, closing) = (spelling.trim(first), spelling.trim(last))
  (opening.starts_with(",") and (closing.ends_with(",") or closing.is_empty()))
    or (opening.is_empty() and closing.ends_with(","))
}

// This is for quotes such as those of one note that's never closed, and another that's never
// opened. Their cell differs from a long note in having values just where its commas would put
// them. `belongs_in` says whether a value is one that a column is known to hold.
pub fn refuse_hidden_rows(file: Sheet, belongs_in: fn(Size, Str) -> Bool) {
  width = file.header.cells.size
  for cell in file.long_cells {
    if cell.hidden_cells(width).any(((column, value)) => belongs_in(column, value)) {
      fail Problem { line: cell.row_starts_on, message: cell.runs_on() }
    }
  }
}

// The values that this cell would give to other columns, if each of its lines were in its own row.
fn LongCell.hidden_cells(self, width: Size) -> List<(Size, Str)> {
  var hidden = List<(Size, Str)>()
  lines = @text.split('\n').list()
  for at, line in lines {
    // The first row's earlier cells, and the last row's later ones, are outside the quotes.
    earlier = if at == 0 { 0 } else { @column }
    later = if at == lines.size - 1 { 0 } else { width - 1 - @column }
    values = line.split(',').map(value => spelling.trim(value))
    if values.size <= earlier + later { continue }
    for column in 0..earlier { hidden.push((column, values[column])) }
    for back in 1..=later { hidden.push((width - back, values[values.size - back])) }
  }

  hidden
}

fn LongCell.runs_on(self) -> Text {
  "the quote that opens column {@column + 1} runs on into another row"
}

// Words the reader's error. After a stray quote, the row where it stopped may have nothing wrong
// with it, so both lines are named.
pub fn csv_problem(error: csv.ParseError, text: Str) -> Problem {
  var message = "{error.kind.message()}"
  if error.kind == :text_after_quote {
    opens_on = line_of_overrun_cell(text)
    if opens_on < error.line { message += ", and that cell opened on line {opens_on}" }
  }

  Problem { line: error.line, message }
}

// The line that opens the first cell with text after its closing quote. The file has to be good CSV
// up to there, so that every other part between its quotes is inside a cell.
fn line_of_overrun_cell(text: Str) -> Int {
  var line = 1, opens_on = 1
  for at, part in text.split('"').list() {
    line += part.count("\n")

    // A doubled quote has nothing between its halves, and is inside a cell too.
    if at % 2 == 1 or part.is_empty() { continue }
    if at > 0 and part[0] is not ',' | '\r' | '\n' { break }
    opens_on = line
  }

  opens_on
}
