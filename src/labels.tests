import random
import ./quotes { hidden_row_message }
import ./sheet { Problem }

fn read_file(text: Str, joins: [Join] = []) -> Labels {
  read(
    text,
    codebook.read("question,kind,categories\nsupport,ordered,no;yes\ntopics,multiple,a;b;c"),
    Aliases(joins),
  )
}

fn read_rows(rows: Str, joins: [Join] = []) -> Labels {
  read_file("submission,analyst,support,topics\n{rows}", joins)
}

test "rows are gathered by submission, wherever they are in the file" {
  expect read_rows("S1,Ann,yes,a\nS2,Ann,no,\ns1,Bo,,b\n").submissions == [
    Submission {
      id: "S1",
      readings: [
        Reading { analyst: "Ann", who: 0, answers: [[1], [0]] },
        Reading { analyst: "Bo", who: 1, answers: [none, [1]] },
      ],
    },
    Submission { id: "S2", readings: [Reading { analyst: "Ann", who: 0, answers: [[0], none] }] },
  ]
}

test "analysts keep the order and the spelling of their first rows, even blank ones" {
  found = read_rows("S1,Zoe,,\nS2,mia  lee,no,\nS1,Ann,no,\nS2,ZOE,yes,\nS1,Mia Lee,,a\n")
  expect found.analysts == ["Zoe", "mia  lee", "Ann"]
  expect found.submissions.map(each => each.readings.map(reading => reading.who))
    == [[0, 2, 1], [1, 0]]
}

const finn: List<Join> = [Join { first: "Finn", second: "F. Walsh" }]

test "joined names are one analyst, whose place and spelling come from their first row" {
  found = read_rows("S1,f. walsh,,\nS2,Ann,no,\nS2,Finn,no,\nS3,Bo,no,\nS3,F. Walsh,no,", finn)
  expect found.analysts == ["f. walsh", "Ann", "Bo"]
  expect found.submissions.flat_map(each => each.readings.map(row => "{row.who} {row.analyst}"))
    == ["0 f. walsh", "1 Ann", "0 Finn", "2 Bo", "0 F. Walsh"]
}

test "a second row under a joined name is refused, even if it's blank or answers another question" {
  (first, second) = (each("no,", ","), each("no,", "yes,", ",a", ","))
  expect read_rows("S1,Finn,{first}\nS1,Ann,no,\ns1,F. Walsh,{second}", finn) fails Problem {
    line: 4,
    message: "F. Walsh already labelled s1, on line 2, as Finn, since --same joins those names",
  }
}

test "a second row isn't blamed on --same if it has the first one's name" {
  expect read_rows("S1,Finn,no,\nS2,F. Walsh,no,\nS1,FINN,no,", finn) fails Problem {
    line: 4,
    message: "FINN already labelled S1, on line 2",
  }
}

test "a second row under a joined name is refused in its turn, among a file's other mistakes" {
  expect read_rows("1,Finn,no,\n2,Ann,yse,\n1,F. Walsh,no,", finn) fails Problem { line: 3, .. }
  expect read_rows("1,Finn,no,\n1,F. Walsh,no,\n2,Ann,yse,", finn) fails Problem { line: 3, .. }
}

test "a joined name that's on no row is refused, ahead of the mistakes in the rows" {
  expect read_rows("1,Finn,yse,\n1,Finn,no,", finn) fails UnknownAnalyst { name: "F. Walsh" }
  expect read_rows("", finn) fails UnknownAnalyst { name: "Finn" }
}

test "a cell of spaces or separators is blank" {
  blank = each("", "  ", "\t", "\u{a0}", "\"\"", ";", " ; ;")
  expect read_rows("S1,Ann,{blank},{blank}").submissions[0].readings[0].answers == [none, none]
}

test "order, case and repeats don't matter in a set" {
  cell = each("a;c", "C; A", "c;a;c;")
  expect read_rows("S1,Ann,,{cell}").submissions[0].readings[0].answers[1] == [0, 2]
}

test "columns come in any order, and the unused ones that matter are named" {
  found = read_file("Topics,Notes,Analyst,,Support,Submission,\nb,late,Ann,x,no,S1,\n")
  expect found.submissions[0].readings[0].answers == [[0], [1]]
  expect found.ignored_columns == ["Notes", "column 4"]
}

expect read_file("submission,analyst,support\n") fails Problem {
  line: 1,
  message: "there's no column named \"topics\"",
}

table Mistake | rows: Str                  | line: Int | message: Str {
  no_id       | ",Ann,no,a"                | 2         | "the submission is blank"
  no_analyst  | "S1, ,no,a"                | 2         | "the analyst is blank"
  read_again  | "S1,Ann,no,a\ns1,ANN,no,a" | 3         | "ANN already labelled s1, on line 2"
  two_answers | "S1,Ann,no;yes,a"          | 2         | "support takes one category, and this row has 2"
  unknown     | "S1,Ann,no,a;N/A"          | 2         | "\"N/A\" isn't one of the codebook's categories for topics"
}

test "a second row is refused however far down it is, however it's spelled, and even if it's blank" {
  (name, answers) = (each("Zoë", " ZOË ", "Zoe\u{308}"), each("no,a", ","))
  expect read_rows("É1,Zoë,no,a\nÉ1,Bo,no,a\nÉ2,Zoë,no,a\né1,{name},{answers}") fails Problem {
    line: 5,
    message: "{name.trim()} already labelled é1, on line 2",
  }
}

test "a mistake in the labels is refused, with its line" {
  mistake = each(Mistake.all)
  expect read_rows(mistake.rows) fails Problem { line: mistake.line, message: mistake.message }
}

// A file's columns, and one more for notes, which can go anywhere among them.
const headings: List<Text> = ["submission", "analyst", "support", "topics"]

fn with_note(cells: [Text], at: Size, note: Str) -> Text {
  var all = copy cells
  all.insert(at, note)
  "{all.join(",")}\n"
}

fn submissions_in(text: Str) -> List<Submission>? {
  found = read_file(text) catch _ { return none }
  found.submissions
}

table Answers | support: Str | topics: Str {
  both        | "yes"        | "a; c"
  first       | "no"         | ""
  second      | ""           | "b"
  blank       | ""           | ""
  misspelled  | "yse"        | ""
}

table Note | typed: Str {
  ditto    | "\""
  unopened | "late\""
  unclosed | "\"late, unsure"
  quoted   | "\"late, unsure\""
  empty    | ""
}

data TypedRow { analyst: Analyst, answers: Answers, note: Note }
type Analyst = ann | bo

test "whatever quotes are typed in the notes, each line is read as a row, or the file is refused" (
  rows: List<TypedRow>,
) {
  at = each(0..=4)
  var plain = with_note(headings, at, "notes")
  for analyst in Analyst.all {
    plain += with_note(["first", analyst.name, "no", "a"], at, "")
  }

  var noted = copy plain
  for id, row in rows {
    cells: List<Text> = ["{id}", row.analyst.name, row.answers.support, row.answers.topics]
    plain += with_note(cells, at, "")
    noted += with_note(cells, at, row.note.typed)
  }

  if submissions_in(noted) is some(found) { expect submissions_in(plain) == found }
}

table Prose | text: Str {
  greeting  | "Dear Commission,"
  list      | "Rents, bonds, repairs, pets, damp, and notice periods all came up."
  speech    | "Ann said \"\"yes\"\", but Bo said no"
  name      | "Bo"
  gap       | ""
}

test "a note over several lines changes nothing, unless it looks like ditto marks" (
  lines: List<Prose>,
) {
  at = each(0..=4)
  note = "\"{lines.map(line => line.text).join(each("\n", "\r\n"))}\""
  file = with_note(headings, at, "notes")
    + with_note(["S1", "Ann", "yes", "a"], at, note)
    + with_note(["S1", "Bo", "no", ""], at, note)
  if lines is [:gap, .., :greeting] {
    expect read_file(file) fails Problem {
      line: 2,
      message: hidden_row_message(at + 1, is_ditto: true),
    }
  } else {
    expect read_file(file).submissions == read_rows("S1,Ann,yes,a\nS1,Bo,no,").submissions
  }
}

test "a hidden row is refused even if it's its analyst's only one, or the quote opens in the header" {
  (heading, note, line) = each(("notes", "\"", 2), ("notes", "\"late", 2), ("\"notes", "", 1))
  file = "submission,analyst,support,topics,{heading}\nS1,Ann,no,,{note}\nS1,Bo,,b,\"\n"
  message = hidden_row_message(5, is_ditto: note == "\"")
  expect read_file(file) fails Problem { line, message }
}

// What typing, or pasting from a document or a web page, can leave in a name without it showing.
const spaces: List<Text> = [" ", "  ", "\u{a0}", "\t", " \u{200b} ", "\u{202f}", "\u{3000}"]
const marks: List<Text> = ["", "\u{200b}", "\u{feff}", "\u{ad}", "\u{200e}", "\u{2060}", "\u{200d}"]

// Writes each _ as some space, and may put a mark after any character.
fn disguised(text: Str, seed: u64) -> Text {
  var rng = random.new(seed), typed = ""
  for char in text.chars {
    typed += if char == '_' { spaces[rng.below(spaces.size)] } else { "{char}" }
    typed += marks[rng.below(marks.size)]
  }

  typed
}

// The questions have no category in common, so a label only counts in its own column.
const three_kinds =
  "question,kind,categories\np,unordered,p 0;p 1;p 2\nq,ordered,q 0;q 1;q 2\nr,multiple,r 0;r 1;r 2"

type RowCount = Int where 0 <= it <= 30
type Choice = Int where 0 <= it <= 2
type Item = category(Choice) | capitals(Choice) | unknown | empty

// A cell that names at least one category, among any other items.
data TypedLabel { before: List<Item>, category: Choice, is_in_capitals: Bool, after: List<Item> }

fn TypedLabel.cell(self, question: Str) -> Text {
  known: Item = if @is_in_capitals { :capitals(@category) } else { :category(@category) }
  items: List<Text> = (@before + [known] + @after).map(item => match item {
    :category(at) => "{question}_{at}"
    :capitals(at) => "_{question.upper_ascii()}_{at}_"
    :unknown => "N/A"
    :empty => ""
  })

  items.join(";")
}

// Each row has a new analyst, and all but one are blank, so only that label gives them away.
test "a row that's hidden inside quotes is refused if it has a label" (
  label: TypedLabel,
  rows_above: RowCount,
  rows_below: RowCount,
  seed: u64,
) {
  header: List<Text> = ["p", "submission", "r", "analyst", "q"]
  (column, at) = (each(0, 2, 4), each(0..=5))
  var rng = random.new(seed), hidden = "", is_ditto = true

  // The quotes have to open before the label, and close after it.
  labelled = max(rows_above, if column < at { 1 } else { 0 })
  last = labelled + max(rows_below, if column < at { 0 } else { 1 })
  for row in 0..=last {
    var cells: List<Text> = ["", "S{row}", "", "A{row}", ""]
    if row == labelled { cells[column] = disguised(label.cell(header[column]), seed) }
    var note = Text(if rng.below(2) == 0 { "" } else { "late, unsure" })
    if (row == 0 or row == last) and not note.is_empty() { is_ditto = false }
    if row == 0 { note = "\"{note}" }
    if row == last { note += "\"" }
    hidden += with_note(cells, at, note) + "\n".repeat(rng.below(2))
  }

  // There are real notes that span lines too.
  file = with_note(header, at, "notes")
    + with_note(["", "first", "", "Ann", ""], at, "\"Dear\nCommission\"")
    + hidden
    + with_note(["", "last", "", "Ann", ""], at, "\"Yours\nsincerely\"")
  expect read(file.replace("\n", each("\n", "\r\n")), codebook.read(three_kinds)) fails Problem {
    line: 4,
    message: hidden_row_message(at + 1, is_ditto),
  }
}

test "a hidden row with no label is refused if its analyst has another row, however it's spelled" (
  seed: u64,
) {
  (at, note) = (each(0..=4), each("", "late"))
  file = with_note(headings, at, "notes")
    + with_note(["S1", "Ann Lee", "no", "a"], at, "")
    + with_note(["S2", "Bo", "", ""], at, "\"{note}")
    + with_note(["S2", disguised("_ANN_lee", seed), "", ""], at, "")
    + with_note(["S2", "Cy", "", ""], at, "\"")
  message = hidden_row_message(at + 1, is_ditto: note == "")
  expect read_file(file) fails Problem { line: 3, message }
}

// Reads both files, and returns each submission's answers, or the line that was refused.
fn outcome(book: Str, rows: Str) -> Text {
  found = read(rows, codebook.read(book)) catch Problem(problem) { return "line {problem.line}" }
  answers = found.submissions.map(each => each.readings.map(reading => reading.answers[0] else []))
  "{answers}, and {found.ignored_columns.size} ignored"
}

table Lookalike | rows: Str                                 | outcome: Str {
  gathered      | "S_1,Zoe\u{308}_Lee,a_b,\nS_1,Bo,c;a_b,\nS1,Bo,c," | "[[[0], [0, 1]], [[1]]], and 0 ignored"
  blank         | "S_1,Ann,,\n,,,\nS_1,Bo,_;,_"             | "[[[], []]], and 0 ignored"
  read_again    | "S_1,Zoe\u{308}_Lee,c,\nS_1,_Zoë_Lee_,c," | "line 3"
  no_id         | "_,Ann,c,"                                | "line 2"
  no_analyst    | "S_1,_,c,"                                | "line 2"
}

test "files that look the same are read the same" (seeds: (u64, u64)) {
  file = each(Lookalike.all)
  book = disguised("question,kind,categories\nmain_topic,multiple,a_b;_;c\n", seeds.0)
  rows = disguised("submission,analyst,main_topic,\n{file.rows}", seeds.1)
  expect outcome(book, rows) == file.outcome
}

// Ids, with # where zeros may be added. No two of these are the same number.
table IdForm  | pattern: Str  | is_number: Bool {
  zero        | "#0"          | true
  three       | "#3"          | true
  thirty      | "#30"         | true
  every_digit | "#9876543210" | true
  huge        | "#1000000000000000000000000000000000000000000000000001" | true
  next_huge   | "#1000000000000000000000000000000000000000000000000002" | true
  prefixed    | "S#3"         | false
  suffixed    | "#3a"         | false
  signed      | "+#3"         | false
  decimal     | "#3.0"        | false
  spaced      | "#3 0"        | false
  arabic      | "#٣"          | false
}

data IdRow { form: IdForm, zeros: Zeros, is_blank: Bool }
type Zeros = Int where 0 <= it <= 2

fn IdRow.id(self) -> Text { @form.pattern.replace("#", "0".repeat(@zeros)) }

// An id's first row is always the same analyst's, so two spellings can have one analyst or two.
fn expect_zeros_checked(rows: [IdRow], seed: u64) {
  var text = ""
  for at, row in rows {
    analyst = rows[..at].count(earlier => earlier.id() == row.id())
    text += "_{row.id()}_,{analyst},{if row.is_blank { "," } else { "yes,a" }}\n"
  }

  typed = disguised(text, seed)
  for at, row in rows {
    first = rows.find_where(other => other.form == row.form) else panic("it's one of the rows")
    if row.form.is_number and rows[first].zeros != row.zeros {
      message = "the submission {row.id()} differs only in leading zeros from {rows[first].id()}, on line {first + 2}"
      expect read_rows(typed) fails Problem { line: at + 2, message }
      return
    }
  }

  ids = Set.of(rows.map(row => row.id())).keys()
  expect read_rows(text.replace("_", " ")).submissions.map(submission => submission.id) == ids
  expect read_rows(typed).submissions.size == ids.size
}

test "a file is refused just when it writes a number in two ways" (rows: List<IdRow>, seed: u64) {
  expect_zeros_checked(rows, seed)
}

test "any two ids are refused just when they're one number written in two ways" {
  first = IdRow { form: each(IdForm.all), zeros: each(0..=2), is_blank: false }
  second = IdRow { form: each(IdForm.all), zeros: each(0..=2), is_blank: true }
  expect_zeros_checked([first, first, second, second], 0)
}

test "lost zeros are refused in their turn, among a file's other mistakes" {
  expect read_rows("03,Ann,no,a\n4,Ann,yse,a\n3,Bo,no,a") fails Problem { line: 3, .. }
  expect read_rows("03,Ann,no,a\n3,Bo,no,a\n4,Ann,yse,a") fails Problem { line: 3, .. }
}

// Uses the two names as questions, categories, submissions and analysts, and expects two of each.
fn expect_told_apart(first: Str, second: Str) {
  (a, b, both) = (quoted(first), quoted(second), quoted("{first};{second}"))
  questions = codebook.read("question,kind,categories\n{a},multiple,{both}\n{b},multiple,{both}")
  file = "submission,analyst,{a},{b}\n{a},{a},{a},{b}\n{a},{b},{b},{both}\n{b},{a},,{a}"
  expect read(file, questions).submissions == [
    Submission {
      id: first,
      readings: [
        Reading { analyst: first, who: 0, answers: [[0], [1]] },
        Reading { analyst: second, who: 1, answers: [[1], [0, 1]] },
      ],
    },
    Submission { id: second, readings: [Reading { analyst: first, who: 0, answers: [none, [0]] }] },
  ]
}

fn quoted(cell: Str) -> Text { "\"{cell.replace("\"", "\"\"")}\"" }

test "names that a reader can tell apart stay apart, in every part of both files" {
  (first, second) = each(
    ("1.11", "11.1"),
    ("1.1", "1.10"),
    ("1", "1.0"),
    ("1e3", "1000"),
    ("S03", "S3"),
    ("1 11", "11 1"),
    ("Ann Lee", "Lee Ann"),
    ("Māori", "Maori"),
    ("m²", "m2"),
    ("3", "３"),
    ("Rent", "Rents"),
    ("The Trust", "Trust"),
    ("Lee (2)", "Lee"),
    ("Lee.pdf", "Lee.doc"),
  )
  expect_told_apart(first, second)
}

test "one more character makes another name, in every part of both files" {
  char = Char(u8(each(33..=126)))

  // A semicolon can't be part of a category.
  if char != ';' {
    expect_told_apart("a11", each("{char}a11", "a{char}11", "a1{char}1", "a11{char}"))
  }
}

test "long names that differ in one place stay apart, in every part of both files" {
  half = "committee{each("", " ", "\n")}".repeat(each(5, 5_000))
  pattern = each("#{half}{half}.", "{half}#{half}.", "{half}{half}#")
  expect_told_apart(pattern.replace("#", "1"), pattern.replace("#", "2"))
}

// The last of these is a letter to Unicode, but it can't be seen.
const signs = "\"'“”„\u{2033}\u{3003};,.-–—_+*/\\=?#^~|()↑✓\u{301}\u{3164}"
const letters_and_digits = "aZéßЯωאعक中あ한7٣३３፩〇Ⅳ"

test "an id or an analyst is accepted just when it has a letter or a digit, of any script" (
  seed: u64,
  is_blank: Bool,
) {
  var rng = random.new(seed), chars = List<Char>()
  (marks_only, others) = (signs.char_list(), letters_and_digits.char_list())
  chars.push(marks_only[rng.below(marks_only.size - 1)])
  for _ in 0..rng.below(4) { chars.push(marks_only[rng.below(marks_only.size)]) }
  (is_name, column) = (each(false, true), each(0, 1))
  if is_name {
    chars.insert(rng.below(chars.size + 1), others[rng.below(others.size)])
  }

  typed = chars.map(char => "{char}").join("")
  var cells: List<Text> = ["S2", "Bo", if is_blank { "," } else { "no,a" }]
  cells[column] = quoted(typed)
  rows = "S1,Ann,no,a\n{cells.join(",")}"
  if is_name {
    expect read_rows(rows).submissions.size == 2
  } else {
    message = "the {headings[column]} is {spelling.trim(typed)}, which has no letter or digit"
    expect read_rows(rows) fails Problem { line: 3, message }
  }
}
