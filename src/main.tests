// Runs the real main, and the real Python, on a simulated machine. The tests in command/ use these
// helpers too, and have a file for each topic.
import server/scenarios { CommandResult, run_command }

pub const example_codebook: [u8] = embed "../example/codebook.csv"
pub const example_labels: [u8] = embed "../example/labels.csv"
pub const example_report: [u8] = embed "../example/report.txt"

// Runs the command on a new machine, which has just these files.
fn run_among(files: [(Str, [u8])], arguments: Str) -> CommandResult {
  var outcome: CommandResult? = none
  scenarios.run(main, autostart: false, files: files, () => { outcome = run_command(arguments) })
  outcome else panic("the scene runs the command")
}

// Runs `agreement codebook.csv labels.csv`, where those files have these contents.
pub fn run_files(book: [u8], rows: [u8], options: Str = "") -> CommandResult {
  run_among([("codebook.csv", book), ("labels.csv", rows)], "codebook.csv labels.csv {options}")
}

// A codebook with these rows under its header.
pub fn codebook_of(questions: Str) -> Text { "question,kind,categories\n{questions}\n" }

pub const one_question = codebook_of("q,unordered,a;b;c")

pub const support_scale = codebook_of("support,ordered,oppose; neutral; support")

// Short for running on rows such as "S1,Ann,a S1,Bo,b", which answer `one_question`.
pub fn run_rows(rows: Str, options: Str = "") -> CommandResult {
  run_files(one_question, "submission,analyst,q\n{rows.replace(" ", "\n")}", options)
}

pub fn refusal(message: Str) -> CommandResult {
  CommandResult { exit_code: 2, stderr: "agreement: {message}\n" }
}

test "the example's report" with scenarios {
  expect run_files(example_codebook, example_labels)
    == CommandResult { exit_code: 1, stdout: example_report.utf8_lossy() }
}

test "files are read as a spreadsheet saves them, with their columns in any order" with scenarios {
  book = "\u{feff}Kind,Categories,Question\r\nUnordered,for; against,stance\r\n"
  rows = """
    Stance,Notes,Analyst,,Submission,
    FOR,late,Ann,x,S1,
    ,,,,,
    against,,Ben,,S1,
    against,,Ann,,S2,
    for ,,Ben,,s2,
    for,,Ann,,S3,
    for,,Ben,,S3,

    """
  stdout = """
    3 submissions, with 3 read more than once.
    Not in the codebook, so not scored: Notes, column 4.

    Question  Measure  Compared   Alpha  Result
    stance    nominal         3  -0.250  weak
    0 of 1 question passed, with an alpha of at least 0.800.

    stance: alpha is exactly -1/4.
      Confused pair   Cost  Alpha if merged            Seen in
      for / against  1.250  undefined (wouldn't pass)  S1, S2

    Submissions to discuss together, costliest first:
      S1 (cost 0.625)
        stance: Ann [for], Ben [against]
      S2 (cost 0.625)
        stance: Ann [against], Ben [for]

    """
  expect run_files(book, "\u{feff}{rows.replace("\n", "\r\n")}")
    == CommandResult { exit_code: 1, stdout }
}

test "a file that can't be used is named, and nothing is scored" with scenarios {
  latin = concat(["submission,analyst,q\n1,Zo", [0xeb], ",a"])
  files: List<(Str, [u8])> = [
    ("one.csv", one_question),
    ("labels.csv", example_labels),
    ("rows.csv", "submission,analyst,q\n1,Ann,a\n1,Ann,a"),
    ("latin.csv", latin),
  ]

  expect run_among(files, "one.csv x") == refusal("x: no such file or folder")
  expect run_among(files, "labels.csv one.csv")
    == refusal("labels.csv, line 1: there's no column named \"question\"")
  expect run_among(files, "one.csv rows.csv")
    == refusal("rows.csv, line 3: Ann already labelled 1, on line 2")
  expect run_among(files, "one.csv rows.csv --same Ann=Bo")
    == refusal("--same names \"Bo\", who is on no row of rows.csv")
  expect run_among(files, "one.csv latin.csv") == refusal("latin.csv: it isn't UTF-8 text")
}

test "a damaged file is scored or refused, and never causes a panic" (
  position: u16,
  new_byte: u8?,
  is_in_codebook: Bool,
) with scenarios {
  var damaged = copy if is_in_codebook { example_codebook } else { example_labels }
  at = Int(position) % damaged.size
  if new_byte is some(byte) { damaged[at] = byte } else { damaged.truncate(at) }
  result = if is_in_codebook {
    run_files(damaged, example_labels)
  } else {
    run_files(example_codebook, damaged)
  }

  expect result.exit_code <= 2 and result.stdout.is_empty() == (result.exit_code == 2)
}
