// These tests run the real main, and the real Python, on a simulated machine.
import random
import server/scenarios { CommandResult, run_command }
import ./model { Width }
import ./model_report { Consultation, Drawn }

const example_codebook: [u8] = embed "../example/codebook.csv"
const example_labels: [u8] = embed "../example/labels.csv"
const example_report: [u8] = embed "../example/report.txt"

// Runs the command on a new machine, which has just these files.
fn run_among(files: [(Str, [u8])], arguments: Str) -> CommandResult {
  var outcome: CommandResult? = none
  scenarios.run(main, autostart: false, files: files, () => { outcome = run_command(arguments) })
  outcome else panic("the scene runs the command")
}

// Runs `agreement codebook.csv labels.csv`, where those files have these contents.
fn run_files(book: [u8], rows: [u8], options: Str = "") -> CommandResult {
  run_among([("codebook.csv", book), ("labels.csv", rows)], "codebook.csv labels.csv {options}")
}

// A codebook with these rows under its header.
fn codebook_of(questions: Str) -> Text { "question,kind,categories\n{questions}\n" }

const one_question = codebook_of("q,unordered,a;b;c")

// Short for running on rows such as "S1,Ann,a S1,Bo,b", which answer `one_question`.
fn run_rows(rows: Str, options: Str = "") -> CommandResult {
  run_files(one_question, "submission,analyst,q\n{rows.replace(" ", "\n")}", options)
}

fn refusal(message: Str) -> CommandResult {
  CommandResult { exit_code: 2, stderr: "agreement: {message}\n" }
}

test "the example's report" with scenarios {
  expect run_files(example_codebook, example_labels)
    == CommandResult { exit_code: 1, stdout: example_report.utf8_lossy() }
}

test "the whole report matches the model's" (drawn: Drawn) with scenarios {
  expect_model_report(Consultation(drawn, each(Width.all)))
}

test "the whole report matches the model's, on a busy consultation" (seed: u64) with scenarios {
  expect_model_report(Consultation(Drawn.busy(seed), each(Width.all)))
}

test "the whole report matches the model's, when few read each submission" (seed: u64)
    with scenarios {
  expect_model_report(Consultation(Drawn.busy(seed, most_readers: 2), each(Width.all)))
}

test "the whole report matches the model's, when --same joins each analyst's names" (
  seeds: (u64, u64),
) with scenarios {
  var expected = Consultation(Drawn.busy(seeds.0, most_readers: each(2, 4)), :few)
  joins = expected.vary_names(seeds.1)
  expect_model_report(expected, joins)
}

fn expect_model_report(expected: Consultation, joins: Str = "") {
  drawn = expected.drawn
  options = "--threshold {drawn.threshold} --top {drawn.top} {joins}"
  for with_analysts in [false, true] {
    flag = if with_analysts { "--analysts" } else { "" }
    result = run_files(expected.codebook(), expected.labels(), "{options} {flag}")
    lines = result.stdout.lines().map(line => line.words().list().join(" "))
    expect lines.filter(line => not line.is_empty()) == expected.report(with_analysts)
    expect result.exit_code == expected.exit_code() and result.stderr == ""
  }
}

test "renaming or swapping analysts changes only their names in the report" with scenarios {
  expect run_files(example_codebook, with_new_names(example_labels)).stdout
    == with_new_names(example_report)
}

fn with_new_names(text: [u8]) -> Text {
  text.utf8_lossy().replace("Aroha", "Zoë").replace("Chen", "Aroha").replace("Ben", "Chen")
}

test "the exit code says whether the threshold was reached" with scenarios {
  rows = "1,Ann,a 1,Bo,a 2,Ann,b 2,Bo,b 3,Ann,c 3,Bo,b"  // Alpha is 6/11, or 0.5454.
  expect run_rows(rows).exit_code == 1
  expect run_rows(rows, "--threshold 0.545").exit_code == 0
  expect run_rows(rows, "--threshold 0.546").exit_code == 1
  for bad in ["0", "1.001", "0.6667", "high"] {
    expect run_rows(rows, "--threshold {bad}").exit_code == 2
  }
}

test "the exit code is 0 only if every question passes, wherever the one that doesn't comes"
    with scenarios {
  // Ann's and Bo's labels on two submissions, which give an alpha of 1, of 0 and of undefined.
  columns: List<Str> = ["aabb", "aaab", "aaaa"]
  (p, q, r) = (each(0..3), each(0..3), each(0..3))
  var rows = "submission,analyst,p,q,r\n"
  for at, reading in ["1,Ann", "1,Bo", "2,Ann", "2,Bo"] {
    rows += "{reading},{[p, q, r].map(column => columns[column][at..at + 1]).join(",")}\n"
  }

  book = codebook_of("p,unordered,a;b\nq,ordered,a;b\nr,multiple,a;b")
  expect run_files(book, rows).exit_code == if (p, q, r) == (0, 0, 0) { 0 } else { 1 }
}

test "the report's verdicts follow the threshold, for questions and for merges" with scenarios {
  expect says("0.599", "0.599  passed\n")
  expect says("0.599", "3 of 4 questions passed, with an alpha of at least 0.599.\n")
  expect says("0.6", "0.599  weak\n") and says("0.827", "0.826  weak\n")
  expect says("0.648", "0.648 (would pass)") and says("0.649", "0.648 (wouldn't pass)")
  expect says("0.921", "0.921 (would pass)") and says("0.922", "0.921 (wouldn't pass)")
  expect says("1", "1.000 (would pass)")
}

// Whether the example's report has these words, at this threshold.
fn says(threshold: Str, words: Str) -> Bool {
  run_files(example_codebook, example_labels, "--threshold {threshold}").stdout.contains(words)
}

// alpha.tests works this score out by hand.
test "a scale's order is the codebook's, whatever its steps are called" with scenarios {
  steps: List<Str> = each("0 1 2 3 4 5 6 7 8 9 10", "k c j a e g b i d h f").words().list()
  var rows = "submission,analyst,q\n"
  for id, (ann, bo) in [(2, 10), (9, 10), (0, 2), (9, 9)] {
    rows += "{id},Ann,{steps[ann]}\n{id},Bo,{steps[bo]}\n"
  }

  book = codebook_of("q,ordered,{steps.join(";")}")
  expect run_files(book, rows).stdout.contains("q: alpha is exactly 155/624.\n")
}

test "one category, or no labels at all, is undefined and isn't passed" with scenarios {
  for rows in ["1,Ann,a 1,Bo,a 2,Ann,a 2,Bo,a", "1,Ann, 1,Bo,", ""] {
    result = run_rows(rows, "--threshold 0.001")
    expect result.exit_code == 1 and result.stdout.contains("undefined  not passed")
  }
}

test "a merge that leaves one category isn't offered as a way to pass" with scenarios {
  result = run_rows("1,Ann,a 1,Bo,b 2,Ann,a 2,Bo,a")
  expect result.stdout.contains("a / b          1.000  undefined (wouldn't pass)  1\n")
}

test "long lists are cut short, and say so" with scenarios {
  var rows = "lone,Ann,a 0,Ann,a 0,Bo,b"
  for id in 1..=6 { rows += " {id},Ann,b {id},Bo,c" }
  report = run_rows(rows, "--top 1").stdout
  expect report.contains("b / c") and not report.contains("a / b")
  expect report.contains("1, 2, 3, 4 and 2 more\n  ... and 1 more, which a higher --top shows.\n")
  expect report.ends_with("[b]\n  ... and 6 more, which a higher --top shows.\n")
  expect run_rows(rows, "--top 0").exit_code == 2
}

test "a file that can't be used is named, and nothing is scored" with scenarios {
  latin = concat(["submission,analyst,q\n1,Zo", [0xeb], ",a"])
  files: List<(Str, [u8])> = [
    ("one.csv", one_question),
    ("labels.csv", example_labels),
    ("rows.csv", "submission,analyst,q\n1,Ann,a\n1,Ann,a"),
    ("latin.csv", latin),
  ]

  expect run_among(files, "one.csv x") == refusal("x: no such file or folder")
  expect run_among(files, "labels.csv one.csv")
    == refusal("labels.csv, line 1: there's no column named \"question\"")
  expect run_among(files, "one.csv rows.csv")
    == refusal("rows.csv, line 3: Ann already labelled 1, on line 2")
  expect run_among(files, "one.csv rows.csv --same Ann=Bo")
    == refusal("--same names \"Bo\", who is on no row of rows.csv")
  expect run_among(files, "one.csv latin.csv") == refusal("latin.csv: it isn't UTF-8 text")
}

test "two ditto marks can't hide a disagreement, or a question" with scenarios {
  rows = "1,Ann,a, 1,Bo,a, 2,Ann,b, 2,Bo,b,late 3,Ann,a,\" 3,Bo,b,\""
  expect run_files(one_question, "submission,analyst,q,notes\n{rows.replace(" ", "\n")}")
    == ditto_refusal("labels.csv", 6, 4)

  book = "question,kind,categories,notes\np,ordered,a,\"\nq,ordered,a,\"\n"
  expect run_files(book, example_labels) == ditto_refusal("codebook.csv", 2, 4)
}

test "a hidden row is refused when its only label is a set of topics" with scenarios {
  book = codebook_of("topics,multiple,rent; bonds")
  rows = """
    submission,analyst,topics,note
    S1,Ann,rent,
    S1,Bob,rent,
    S2,Ann,bonds,
    S2,Bob,bonds,
    S3,Ann,rent,"
    S3,Cy,rent; bonds,"

    """
  expect run_files(book, rows) == ditto_refusal("labels.csv", 6, 4)
  expect run_files(book, rows.replace("\"\nS3", "\"late\nS3"))
    == refusal("labels.csv, line 6: the quote that opens column 4 runs on into another row")
}

test "a doubled space or an invisible mark doesn't make a new analyst or submission"
    with scenarios {
  expect run_files(one_question, "submission,analyst,q\n1,Ann Lee,a\n1,Ann  Lee,a\n")
    == refusal("labels.csv, line 3: Ann  Lee already labelled 1, on line 2")

  // A byte-order mark ends up here when one file is added to the end of another.
  result = run_rows("1,Ann,a 1,Bo,a 2,Ann,b 2,Bo,b 3,Ann,a \u{feff}3,Bo,b")
  expect result.exit_code == 1 and result.stdout.contains("q: alpha is exactly 4/9.\n")
}

test "an id that lost its leading zeros is refused, with both spellings and their lines"
    with scenarios {
  rows = "001,Ann,oppose\n001,Bob,oppose\n002,Ann,support\n002,Bob,support\n"
  expect run_files(stances, "{stance_header}{rows}003,Ann,oppose\n3,Bob,support\n") == refusal(
    "labels.csv, line 7: the submission 3 differs only in leading zeros from 003, on line 6"
  )
  expect run_files(stances, "{stance_header}7,Ann,oppose\n{agreed} 007 ,Ann,\n") == refusal(
    "labels.csv, line 7: the submission 007 differs only in leading zeros from 7, on line 2"
  )
  expect run_files(stances, "{stance_header}00,Ann,oppose\n{agreed}0,Bob,support\n") == refusal(
    "labels.csv, line 7: the submission 0 differs only in leading zeros from 00, on line 2"
  )
}

test "zeros that are used consistently, or that follow a letter, are kept as typed" with scenarios {
  rows = """
    submission,analyst,stance
    010,Ann,oppose
    010,Bob,oppose
    100,Ann,support
    100,Bob,support
    001,Ann,oppose
    001,Bob,support
    S03,Ann,support
    s03,Bob,support
    S3,Ann,oppose

    """
  stdout = """
    5 submissions, with 4 read more than once.

    Question  Measure  Compared  Alpha  Result
    stance    nominal         4  0.533  weak
    0 of 1 question passed, with an alpha of at least 0.800.

    stance: alpha is exactly 8/15.
      Confused pair      Cost  Alpha if merged            Seen in
      oppose / support  0.466  undefined (wouldn't pass)  001

    Submissions to discuss together, costliest first:
      001 (cost 0.466)
        stance: Ann [oppose], Bob [support]

    """
  expect run_files(stances, rows) == CommandResult { exit_code: 1, stdout }
}

test "ids that a reader can tell apart aren't compared" with scenarios {
  expect run_files(stances, "{stance_header}{agreed}1.11,Ann,oppose\n11.1,Bob,support\n")
    == CommandResult { exit_code: 0, stdout: two_of_four_compared }
}

test "long titles that differ only at the end aren't compared" with scenarios {
  title = "Auckland District Law Society property committee"
  expect run_files(
    stances,
    "{stance_header}{agreed}{title} part 1,Ann,oppose\n{title} part 2,Bob,support\n",
  ) == CommandResult { exit_code: 0, stdout: two_of_four_compared }
}

test "the report shows all of a long name" with scenarios {
  suffix = "-committee".repeat(100)

  // Only the widths of the tables' columns change.
  expect report_with_suffix(one_dispute, suffix).words().list()
    == report_with_suffix(one_dispute, "~").replace("~", suffix).words().list()
}

const two_of_four_compared = """
  4 submissions, with 2 read more than once.

  Question  Measure  Compared  Alpha  Result
  stance    nominal         2  1.000  passed
  1 of 1 question passed, with an alpha of at least 0.800.

  stance: alpha is exactly 1.

  There are no disagreements to discuss.

  """

const stances = codebook_of("stance,unordered,oppose; support")
const stance_header = "submission,analyst,stance\n"

// Two submissions that are enough for a question to pass.
const agreed = "S1,Ann,oppose\nS1,Bob,oppose\nS2,Ann,support\nS2,Bob,support\n"

test "an unscored column is named, without its escape codes" with scenarios {
  result = run_files(one_question, "submission,analyst,q,\x1b[2Jnotes\n")
  expect result.stdout.contains("not scored: \u{fffd}[2Jnotes.\n")
}

test "no name from the files can put an escape code or a false line in the report" with scenarios {
  (odd, shown) = ("\x1b[2J\nx", "\u{fffd}[2J\u{fffd}x")
  expect report_with_suffix(one_dispute, odd) == report_with_suffix(one_dispute, shown)
  expect report_with_suffix(one_dispute, odd)
    .contains("    q{shown}: Ann{shown} [a{shown}], Bo [b]\n")
}

// Rows in which a category, a submission and an analyst all end with #.
const one_dispute = "\"1#\",\"Ann#\",\"a#\"\n\"1#\",Bo,b\n"

// The report on rows that answer the question "q#", with a suffix in place of each #.
fn report_with_suffix(rows: Str, suffix: Str, options: Str = "") -> Text {
  book = codebook_of("\"q#\",unordered,\"a#;b\"").replace("#", suffix)
  run_files(book, "submission,analyst,\"q#\"\n{rows}".replace("#", suffix), options).stdout
}

test "a damaged file is scored or refused, and never causes a panic" (
  position: u16,
  new_byte: u8?,
  is_in_codebook: Bool,
) with scenarios {
  var damaged = copy if is_in_codebook { example_codebook } else { example_labels }
  at = Int(position) % damaged.size
  if new_byte is some(byte) { damaged[at] = byte } else { damaged.truncate(at) }
  result = if is_in_codebook {
    run_files(damaged, example_labels)
  } else {
    run_files(example_codebook, damaged)
  }

  expect result.exit_code <= 2 and result.stdout.is_empty() == (result.exit_code == 2)
}

test "an analyst who reads a scale high comes first" with scenarios {
  book = codebook_of("support,ordered,strongly oppose; oppose; neutral; support; strongly support")
  rows = """
    submission,analyst,support
    S1,Ann,oppose
    S1,Bob,oppose
    S2,Ann,support
    S2,Cy,support
    S3,Bob,neutral
    S3,Cy,neutral
    S4,Ann,strongly oppose
    S4,Bob,oppose
    S5,Ann,oppose
    S5,Finn,neutral
    S6,Bob,neutral
    S6,Finn,support
    S7,Cy,oppose
    S7,Finn,support
    S8,Finn,strongly support
    S8,Cy,strongly support
    S9,Finn,support
    S10,Ann,neutral
    """
  stdout = """
    10 submissions, with 8 read more than once.

    Question  Measure  Compared  Alpha  Result
    support   ordinal         8  0.655  weak
    0 of 1 question passed, with an alpha of at least 0.800.

    support: alpha is exactly 2233/3408.
      Confused pair              Cost  Alpha if merged        Seen in
      oppose / support          0.212  not neighbours         S7
      oppose / neutral          0.059  0.626 (wouldn't pass)  S5
      neutral / support         0.046  0.695 (wouldn't pass)  S6
      strongly oppose / oppose  0.026  0.633 (wouldn't pass)  S4

    Submissions to discuss together, costliest first:
      S7 (cost 0.212)
        support: Cy [oppose], Finn [support]
      S5 (cost 0.059)
        support: Ann [oppose], Finn [neutral]
      S6 (cost 0.046)
        support: Bob [neutral], Finn [support]
      S4 (cost 0.026)
        support: Ann [strongly oppose], Bob [oppose]

    support, by analyst:
      Analyst  Labelled  Compared  Differed  Left  Alpha without          Habit
      Finn            5         4         3     4  0.910 (would pass)     higher 3, lower 0
      Ann             5         4         2     4  0.405 (wouldn't pass)  higher 0, lower 2
      Bob             4         4         2     4  0.674 (wouldn't pass)  higher 1, lower 1
      Cy              4         4         1     4  0.580 (wouldn't pass)  higher 0, lower 1

    """
  expect run_files(book, rows, "--analysts") == CommandResult { exit_code: 1, stdout }
}

test "habits are swaps for one category, and additions and omissions for several" with scenarios {
  book = """
    question,kind,categories
    submitter,unordered,individual; business; government
    topics,multiple,rent; bonds; repairs; pets
    """
  rows = """
    submission,analyst,submitter,topics
    S1,Ann,individual,rent
    S1,Bob,individual,rent
    S1,Cy,business,rent; bonds
    S2,Ann,government,repairs; pets
    S2,Cy,government,repairs
    S3,Bob,business,bonds
    S3,Cy,business,bonds
    S4,Ann,government,pets; rent
    S4,Bob,business,pets; rent
    S5,Ann,individual,repairs
    S5,Bob,individual,repairs
    """
  stdout = """
    5 submissions, with 5 read more than once.

    Question   Measure  Compared  Alpha  Result
    submitter  nominal         5  0.500  weak
    topics     MASI            5  0.702  weak
    0 of 2 questions passed, with an alpha of at least 0.800.

    submitter: alpha is exactly 1/2.
      Confused pair           Cost  Alpha if merged        Seen in
      individual / business  0.250  0.583 (wouldn't pass)  S1
      business / government  0.250  0.642 (wouldn't pass)  S4

    topics: alpha is exactly 71/101.
      Confused pair    Cost  Alpha if merged     Seen in
      rent / bonds    0.148  0.817 (would pass)  S1
      repairs / pets  0.148  0.835 (would pass)  S2

    Submissions to discuss together, costliest first:
      S1 (cost 0.398)
        submitter: Ann [individual], Bob [individual], Cy [business]
        topics: Ann [rent], Bob [rent], Cy [rent; bonds]
      S4 (cost 0.250)
        submitter: Ann [government], Bob [business]
      S2 (cost 0.148)
        topics: Ann [repairs; pets], Cy [repairs]

    submitter, by analyst:
      Analyst  Labelled  Compared  Differed  Left  Alpha without          Habit
      Ann             4         4         2     2  0.000 (wouldn't pass)  individual instead of business (1)
      Bob             4         4         2     2  0.400 (wouldn't pass)  individual instead of business (1)
      Cy              3         3         1     3  0.444 (wouldn't pass)  business instead of individual (2)

    topics, by analyst:
      Analyst  Labelled  Compared  Differed  Left  Alpha without          Habit
      Cy              3         3         2     3  1.000 (would pass)     adds bonds (2), omits pets (1)
      Ann             4         4         2     2  0.500 (wouldn't pass)  adds pets (1), omits bonds (1)
      Bob             4         4         1     2  0.250 (wouldn't pass)  omits bonds (1)

    """
  expect run_files(book, rows, "--analysts") == CommandResult { exit_code: 1, stdout }
}

test "a blank isn't a label, and teams go by each question's own labels" with scenarios {
  book = """
    question,kind,categories
    stance,unordered,for; against
    topics,multiple,rent; bonds
    late,unordered,yes; no
    """
  rows = """
    submission,analyst,stance,topics,late
    S1,Ann,for,rent,
    S2,Di,against,bonds,
    S3,Gus,for,,
    S1,Bob,for,rent,
    S2,Cy,against,bonds,
    S4,Bob,for,rent,
    S4,Cy,,rent,
    S5,Gus,against,,
    S5,Hal,,rent,
    S6,Ann,against,bonds,
    S6,Ed,against,bonds,
    """
  stdout = """
    6 submissions, with 5 read more than once.

    Question  Measure  Compared      Alpha  Result
    late      nominal         0  undefined  not passed
    stance    nominal         3      1.000  passed
    topics    MASI            4      1.000  passed
    2 of 3 questions passed, with an alpha of at least 0.800.

    late: alpha is undefined, as no submission has labels from two analysts.

    stance: alpha is exactly 1.

    topics: alpha is exactly 1.

    There are no disagreements to discuss.

    late, by analyst:
      No labels.

    stance, by analyst:
      Analyst  Labelled  Compared  Differed  Left  Alpha without              Habit
      Ann             2         2         0     1  undefined (wouldn't pass)
      Di              1         1         0     2  1.000 (would pass)
      Bob             2         1         0     2  undefined (wouldn't pass)
      Cy              1         1         0     2  1.000 (would pass)
      Ed              1         1         0     2  1.000 (would pass)
      Never compared: Gus (2 labels).
      Teams never compared with each other: [Ann; Bob; Ed], [Di; Cy].

    topics, by analyst:
      Analyst  Labelled  Compared  Differed  Left  Alpha without              Habit
      Ann             2         2         0     2  1.000 (would pass)
      Bob             2         2         0     2  undefined (wouldn't pass)
      Cy              2         2         0     2  1.000 (would pass)
      Di              1         1         0     3  1.000 (would pass)
      Ed              1         1         0     3  1.000 (would pass)
      Never compared: Hal (1 label).

    """
  expect run_files(book, rows, "--analysts") == CommandResult { exit_code: 1, stdout }
}

test "an undefined question, or one with nobody compared, still has its section" with scenarios {
  book = """
    question,kind,categories
    confidential,unordered,yes; no
    late,unordered,yes; no
    form,unordered,letter; email
    """
  rows = """
    submission,analyst,confidential,late,form
    S1,Lead,no,no,letter
    S1,Ann,no,no,
    S2,Lead,no,no,
    S2,Bob,yes,no,email
    S3,Lead,no,no,
    S3,Ann,no,no,
    S4,Lead,no,,email
    S4,Bob,no,,
    """
  stdout = """
    4 submissions, with 4 read more than once.

    Question      Measure  Compared      Alpha  Result
    late          nominal         3  undefined  not passed
    form          nominal         0  undefined  not passed
    confidential  nominal         4      0.000  weak
    0 of 3 questions passed, with an alpha of at least 0.800.

    late: alpha is undefined, as all of the labels compared are the same.

    form: alpha is undefined, as no submission has labels from two analysts.

    confidential: alpha is exactly 0.
      Confused pair   Cost  Alpha if merged            Seen in
      yes / no       1.000  undefined (wouldn't pass)  S2

    Submissions to discuss together, costliest first:
      S2 (cost 1.000)
        confidential: Lead [no], Bob [yes]

    late, by analyst:
      Analyst  Labelled  Compared  Differed  Left  Alpha without              Habit
      Lead            3         3         0     0  undefined (wouldn't pass)
      Ann             2         2         0     1  undefined (wouldn't pass)
      Bob             1         1         0     2  undefined (wouldn't pass)

    form, by analyst:
      Never compared: Lead (2 labels), Bob (1 label).

    confidential, by analyst:
      Analyst  Labelled  Compared  Differed  Left  Alpha without              Habit
      Bob             2         2         1     2  undefined (wouldn't pass)  yes instead of no (1)
      Lead            4         4         1     0  undefined (wouldn't pass)  no instead of yes (1)
      Ann             2         2         0     2  0.000 (wouldn't pass)

    """
  expect run_files(book, rows, "--analysts") == CommandResult { exit_code: 1, stdout }
}

test "--top cuts the analysts' table and nothing below it, and --threshold judges it"
    with scenarios {
  book = codebook_of("stance,unordered,for; against; unclear")
  rows = """
    submission,analyst,stance
    S1,Zoe,for
    S2,Mia Lee,against
    S1,Ann,for
    S2,ZOE,unclear
    S3,mia  lee,for
    S3,Ann,against
    S4,zoe,against
    S4,Bob,against
    S5,Bob,for
    S5,Ann,for
    S6,MIA LEE,unclear
    S6,Bob,unclear
    S7,Ann,against
    S7,Zoe,against
    S8,Gus,for
    S9,Cy,for
    S9,Di,for
    """
  stdout = """
    9 submissions, with 8 read more than once.

    Question  Measure  Compared  Alpha  Result
    stance    nominal         8  0.629  weak
    0 of 1 question passed, with an alpha of at least 0.667.

    stance: alpha is exactly 17/27.
      Confused pair       Cost  Alpha if merged        Seen in
      for / against      0.185  0.615 (wouldn't pass)  S3
      against / unclear  0.185  0.761 (would pass)     S2

    Submissions to discuss together, costliest first:
      S2 (cost 0.185)
        stance: Mia Lee [against], ZOE [unclear]
      S3 (cost 0.185)
        stance: mia  lee [for], Ann [against]

    stance, by analyst:
      Analyst  Labelled  Compared  Differed  Left  Alpha without          Habit
      Mia Lee         3         3         2     5  1.000 (would pass)     for instead of against (1)
      Zoe             4         4         1     4  0.588 (wouldn't pass)  unclear instead of against (1)
      Ann             4         4         1     4  0.666 (wouldn't pass)  against instead of for (1)
      ... and 3 more, which a higher --top shows.
      Never compared: Gus (1 label).
      Teams never compared with each other: [Zoe; Mia Lee; Ann; Bob], [Cy; Di].

    """
  expect run_files(book, rows, "--analysts --threshold 0.667 --top 3")
    == CommandResult { exit_code: 1, stdout }
}

test "an analyst's place and spelling come from their first row, even a blank one" with scenarios {
  book = codebook_of("stance,unordered,for; against")
  rows = """
    submission,analyst,stance
    S1,Cy,
    S2,bob,for
    S1,Ann,against
    S1,BOB,against
    S2,Ann,for
    S3,CY,for
    S3,Ann,for
    S4,Bob,against
    S4,cy,against
    """
  stdout = """
    4 submissions, with 4 read more than once.

    Question  Measure  Compared  Alpha  Result
    stance    nominal         4  1.000  passed
    1 of 1 question passed, with an alpha of at least 0.800.

    stance: alpha is exactly 1.

    There are no disagreements to discuss.

    stance, by analyst:
      Analyst  Labelled  Compared  Differed  Left  Alpha without              Habit
      bob             3         3         0     1  undefined (wouldn't pass)
      Ann             3         3         0     1  undefined (wouldn't pass)
      Cy              2         2         0     2  1.000 (would pass)

    """
  expect run_files(book, rows, "--analysts") == CommandResult { exit_code: 0, stdout }
}

test "--analysts doesn't change a refusal" with scenarios {
  rows = "submission,analyst,stance\nS1,Ann,for\nS1,Bob,for\nS2,Ann,against\nS2,ann,against\n"
  expect run_files(codebook_of("stance,unordered,for; against"), rows, "--analysts")
    == refusal("labels.csv, line 5: ann already labelled S2, on line 4")
}

test "Left and Alpha without are what we get by deleting the analyst's rows" (seed: u64)
    with scenarios {
  drawn = Consultation(Drawn.busy(seed, most_readers: 4), :few)
  (book, rows) = (drawn.codebook(), drawn.labels())
  report = run_files(book, rows, "--analysts --top 99 --threshold 0.3").stdout
  for section in report.split_text("\n\n") {
    (question, some(body)) = section.cut_text(", by analyst:\n") else continue
    for row in body.lines().filter(line => line.contains(" pass)")) {
      words = row.words().list()
      [analyst, _, _, _, left, alpha, verdict, ..] = words else panic("a row has every column")
      others = rows.lines()
        .filter(line => not line.lower_ascii().contains(",{analyst.lower_ascii()},"))
        .join("\n")
      rerun = run_files(book, others, "--threshold 0.3").stdout
      summary = rerun.lines().first_where(line => line.starts_with("{question} "))
        else panic("every question is in the summary")
      cells = summary.words().list()
      expect (cells[2], cells[3], cells[4] == "passed") == (left, alpha, verdict == "(would")
    }
  }
}

test "renaming analysts changes only the names in their sections" (seed: u64) with scenarios {
  drawn = Consultation(Drawn.busy(seed, most_readers: 3), :few)
  (book, rows) = (drawn.codebook(), drawn.labels())
  first = with_reversed_names(run_files(book, rows, "--analysts").stdout)
  second = run_files(book, with_reversed_names(rows), "--analysts").stdout
  expect first.words().list() == second.words().list()
}

// Gives the model's analysts names that sort the other way. Their numbers are all below 20.
fn with_reversed_names(take text: Text) -> Text {
  for who in reverse 0..20 {
    text = text.replace("A{who}", "Name-{99 - who}").replace("a{who}", "name-{99 - who}")
  }

  text
}

test "no name can put an escape code or a false line in a section by analyst" with scenarios {
  rows = "1,\"Ann#\",\"a#\"\n1,Bo,b\n2,Cy,b\n2,\"Di#\",b\n3,\"Gus#\",b\n"
  options = "--analysts --top 2"
  expect report_with_suffix(rows, "\x1b[2J\nx", options)
    == report_with_suffix(rows, "\u{fffd}[2J\u{fffd}x", options)

  // The suffix is in a heading, a row, two habits, a lone analyst and two teams.
  expect report_with_suffix(rows, "~", options).split_text("\n\n").last()?.count("~") == 7
}

test "--same can't have an analyst compared with themselves, even through a third name"
    with scenarios {
  rows = "1,Ann,a 1,Bo,a 2,Ann,b 2,Bo,b 3,Cy,a"
  expect run_rows(rows).exit_code == 0
  for options in ["--same Ann=Bo", "--same Ann=Cy --same Bo=Cy --analysts"] {
    expect run_rows(rows, options) == refusal(
      "labels.csv, line 3: Bo already labelled 1, on line 2, as Ann, since --same joins those names"
    )
  }
}

test "a --same that isn't two names with one = between them is refused" with scenarios {
  value = each("Finn=F. Walsh=Finn", "Finn= ", "=Finn", "Finn", "")
  result = run_rows("1,Finn,a", "--analysts --same '{value}'")
  expect result.exit_code == 2 and result.stdout == ""
  expect result.stderr.contains("--same must be two names with one = between them")
}

test "a joined name that's on no row is shown as it was typed, wherever it's given" with scenarios {
  options = each(
    "--same ' F.  WELSH =Finn'",
    "--same 'Finn= F.  WELSH ' --analysts",
    "--same 'F.  WELSH=f. welsh'",
    "--same Finn=Gus --same 'Ann=F.  WELSH' --same 'F.  WELSH=Finn'",
  )
  expect run_rows("1,Finn,a 1,Ann,a 2,Gus,", options)
    == refusal("--same names \"F.  WELSH\", who is on no row of labels.csv")
}

test "only the analysts' column can give a joined name a row" with scenarios {
  name = each("analyst", "S1", "a")
  expect run_rows("S1,Finn,a", "--same Finn={name}")
    == refusal("--same names \"{name}\", who is on no row of labels.csv")
}

const support_scale = codebook_of("support,ordered,oppose; neutral; support")

const two_finns = """
  submission,analyst,support
  S1,Ann,oppose
  S1,Finn,neutral
  S2,Bob,neutral
  S2,Finn,support
  S3,Ann,oppose
  S3,F. Walsh,neutral
  S4,Bob,support
  S4,F. Walsh,support
  S5,Ann,oppose
  S5,Bob,oppose
  S6,Ann,support
  S6,Bob,support
  S7,F. Walsh,oppose
  """

// The report on those rows, without its section by analyst.
const two_finns_report = """
  7 submissions, with 6 read more than once.

  Question  Measure  Compared  Alpha  Result
  support   ordinal         6  0.705  weak
  0 of 1 question passed, with an alpha of at least 0.800.

  support: alpha is exactly 79/112.
    Confused pair       Cost  Alpha if merged        Seen in
    oppose / neutral   0.178  0.685 (wouldn't pass)  S1, S3
    neutral / support  0.116  0.312 (wouldn't pass)  S2

  Submissions to discuss together, costliest first:
    S2 (cost 0.116)
      support: Bob [neutral], Finn [support]
    S1 (cost 0.089)
      support: Ann [oppose], Finn [neutral]
    S3 (cost 0.089)
      support: Ann [oppose], F. Walsh [neutral]

  """

test "joined names have one row, which is worked out from all of their labels" with scenarios {
  section = """
    support, by analyst:
      Analyst  Labelled  Compared  Differed  Left  Alpha without           Habit
      Finn            5         4         3     2  1.000 (would pass)      higher 3, lower 0
      Ann             4         4         2     2  0.000 (wouldn't pass)   higher 0, lower 2
      Bob             4         4         1     2  -0.500 (wouldn't pass)  higher 0, lower 1

    """
  expect run_files(support_scale, two_finns, "--analysts --same 'Finn=F. Walsh'")
    == CommandResult { exit_code: 1, stdout: "{two_finns_report}\n{section}" }
}

test "joining a name to itself changes nothing" with scenarios {
  section = """
    support, by analyst:
      Analyst   Labelled  Compared  Differed  Left  Alpha without           Habit
      Finn             2         2         2     4  0.900 (would pass)      higher 2, lower 0
      Ann              4         4         2     2  0.000 (wouldn't pass)   higher 0, lower 2
      F. Walsh         3         2         1     4  0.708 (wouldn't pass)   higher 1, lower 0
      Bob              4         4         1     2  -0.500 (wouldn't pass)  higher 0, lower 1

    """
  expect run_files(support_scale, two_finns, "--analysts --same Finn=FINN")
    == CommandResult { exit_code: 1, stdout: "{two_finns_report}\n{section}" }
}

test "a join can link two teams, check a lone label, or add up those never compared"
    with scenarios {
  book = codebook_of("submitter,unordered,individual; business; NGO")
  rows = """
    submission,analyst,submitter
    S1,Ann Lee,individual
    S1,Bob,individual
    S2,Ann Lee,business
    S2,Bob,individual
    S3,Di,NGO
    S3,A. Lee,NGO
    S4,Di,individual
    S4,A. Lee,business
    S5,Gus,NGO
    S6,Robert,business
    S7,G. Hall,individual
    """
  stdout = """
    7 submissions, with 4 read more than once.

    Question   Measure  Compared  Alpha  Result
    submitter  nominal         4  0.300  weak
    0 of 1 question passed, with an alpha of at least 0.800.

    submitter: alpha is exactly 3/10.
      Confused pair           Cost  Alpha if merged     Seen in
      individual / business  0.700  1.000 (would pass)  S2, S4

    Submissions to discuss together, costliest first:
      S2 (cost 0.350)
        submitter: Ann Lee [business], Bob [individual]
      S4 (cost 0.350)
        submitter: Di [individual], A. Lee [business]

    submitter, by analyst:
      Analyst  Labelled  Compared  Differed  Left  Alpha without              Habit
      Ann Lee         4         4         2     0  undefined (wouldn't pass)  business instead of individual (2)
      Bob             3         2         1     2  0.400 (wouldn't pass)      individual instead of business (1)
      Di              2         2         1     2  0.000 (wouldn't pass)      individual instead of business (1)
      Never compared: Gus (2 labels).

    """
  options = "--analysts --same 'A. Lee=Ann Lee' --same Bob=Robert --same 'G. Hall=Gus'"
  expect run_files(book, rows, options) == CommandResult { exit_code: 1, stdout }
}

test "joins link up, and the spelling comes from the first row under any name" with scenarios {
  book = codebook_of("topics,multiple,rent; bonds; pets")
  rows = """
    submission,analyst,topics
    S1,Z. Ng,
    S2,Bob,rent
    S2,Zoe,rent; bonds
    S3,Bob,pets; rent
    S3,Zoe Ng,bonds; rent
    S4,Bob,pets
    S4,Zoe,pets
    """
  stdout = """
    4 submissions, with 3 read more than once.

    Question  Measure  Compared  Alpha  Result
    topics    MASI            3  0.300  weak
    0 of 1 question passed, with an alpha of at least 0.800.

    topics: alpha is exactly 3/10.
      Confused pair   Cost  Alpha if merged        Seen in
      bonds / pets   0.400  0.583 (wouldn't pass)  S3
      rent / bonds   0.300  0.642 (wouldn't pass)  S2

    Submissions to discuss together, costliest first:
      S3 (cost 0.400)
        topics: Bob [rent; pets], Zoe Ng [rent; bonds]
      S2 (cost 0.300)
        topics: Bob [rent], Zoe [rent; bonds]

    topics, by analyst:
      Analyst  Labelled  Compared  Differed  Left  Alpha without              Habit
      Z. Ng           3         3         2     0  undefined (wouldn't pass)  adds bonds (2), omits pets (1)
      Bob             3         3         2     0  undefined (wouldn't pass)  adds pets (1), omits bonds (2)

    """
  options = "--analysts --same 'zoe = ZOE  NG' --same 'z. ng=Zoe Ng'"
  expect run_files(book, rows, options) == CommandResult { exit_code: 1, stdout }
}

test "without --analysts, --same changes nothing in the report, and is still checked"
    with scenarios {
  expect run_files(support_scale, two_finns, "--same 'F. Walsh=Finn'")
    == CommandResult { exit_code: 1, stdout: two_finns_report }
  expect run_files(support_scale, two_finns, "--same 'Finn=F. Welsh'")
    == refusal("--same names \"F. Welsh\", who is on no row of labels.csv")
}

test "joins change no score, and a joined analyst's Labelled is the sum of their names'" (
  seeds: (u64, u64),
) with scenarios {
  var drawn = Consultation(Drawn.busy(seeds.0, most_readers: 3), :few)
  joins = drawn.vary_names(seeds.1)
  (book, rows) = (drawn.codebook(), drawn.labels())
  expect run_files(book, rows, joins) == run_files(book, rows)

  options = "--analysts --top 99"
  apart = labelled_in(run_files(book, rows, options).stdout)
  joined = labelled_in(run_files(book, rows, "{options} {joins}").stdout)
  var sums = Map<Text, Int>()
  for (analyst, count) in apart { sums.get_or_insert(analyst, 0) += count }
  expect joined.sorted() == sums.map((analyst, count) => (analyst, count)).sorted()
}

// Each count of labels in the sections by analyst, such as ("q0 a3", 2) for the name A3-1.
fn labelled_in(report: Str) -> List<(Text, Int)> {
  var found = List<(Text, Int)>()
  for section in report.split_text("\n\n") {
    (question, some(body)) = section.cut_text(", by analyst:\n") else continue
    words = body.cut_text("Teams").0.lower_ascii().words().map(word => Text(word))
    for at, word in words {
      if not word.starts_with("a") or not word.has('-') { continue }
      count = words[at + 1].trim_prefix("(").to_int() else panic("a count follows each name")
      found.push(("{question} {word.cut('-').0}", count))
    }
  }

  found
}

fn ditto_refusal(file: Str, line: Int, column: Int) -> CommandResult {
  refusal(
    "{file}, line {line}: the quote that opens column {column} runs on into another row: ditto marks have to be written out"
  )
}

test "ditto marks can't hide a row that's a comma short" with scenarios {
  rows = """
    submission,analyst,support,note
    S1,Ann,oppose,
    S1,Ben,oppose,
    S2,Ann,support,
    S2,Ben,support,late
    S3,Ann,oppose,"
    S3,Ben,support
    S4,Cy,,"

    """
  expect run_files(support_scale, rows) == ditto_refusal("labels.csv", 6, 4)
}

test "ditto marks can't give one analyst another's label" with scenarios {
  rows = """
    submission,analyst,note,support
    S1,Ann,,oppose
    S1,Ben,,oppose
    S2,Ben,,support
    S2,Ann,",
    S3,Cy,",support

    """
  expect run_files(support_scale, rows) == ditto_refusal("labels.csv", 5, 3)
}

test "ditto marks can't hide a question whose kind is mistyped" with scenarios {
  book = "question,kind,categories,note\na,unordered,x;y,\"\nb,nominal,x;y,\"\n"
  rows = "submission,analyst,a,b\nS1,Ann,x,x\nS1,Ben,x,y\nS2,Ann,y,x\nS2,Ben,y,y\n"
  expect run_files(book, rows) == ditto_refusal("codebook.csv", 2, 4)
}

test "a ditto mark that a spreadsheet saved isn't taken as an id" with scenarios {
  rows = "S1,Ann,oppose\n\"\"\"\",Ben,support\nS2,Ann,oppose\nS2,Ben,oppose\nS3,Ann,support\nS3,Ben,support\n"
  expect run_files(support_scale, "submission,analyst,support\n{rows}")
    == refusal("labels.csv, line 3: the submission is \", which has no letter or digit")
}

test "signs can be categories, and notes can have commas, line breaks and a saved ditto mark"
    with scenarios {
  rows = """
    submission,analyst,tone,note
    #1,Ия,-,"Arrived late.
    See the letter,"
    #1,Ben,-,"
    Long, and unsigned
    "
    3,Ия,+,"\"\""
    3,Ben,+,", and so on,"
    3.0,Ben,0,

    """
  stdout = """
    3 submissions, with 2 read more than once.
    Not in the codebook, so not scored: note.

    Question  Measure  Compared  Alpha  Result
    tone      ordinal         2  1.000  passed
    1 of 1 question passed, with an alpha of at least 0.800.

    tone: alpha is exactly 1.

    There are no disagreements to discuss.

    """
  expect run_files(codebook_of("tone,ordered,-; 0; +"), rows)
    == CommandResult { exit_code: 0, stdout }
}

test "a curly apostrophe doesn't make a second analyst" with scenarios {
  rows =
    "S1,O'Brien,oppose\nS1,O\u{2019}Brien,oppose\nS2,O'Brien,support\nS2,O\u{2019}Brien,support\n"
  expect run_files(support_scale, "submission,analyst,support\n{rows}")
    == refusal("labels.csv, line 3: O\u{2019}Brien already labelled S1, on line 2")
}

test "ids, analysts, categories and --same match in any style, and are shown as typed"
    with scenarios {
  rows = """
    submission,analyst,support
    S-1,O'Brien,yes
    S\u{2011}1,Ben,don\u{2019}t know
    S-2,O\u{2019}Brien,don't know
    S\u{2013}2,Ben,don\u{2019}t know
    S-3,Pat,yes
    S-3,Ben,yes
    S1,Ben,yes

    """
  stdout = """
    4 submissions, with 3 read more than once.

    Question  Measure  Compared  Alpha  Result
    support   nominal         3  0.444  weak
    0 of 1 question passed, with an alpha of at least 0.800.

    support: alpha is exactly 4/9.
      Confused pair      Cost  Alpha if merged            Seen in
      yes / don't know  0.555  undefined (wouldn't pass)  S-1

    Submissions to discuss together, costliest first:
      S-1 (cost 0.555)
        support: O'Brien [yes], Ben [don't know]

    support, by analyst:
      Analyst  Labelled  Compared  Differed  Left  Alpha without              Habit
      O'Brien         3         3         1     0  undefined (wouldn't pass)  yes instead of don't know (1)
      Ben             4         3         1     0  undefined (wouldn't pass)  don't know instead of yes (1)

    """
  book = codebook_of("support,unordered,yes; don't know")
  expect run_files(book, rows, "--analysts --same O\u{2018}Brien=Pat")
    == CommandResult { exit_code: 1, stdout }
}

const apostrophes: List<Text> = ["'", "\u{2018}", "\u{2019}"]

const hyphens: List<Text> = [
  "-",
  "\u{2010}",
  "\u{2011}",
  "\u{2012}",
  "\u{2013}",
  "\u{2014}",
  "\u{2212}",
]

// Puts an apostrophe and a hyphen before each digit, and so in each of the model's names. With no
// seed, they're all plain.
fn punctuated(text: Str, seed: u64?) -> Text {
  var rng = random.new(seed else 0), typed = ""
  for char in text.chars {
    if char.is_digit() and seed is none { typed += "'-" }
    if char.is_digit() and seed is not none {
      typed += apostrophes[rng.below(apostrophes.size)] + hyphens[rng.below(hyphens.size)]
    }

    typed.push_char(char)
  }

  typed
}

fn run_punctuated(drawn: Consultation, joins: Str, seed: u64?) -> CommandResult {
  (book, rows) = (punctuated(drawn.codebook(), seed), punctuated(drawn.labels(), seed))
  options = punctuated(joins, seed).words().map(word => "\"{word}\"").join(" ")
  run_files(book, rows, "--analysts --threshold 0.3 {options}")
}

test "the style of an apostrophe or a hyphen changes only spellings, in any kind of name" (
  seeds: (u64, u64, u64),
) with scenarios {
  var drawn = Consultation(Drawn.busy(seeds.0, most_readers: 3), :few)
  joins = drawn.vary_names(seeds.1)
  plain = run_punctuated(drawn, joins, none)
  var styled = run_punctuated(drawn, joins, seeds.2)
  for style in apostrophes { styled.stdout = styled.stdout.replace(style, "'") }
  for style in hyphens { styled.stdout = styled.stdout.replace(style, "-") }
  expect plain.exit_code <= 1 and styled == plain
}

test "a stray quote's own line is named, when it runs on to a good row's quote" with scenarios {
  rows = """
    submission,analyst,support,note
    S1,Ann,oppose,late
    S1,Ben,oppose,"
    S2,Ann,support,
    S2,Ben,support,
    S3,Ann,oppose,"late, and unsigned"

    """
  expect run_files(support_scale, rows) == refusal(
    "labels.csv, line 6: there's text after a cell's closing quote, and that cell opened on line 3"
  )
}
