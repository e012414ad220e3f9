// How names are matched and shown. Their spelling mustn't change a result, or forge a line.
import random
import server/scenarios { CommandResult }
import ../main {
  codebook_of, example_codebook, example_labels, example_report, one_question, refusal, run_files,
  run_rows, support_scale,
}
import ../model_report { Consultation, Drawn }

test "renaming or swapping analysts changes only their names in the report" with scenarios {
  expect run_files(example_codebook, with_new_names(example_labels)).stdout
    == with_new_names(example_report)
}

fn with_new_names(text: [u8]) -> Text {
  text.utf8_lossy().replace("Aroha", "Zoë").replace("Chen", "Aroha").replace("Ben", "Chen")
}

test "renaming analysts changes only the names in their sections" (seed: u64) with scenarios {
  drawn = Consultation(Drawn.busy(seed, most_readers: 3), :few)
  (book, rows) = (drawn.codebook(), drawn.labels())
  first = with_reversed_names(run_files(book, rows, "--analysts").stdout)
  second = run_files(book, with_reversed_names(rows), "--analysts").stdout
  expect first.words().list() == second.words().list()
}

// Gives the model's analysts names that sort the other way. Their numbers are all below 20.
fn with_reversed_names(take text: Text) -> Text {
  for who in reverse 0..20 {
    text = text.replace("A{who}", "Name-{99 - who}").replace("a{who}", "name-{99 - who}")
  }

  text
}

test "a doubled space or an invisible mark doesn't make a new analyst or submission"
    with scenarios {
  expect run_files(one_question, "submission,analyst,q\n1,Ann Lee,a\n1,Ann  Lee,a\n")
    == refusal("labels.csv, line 3: Ann  Lee already labelled 1, on line 2")

  // A byte-order mark ends up here when one file is added to the end of another.
  result = run_rows("1,Ann,a 1,Bo,a 2,Ann,b 2,Bo,b 3,Ann,a \u{feff}3,Bo,b")
  expect result.exit_code == 1 and result.stdout.contains("q: alpha is exactly 4/9.\n")
}

test "a curly apostrophe doesn't make a second analyst" with scenarios {
  rows =
    "S1,O'Brien,oppose\nS1,O\u{2019}Brien,oppose\nS2,O'Brien,support\nS2,O\u{2019}Brien,support\n"
  expect run_files(support_scale, "submission,analyst,support\n{rows}")
    == refusal("labels.csv, line 3: O\u{2019}Brien already labelled S1, on line 2")
}

test "ids, analysts, categories and --same match in any style, and are shown as typed"
    with scenarios {
  rows = """
    submission,analyst,support
    S-1,O'Brien,yes
    S\u{2011}1,Ben,don\u{2019}t know
    S-2,O\u{2019}Brien,don't know
    S\u{2013}2,Ben,don\u{2019}t know
    S-3,Pat,yes
    S-3,Ben,yes
    S1,Ben,yes

    """
  stdout = """
    4 submissions, with 3 read more than once.

    Question  Measure  Compared  Alpha  Result
    support   nominal         3  0.444  weak
    0 of 1 question passed, with an alpha of at least 0.800.

    support: alpha is exactly 4/9.
      Confused pair      Cost  Alpha if merged            Seen in
      yes / don't know  0.555  undefined (wouldn't pass)  S-1

    Submissions to discuss together, costliest first:
      S-1 (cost 0.555)
        support: O'Brien [yes], Ben [don't know]

    support, by analyst:
      Analyst  Labelled  Compared  Differed  Left  Alpha without              Habit
      O'Brien         3         3         1     0  undefined (wouldn't pass)  yes instead of don't know (1)
      Ben             4         3         1     0  undefined (wouldn't pass)  don't know instead of yes (1)

    """
  book = codebook_of("support,unordered,yes; don't know")
  expect run_files(book, rows, "--analysts --same O\u{2018}Brien=Pat")
    == CommandResult { exit_code: 1, stdout }
}

const apostrophes: List<Text> = ["'", "\u{2018}", "\u{2019}"]

const hyphens: List<Text> = [
  "-",
  "\u{2010}",
  "\u{2011}",
  "\u{2012}",
  "\u{2013}",
  "\u{2014}",
  "\u{2212}",
]

// Puts an apostrophe and a hyphen before each digit, and so in each of the model's names. With no
// seed, they're all plain.
fn punctuated(text: Str, seed: u64?) -> Text {
  var rng = random.new(seed else 0), typed = ""
  for char in text.chars {
    if char.is_digit() and seed is none { typed += "'-" }
    if char.is_digit() and seed is not none {
      typed += apostrophes[rng.below(apostrophes.size)] + hyphens[rng.below(hyphens.size)]
    }

    typed.push_char(char)
  }

  typed
}

fn run_punctuated(drawn: Consultation, joins: Str, seed: u64?) -> CommandResult {
  (book, rows) = (punctuated(drawn.codebook(), seed), punctuated(drawn.labels(), seed))
  options = punctuated(joins, seed).words().map(word => "\"{word}\"").join(" ")
  run_files(book, rows, "--analysts --threshold 0.3 {options}")
}

test "the style of an apostrophe or a hyphen changes only spellings, in any kind of name" (
  seeds: (u64, u64, u64),
) with scenarios {
  var drawn = Consultation(Drawn.busy(seeds.0, most_readers: 3), :few)
  joins = drawn.vary_names(seeds.1)
  plain = run_punctuated(drawn, joins, none)
  var styled = run_punctuated(drawn, joins, seeds.2)
  for style in apostrophes { styled.stdout = styled.stdout.replace(style, "'") }
  for style in hyphens { styled.stdout = styled.stdout.replace(style, "-") }
  expect plain.exit_code <= 1 and styled == plain
}

// The report on rows that answer the question "q#", with a suffix in place of each #.
fn report_with_suffix(rows: Str, suffix: Str, options: Str = "") -> Text {
  book = codebook_of("\"q#\",unordered,\"a#;b\"").replace("#", suffix)
  run_files(book, "submission,analyst,\"q#\"\n{rows}".replace("#", suffix), options).stdout
}

// Rows in which a category, a submission and an analyst all end with #.
const one_dispute = "\"1#\",\"Ann#\",\"a#\"\n\"1#\",Bo,b\n"

test "the report shows all of a long name" with scenarios {
  suffix = "-committee".repeat(100)

  // Only the widths of the tables' columns change.
  expect report_with_suffix(one_dispute, suffix).words().list()
    == report_with_suffix(one_dispute, "~").replace("~", suffix).words().list()
}

test "no name from the files can put an escape code or a false line in the report" with scenarios {
  (odd, shown) = ("\x1b[2J\nx", "\u{fffd}[2J\u{fffd}x")
  expect report_with_suffix(one_dispute, odd) == report_with_suffix(one_dispute, shown)
  expect report_with_suffix(one_dispute, odd)
    .contains("    q{shown}: Ann{shown} [a{shown}], Bo [b]\n")
}

test "no name can put an escape code or a false line in a section by analyst" with scenarios {
  rows = "1,\"Ann#\",\"a#\"\n1,Bo,b\n2,Cy,b\n2,\"Di#\",b\n3,\"Gus#\",b\n"
  options = "--analysts --top 2"
  expect report_with_suffix(rows, "\x1b[2J\nx", options)
    == report_with_suffix(rows, "\u{fffd}[2J\u{fffd}x", options)

  // The suffix is in a heading, a row, two habits, a lone analyst and two teams.
  expect report_with_suffix(rows, "~", options).split_text("\n\n").last()?.count("~") == 7
}

test "an unscored column is named, without its escape codes" with scenarios {
  result = run_files(one_question, "submission,analyst,q,\x1b[2Jnotes\n")
  expect result.stdout.contains("not scored: \u{fffd}[2Jnotes.\n")
}
