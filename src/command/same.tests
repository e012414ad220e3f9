// Counting two names as one analyst, with --same.
import server/scenarios { CommandResult }
import ../main { codebook_of, refusal, run_files, run_rows, support_scale }
import ../model_report { Consultation, Drawn }

const two_finns = """
  submission,analyst,support
  S1,Ann,oppose
  S1,Finn,neutral
  S2,Bob,neutral
  S2,Finn,support
  S3,Ann,oppose
  S3,F. Walsh,neutral
  S4,Bob,support
  S4,F. Walsh,support
  S5,Ann,oppose
  S5,Bob,oppose
  S6,Ann,support
  S6,Bob,support
  S7,F. Walsh,oppose
  """

// The report on those rows, without its section by analyst.
const two_finns_report = """
  7 submissions, with 6 read more than once.

  Question  Measure  Compared  Alpha  Result
  support   ordinal         6  0.705  weak
  0 of 1 question passed, with an alpha of at least 0.800.

  support: alpha is exactly 79/112.
    Confused pair       Cost  Alpha if merged        Seen in
    oppose / neutral   0.178  0.685 (wouldn't pass)  S1, S3
    neutral / support  0.116  0.312 (wouldn't pass)  S2

  Submissions to discuss together, costliest first:
    S2 (cost 0.116)
      support: Bob [neutral], Finn [support]
    S1 (cost 0.089)
      support: Ann [oppose], Finn [neutral]
    S3 (cost 0.089)
      support: Ann [oppose], F. Walsh [neutral]

  """

test "joined names have one row, which is worked out from all of their labels" with scenarios {
  section = """
    support, by analyst:
      Analyst  Labelled  Compared  Differed  Left  Alpha without           Habit
      Finn            5         4         3     2  1.000 (would pass)      higher 3, lower 0
      Ann             4         4         2     2  0.000 (wouldn't pass)   higher 0, lower 2
      Bob             4         4         1     2  -0.500 (wouldn't pass)  higher 0, lower 1

    """
  expect run_files(support_scale, two_finns, "--analysts --same 'Finn=F. Walsh'")
    == CommandResult { exit_code: 1, stdout: "{two_finns_report}\n{section}" }
}

test "joining a name to itself changes nothing" with scenarios {
  section = """
    support, by analyst:
      Analyst   Labelled  Compared  Differed  Left  Alpha without           Habit
      Finn             2         2         2     4  0.900 (would pass)      higher 2, lower 0
      Ann              4         4         2     2  0.000 (wouldn't pass)   higher 0, lower 2
      F. Walsh         3         2         1     4  0.708 (wouldn't pass)   higher 1, lower 0
      Bob              4         4         1     2  -0.500 (wouldn't pass)  higher 0, lower 1

    """
  expect run_files(support_scale, two_finns, "--analysts --same Finn=FINN")
    == CommandResult { exit_code: 1, stdout: "{two_finns_report}\n{section}" }
}

test "without --analysts, --same changes nothing in the report, and is still checked"
    with scenarios {
  expect run_files(support_scale, two_finns, "--same 'F. Walsh=Finn'")
    == CommandResult { exit_code: 1, stdout: two_finns_report }
  expect run_files(support_scale, two_finns, "--same 'Finn=F. Welsh'")
    == refusal("--same names \"F. Welsh\", who is on no row of labels.csv")
}

test "a join can link two teams, check a lone label, or add up those never compared"
    with scenarios {
  book = codebook_of("submitter,unordered,individual; business; NGO")
  rows = """
    submission,analyst,submitter
    S1,Ann Lee,individual
    S1,Bob,individual
    S2,Ann Lee,business
    S2,Bob,individual
    S3,Di,NGO
    S3,A. Lee,NGO
    S4,Di,individual
    S4,A. Lee,business
    S5,Gus,NGO
    S6,Robert,business
    S7,G. Hall,individual
    """
  stdout = """
    7 submissions, with 4 read more than once.

    Question   Measure  Compared  Alpha  Result
    submitter  nominal         4  0.300  weak
    0 of 1 question passed, with an alpha of at least 0.800.

    submitter: alpha is exactly 3/10.
      Confused pair           Cost  Alpha if merged     Seen in
      individual / business  0.700  1.000 (would pass)  S2, S4

    Submissions to discuss together, costliest first:
      S2 (cost 0.350)
        submitter: Ann Lee [business], Bob [individual]
      S4 (cost 0.350)
        submitter: Di [individual], A. Lee [business]

    submitter, by analyst:
      Analyst  Labelled  Compared  Differed  Left  Alpha without              Habit
      Ann Lee         4         4         2     0  undefined (wouldn't pass)  business instead of individual (2)
      Bob             3         2         1     2  0.400 (wouldn't pass)      individual instead of business (1)
      Di              2         2         1     2  0.000 (wouldn't pass)      individual instead of business (1)
      Never compared: Gus (2 labels).

    """
  options = "--analysts --same 'A. Lee=Ann Lee' --same Bob=Robert --same 'G. Hall=Gus'"
  expect run_files(book, rows, options) == CommandResult { exit_code: 1, stdout }
}

test "joins link up, and the spelling comes from the first row under any name" with scenarios {
  book = codebook_of("topics,multiple,rent; bonds; pets")
  rows = """
    submission,analyst,topics
    S1,Z. Ng,
    S2,Bob,rent
    S2,Zoe,rent; bonds
    S3,Bob,pets; rent
    S3,Zoe Ng,bonds; rent
    S4,Bob,pets
    S4,Zoe,pets
    """
  stdout = """
    4 submissions, with 3 read more than once.

    Question  Measure  Compared  Alpha  Result
    topics    MASI            3  0.300  weak
    0 of 1 question passed, with an alpha of at least 0.800.

    topics: alpha is exactly 3/10.
      Confused pair   Cost  Alpha if merged        Seen in
      bonds / pets   0.400  0.583 (wouldn't pass)  S3
      rent / bonds   0.300  0.642 (wouldn't pass)  S2

    Submissions to discuss together, costliest first:
      S3 (cost 0.400)
        topics: Bob [rent; pets], Zoe Ng [rent; bonds]
      S2 (cost 0.300)
        topics: Bob [rent], Zoe [rent; bonds]

    topics, by analyst:
      Analyst  Labelled  Compared  Differed  Left  Alpha without              Habit
      Z. Ng           3         3         2     0  undefined (wouldn't pass)  adds bonds (2), omits pets (1)
      Bob             3         3         2     0  undefined (wouldn't pass)  adds pets (1), omits bonds (2)

    """
  options = "--analysts --same 'zoe = ZOE  NG' --same 'z. ng=Zoe Ng'"
  expect run_files(book, rows, options) == CommandResult { exit_code: 1, stdout }
}

test "joins change no score, and a joined analyst's Labelled is the sum of their names'" (
  seeds: (u64, u64),
) with scenarios {
  var drawn = Consultation(Drawn.busy(seeds.0, most_readers: 3), :few)
  joins = drawn.vary_names(seeds.1)
  (book, rows) = (drawn.codebook(), drawn.labels())
  expect run_files(book, rows, joins) == run_files(book, rows)

  options = "--analysts --top 99"
  apart = labelled_in(run_files(book, rows, options).stdout)
  joined = labelled_in(run_files(book, rows, "{options} {joins}").stdout)
  var sums = Map<Text, Int>()
  for (analyst, count) in apart { sums.get_or_insert(analyst, 0) += count }
  expect joined.sorted() == sums.map((analyst, count) => (analyst, count)).sorted()
}

// Each count of labels in the sections by analyst, such as ("q0 a3", 2) for the name A3-1.
fn labelled_in(report: Str) -> List<(Text, Int)> {
  var found = List<(Text, Int)>()
  for section in report.split_text("\n\n") {
    (question, some(body)) = section.cut_text(", by analyst:\n") else continue
    words = body.cut_text("Teams").0.lower_ascii().words().map(word => Text(word))
    for at, word in words {
      if not word.starts_with("a") or not word.has('-') { continue }
      count = words[at + 1].trim_prefix("(").to_int() else panic("a count follows each name")
      found.push(("{question} {word.cut('-').0}", count))
    }
  }

  found
}

test "--same can't have an analyst compared with themselves, even through a third name"
    with scenarios {
  rows = "1,Ann,a 1,Bo,a 2,Ann,b 2,Bo,b 3,Cy,a"
  expect run_rows(rows).exit_code == 0
  for options in ["--same Ann=Bo", "--same Ann=Cy --same Bo=Cy --analysts"] {
    expect run_rows(rows, options) == refusal(
      "labels.csv, line 3: Bo already labelled 1, on line 2, as Ann, since --same joins those names"
    )
  }
}

test "a --same that isn't two names with one = between them is refused" with scenarios {
  value = each("Finn=F. Walsh=Finn", "Finn= ", "=Finn", "Finn", "")
  result = run_rows("1,Finn,a", "--analysts --same '{value}'")
  expect result.exit_code == 2 and result.stdout == ""
  expect result.stderr.contains("--same must be two names with one = between them")
}

test "a joined name that's on no row is shown as it was typed, wherever it's given" with scenarios {
  options = each(
    "--same ' F.  WELSH =Finn'",
    "--same 'Finn= F.  WELSH ' --analysts",
    "--same 'F.  WELSH=f. welsh'",
    "--same Finn=Gus --same 'Ann=F.  WELSH' --same 'F.  WELSH=Finn'",
  )
  expect run_rows("1,Finn,a 1,Ann,a 2,Gus,", options)
    == refusal("--same names \"F.  WELSH\", who is on no row of labels.csv")
}

test "only the analysts' column can give a joined name a row" with scenarios {
  name = each("analyst", "S1", "a")
  expect run_rows("S1,Finn,a", "--same Finn={name}")
    == refusal("--same names \"{name}\", who is on no row of labels.csv")
}
