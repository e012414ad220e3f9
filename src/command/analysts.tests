// The sections that --analysts adds.
import server/scenarios { CommandResult }
import ../main { codebook_of, refusal, run_files }
import ../model_report { Consultation, Drawn }

test "an analyst who reads a scale high comes first" with scenarios {
  book = codebook_of("support,ordered,strongly oppose; oppose; neutral; support; strongly support")
  rows = """
    submission,analyst,support
    S1,Ann,oppose
    S1,Bob,oppose
    S2,Ann,support
    S2,Cy,support
    S3,Bob,neutral
    S3,Cy,neutral
    S4,Ann,strongly oppose
    S4,Bob,oppose
    S5,Ann,oppose
    S5,Finn,neutral
    S6,Bob,neutral
    S6,Finn,support
    S7,Cy,oppose
    S7,Finn,support
    S8,Finn,strongly support
    S8,Cy,strongly support
    S9,Finn,support
    S10,Ann,neutral
    """
  stdout = """
    10 submissions, with 8 read more than once.

    Question  Measure  Compared  Alpha  Result
    support   ordinal         8  0.655  weak
    0 of 1 question passed, with an alpha of at least 0.800.

    support: alpha is exactly 2233/3408.
      Confused pair              Cost  Alpha if merged        Seen in
      oppose / support          0.212  not neighbours         S7
      oppose / neutral          0.059  0.626 (wouldn't pass)  S5
      neutral / support         0.046  0.695 (wouldn't pass)  S6
      strongly oppose / oppose  0.026  0.633 (wouldn't pass)  S4

    Submissions to discuss together, costliest first:
      S7 (cost 0.212)
        support: Cy [oppose], Finn [support]
      S5 (cost 0.059)
        support: Ann [oppose], Finn [neutral]
      S6 (cost 0.046)
        support: Bob [neutral], Finn [support]
      S4 (cost 0.026)
        support: Ann [strongly oppose], Bob [oppose]

    support, by analyst:
      Analyst  Labelled  Compared  Differed  Left  Alpha without          Habit
      Finn            5         4         3     4  0.910 (would pass)     higher 3, lower 0
      Ann             5         4         2     4  0.405 (wouldn't pass)  higher 0, lower 2
      Bob             4         4         2     4  0.674 (wouldn't pass)  higher 1, lower 1
      Cy              4         4         1     4  0.580 (wouldn't pass)  higher 0, lower 1

    """
  expect run_files(book, rows, "--analysts") == CommandResult { exit_code: 1, stdout }
}

test "habits are swaps for one category, and additions and omissions for several" with scenarios {
  book = """
    question,kind,categories
    submitter,unordered,individual; business; government
    topics,multiple,rent; bonds; repairs; pets
    """
  rows = """
    submission,analyst,submitter,topics
    S1,Ann,individual,rent
    S1,Bob,individual,rent
    S1,Cy,business,rent; bonds
    S2,Ann,government,repairs; pets
    S2,Cy,government,repairs
    S3,Bob,business,bonds
    S3,Cy,business,bonds
    S4,Ann,government,pets; rent
    S4,Bob,business,pets; rent
    S5,Ann,individual,repairs
    S5,Bob,individual,repairs
    """
  stdout = """
    5 submissions, with 5 read more than once.

    Question   Measure  Compared  Alpha  Result
    submitter  nominal         5  0.500  weak
    topics     MASI            5  0.702  weak
    0 of 2 questions passed, with an alpha of at least 0.800.

    submitter: alpha is exactly 1/2.
      Confused pair           Cost  Alpha if merged        Seen in
      individual / business  0.250  0.583 (wouldn't pass)  S1
      business / government  0.250  0.642 (wouldn't pass)  S4

    topics: alpha is exactly 71/101.
      Confused pair    Cost  Alpha if merged     Seen in
      rent / bonds    0.148  0.817 (would pass)  S1
      repairs / pets  0.148  0.835 (would pass)  S2

    Submissions to discuss together, costliest first:
      S1 (cost 0.398)
        submitter: Ann [individual], Bob [individual], Cy [business]
        topics: Ann [rent], Bob [rent], Cy [rent; bonds]
      S4 (cost 0.250)
        submitter: Ann [government], Bob [business]
      S2 (cost 0.148)
        topics: Ann [repairs; pets], Cy [repairs]

    submitter, by analyst:
      Analyst  Labelled  Compared  Differed  Left  Alpha without          Habit
      Ann             4         4         2     2  0.000 (wouldn't pass)  individual instead of business (1)
      Bob             4         4         2     2  0.400 (wouldn't pass)  individual instead of business (1)
      Cy              3         3         1     3  0.444 (wouldn't pass)  business instead of individual (2)

    topics, by analyst:
      Analyst  Labelled  Compared  Differed  Left  Alpha without          Habit
      Cy              3         3         2     3  1.000 (would pass)     adds bonds (2), omits pets (1)
      Ann             4         4         2     2  0.500 (wouldn't pass)  adds pets (1), omits bonds (1)
      Bob             4         4         1     2  0.250 (wouldn't pass)  omits bonds (1)

    """
  expect run_files(book, rows, "--analysts") == CommandResult { exit_code: 1, stdout }
}

test "a blank isn't a label, and teams go by each question's own labels" with scenarios {
  book = """
    question,kind,categories
    stance,unordered,for; against
    topics,multiple,rent; bonds
    late,unordered,yes; no
    """
  rows = """
    submission,analyst,stance,topics,late
    S1,Ann,for,rent,
    S2,Di,against,bonds,
    S3,Gus,for,,
    S1,Bob,for,rent,
    S2,Cy,against,bonds,
    S4,Bob,for,rent,
    S4,Cy,,rent,
    S5,Gus,against,,
    S5,Hal,,rent,
    S6,Ann,against,bonds,
    S6,Ed,against,bonds,
    """
  stdout = """
    6 submissions, with 5 read more than once.

    Question  Measure  Compared      Alpha  Result
    late      nominal         0  undefined  not passed
    stance    nominal         3      1.000  passed
    topics    MASI            4      1.000  passed
    2 of 3 questions passed, with an alpha of at least 0.800.

    late: alpha is undefined, as no submission has labels from two analysts.

    stance: alpha is exactly 1.

    topics: alpha is exactly 1.

    There are no disagreements to discuss.

    late, by analyst:
      No labels.

    stance, by analyst:
      Analyst  Labelled  Compared  Differed  Left  Alpha without              Habit
      Ann             2         2         0     1  undefined (wouldn't pass)
      Di              1         1         0     2  1.000 (would pass)
      Bob             2         1         0     2  undefined (wouldn't pass)
      Cy              1         1         0     2  1.000 (would pass)
      Ed              1         1         0     2  1.000 (would pass)
      Never compared: Gus (2 labels).
      Teams never compared with each other: [Ann; Bob; Ed], [Di; Cy].

    topics, by analyst:
      Analyst  Labelled  Compared  Differed  Left  Alpha without              Habit
      Ann             2         2         0     2  1.000 (would pass)
      Bob             2         2         0     2  undefined (wouldn't pass)
      Cy              2         2         0     2  1.000 (would pass)
      Di              1         1         0     3  1.000 (would pass)
      Ed              1         1         0     3  1.000 (would pass)
      Never compared: Hal (1 label).

    """
  expect run_files(book, rows, "--analysts") == CommandResult { exit_code: 1, stdout }
}

test "an undefined question, or one with nobody compared, still has its section" with scenarios {
  book = """
    question,kind,categories
    confidential,unordered,yes; no
    late,unordered,yes; no
    form,unordered,letter; email
    """
  rows = """
    submission,analyst,confidential,late,form
    S1,Lead,no,no,letter
    S1,Ann,no,no,
    S2,Lead,no,no,
    S2,Bob,yes,no,email
    S3,Lead,no,no,
    S3,Ann,no,no,
    S4,Lead,no,,email
    S4,Bob,no,,
    """
  stdout = """
    4 submissions, with 4 read more than once.

    Question      Measure  Compared      Alpha  Result
    late          nominal         3  undefined  not passed
    form          nominal         0  undefined  not passed
    confidential  nominal         4      0.000  weak
    0 of 3 questions passed, with an alpha of at least 0.800.

    late: alpha is undefined, as all of the labels compared are the same.

    form: alpha is undefined, as no submission has labels from two analysts.

    confidential: alpha is exactly 0.
      Confused pair   Cost  Alpha if merged            Seen in
      yes / no       1.000  undefined (wouldn't pass)  S2

    Submissions to discuss together, costliest first:
      S2 (cost 1.000)
        confidential: Lead [no], Bob [yes]

    late, by analyst:
      Analyst  Labelled  Compared  Differed  Left  Alpha without              Habit
      Lead            3         3         0     0  undefined (wouldn't pass)
      Ann             2         2         0     1  undefined (wouldn't pass)
      Bob             1         1         0     2  undefined (wouldn't pass)

    form, by analyst:
      Never compared: Lead (2 labels), Bob (1 label).

    confidential, by analyst:
      Analyst  Labelled  Compared  Differed  Left  Alpha without              Habit
      Bob             2         2         1     2  undefined (wouldn't pass)  yes instead of no (1)
      Lead            4         4         1     0  undefined (wouldn't pass)  no instead of yes (1)
      Ann             2         2         0     2  0.000 (wouldn't pass)

    """
  expect run_files(book, rows, "--analysts") == CommandResult { exit_code: 1, stdout }
}

test "--top cuts the analysts' table and nothing below it, and --threshold judges it"
    with scenarios {
  book = codebook_of("stance,unordered,for; against; unclear")
  rows = """
    submission,analyst,stance
    S1,Zoe,for
    S2,Mia Lee,against
    S1,Ann,for
    S2,ZOE,unclear
    S3,mia  lee,for
    S3,Ann,against
    S4,zoe,against
    S4,Bob,against
    S5,Bob,for
    S5,Ann,for
    S6,MIA LEE,unclear
    S6,Bob,unclear
    S7,Ann,against
    S7,Zoe,against
    S8,Gus,for
    S9,Cy,for
    S9,Di,for
    """
  stdout = """
    9 submissions, with 8 read more than once.

    Question  Measure  Compared  Alpha  Result
    stance    nominal         8  0.629  weak
    0 of 1 question passed, with an alpha of at least 0.667.

    stance: alpha is exactly 17/27.
      Confused pair       Cost  Alpha if merged        Seen in
      for / against      0.185  0.615 (wouldn't pass)  S3
      against / unclear  0.185  0.761 (would pass)     S2

    Submissions to discuss together, costliest first:
      S2 (cost 0.185)
        stance: Mia Lee [against], ZOE [unclear]
      S3 (cost 0.185)
        stance: mia  lee [for], Ann [against]

    stance, by analyst:
      Analyst  Labelled  Compared  Differed  Left  Alpha without          Habit
      Mia Lee         3         3         2     5  1.000 (would pass)     for instead of against (1)
      Zoe             4         4         1     4  0.588 (wouldn't pass)  unclear instead of against (1)
      Ann             4         4         1     4  0.666 (wouldn't pass)  against instead of for (1)
      ... and 3 more, which a higher --top shows.
      Never compared: Gus (1 label).
      Teams never compared with each other: [Zoe; Mia Lee; Ann; Bob], [Cy; Di].

    """
  expect run_files(book, rows, "--analysts --threshold 0.667 --top 3")
    == CommandResult { exit_code: 1, stdout }
}

test "an analyst's place and spelling come from their first row, even a blank one" with scenarios {
  book = codebook_of("stance,unordered,for; against")
  rows = """
    submission,analyst,stance
    S1,Cy,
    S2,bob,for
    S1,Ann,against
    S1,BOB,against
    S2,Ann,for
    S3,CY,for
    S3,Ann,for
    S4,Bob,against
    S4,cy,against
    """
  stdout = """
    4 submissions, with 4 read more than once.

    Question  Measure  Compared  Alpha  Result
    stance    nominal         4  1.000  passed
    1 of 1 question passed, with an alpha of at least 0.800.

    stance: alpha is exactly 1.

    There are no disagreements to discuss.

    stance, by analyst:
      Analyst  Labelled  Compared  Differed  Left  Alpha without              Habit
      bob             3         3         0     1  undefined (wouldn't pass)
      Ann             3         3         0     1  undefined (wouldn't pass)
      Cy              2         2         0     2  1.000 (would pass)

    """
  expect run_files(book, rows, "--analysts") == CommandResult { exit_code: 0, stdout }
}

test "--analysts doesn't change a refusal" with scenarios {
  rows = "submission,analyst,stance\nS1,Ann,for\nS1,Bob,for\nS2,Ann,against\nS2,ann,against\n"
  expect run_files(codebook_of("stance,unordered,for; against"), rows, "--analysts")
    == refusal("labels.csv, line 5: ann already labelled S2, on line 4")
}

test "Left and Alpha without are what we get by deleting the analyst's rows" (seed: u64)
    with scenarios {
  drawn = Consultation(Drawn.busy(seed, most_readers: 4), :few)
  (book, rows) = (drawn.codebook(), drawn.labels())
  report = run_files(book, rows, "--analysts --top 99 --threshold 0.3").stdout
  for section in report.split_text("\n\n") {
    (question, some(body)) = section.cut_text(", by analyst:\n") else continue
    for row in body.lines().filter(line => line.contains(" pass)")) {
      words = row.words().list()
      [analyst, _, _, _, left, alpha, verdict, ..] = words else panic("a row has every column")
      others = rows.lines()
        .filter(line => not line.lower_ascii().contains(",{analyst.lower_ascii()},"))
        .join("\n")
      rerun = run_files(book, others, "--threshold 0.3").stdout
      summary = rerun.lines().first_where(line => line.starts_with("{question} "))
        else panic("every question is in the summary")
      cells = summary.words().list()
      expect (cells[2], cells[3], cells[4] == "passed") == (left, alpha, verdict == "(would")
    }
  }
}
