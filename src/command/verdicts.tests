// Scores, and the verdicts and exit codes that follow from them.
import server/scenarios { CommandResult }
import ../main { codebook_of, example_codebook, example_labels, run_files, run_rows }

test "the exit code says whether the threshold was reached" with scenarios {
  rows = "1,Ann,a 1,Bo,a 2,Ann,b 2,Bo,b 3,Ann,c 3,Bo,b"  // Alpha is 6/11, or 0.5454.
  expect run_rows(rows).exit_code == 1
  expect run_rows(rows, "--threshold 0.545").exit_code == 0
  expect run_rows(rows, "--threshold 0.546").exit_code == 1
  for bad in ["0", "1.001", "0.6667", "high"] {
    expect run_rows(rows, "--threshold {bad}").exit_code == 2
  }
}

test "the exit code is 0 only if every question passes, wherever the one that doesn't comes"
    with scenarios {
  // Ann's and Bo's labels on two submissions, which give an alpha of 1, of 0 and of undefined.
  columns: List<Str> = ["aabb", "aaab", "aaaa"]
  (p, q, r) = (each(0..3), each(0..3), each(0..3))
  var rows = "submission,analyst,p,q,r\n"
  for at, reading in ["1,Ann", "1,Bo", "2,Ann", "2,Bo"] {
    rows += "{reading},{[p, q, r].map(column => columns[column][at..at + 1]).join(",")}\n"
  }

  book = codebook_of("p,unordered,a;b\nq,ordered,a;b\nr,multiple,a;b")
  expect run_files(book, rows).exit_code == if (p, q, r) == (0, 0, 0) { 0 } else { 1 }
}

test "the report's verdicts follow the threshold, for questions and for merges" with scenarios {
  expect says("0.599", "0.599  passed\n")
  expect says("0.599", "3 of 4 questions passed, with an alpha of at least 0.599.\n")
  expect says("0.6", "0.599  weak\n") and says("0.827", "0.826  weak\n")
  expect says("0.648", "0.648 (would pass)") and says("0.649", "0.648 (wouldn't pass)")
  expect says("0.921", "0.921 (would pass)") and says("0.922", "0.921 (wouldn't pass)")
  expect says("1", "1.000 (would pass)")
}

// Whether the example's report has these words, at this threshold.
fn says(threshold: Str, words: Str) -> Bool {
  run_files(example_codebook, example_labels, "--threshold {threshold}").stdout.contains(words)
}

// alpha.tests works this score out by hand.
test "a scale's order is the codebook's, whatever its steps are called" with scenarios {
  steps: List<Str> = each("0 1 2 3 4 5 6 7 8 9 10", "k c j a e g b i d h f").words().list()
  var rows = "submission,analyst,q\n"
  for id, (ann, bo) in [(2, 10), (9, 10), (0, 2), (9, 9)] {
    rows += "{id},Ann,{steps[ann]}\n{id},Bo,{steps[bo]}\n"
  }

  book = codebook_of("q,ordered,{steps.join(";")}")
  expect run_files(book, rows).stdout.contains("q: alpha is exactly 155/624.\n")
}

test "one category, or no labels at all, is undefined and isn't passed" with scenarios {
  for rows in ["1,Ann,a 1,Bo,a 2,Ann,a 2,Bo,a", "1,Ann, 1,Bo,", ""] {
    result = run_rows(rows, "--threshold 0.001")
    expect result.exit_code == 1 and result.stdout.contains("undefined  not passed")
  }
}

test "an alpha that's exactly the threshold passes" with scenarios {
  book = codebook_of("stance,unordered,for; against")
  rows = """
    submission,analyst,stance
    S1,Ann,for
    S1,Ben,for
    S2,Ann,for
    S2,Ben,for
    S3,Ann,for
    S3,Ben,for
    S4,Ann,for
    S4,Ben,for
    S5,Ann,for
    S5,Ben,for
    S6,Ann,for
    S6,Ben,for
    S7,Ann,for
    S7,Ben,for
    S8,Ann,against
    S8,Ben,against
    S9,Ann,against
    S9,Ben,against
    S10,Ann,against
    S10,Ben,against
    S11,Ann,for
    S11,Ben,against

    """
  stdout = """
    11 submissions, with 11 read more than once.

    Question  Measure  Compared  Alpha  Result
    stance    nominal        11  0.800  passed
    1 of 1 question passed, with an alpha of at least 0.800.

    stance: alpha is exactly 4/5.
      Confused pair   Cost  Alpha if merged            Seen in
      for / against  0.200  undefined (wouldn't pass)  S11

    Submissions to discuss together, costliest first:
      S11 (cost 0.200)
        stance: Ann [for], Ben [against]

    """
  expect run_files(book, rows) == CommandResult { exit_code: 0, stdout }
}
