// The ranked lists: confused pairs with their merges, and the submissions to discuss.
import server/scenarios { CommandResult }
import ../main { codebook_of, run_files, run_rows }

test "a merge that leaves one category isn't offered as a way to pass" with scenarios {
  result = run_rows("1,Ann,a 1,Bo,b 2,Ann,a 2,Bo,a")
  expect result.stdout.contains("a / b          1.000  undefined (wouldn't pass)  1\n")
}

test "long lists are cut short, and say so" with scenarios {
  var rows = "lone,Ann,a 0,Ann,a 0,Bo,b"
  for id in 1..=6 { rows += " {id},Ann,b {id},Bo,c" }
  report = run_rows(rows, "--top 1").stdout
  expect report.contains("b / c") and not report.contains("a / b")
  expect report.contains("1, 2, 3, 4 and 2 more\n  ... and 1 more, which a higher --top shows.\n")
  expect report.ends_with("[b]\n  ... and 6 more, which a higher --top shows.\n")
  expect run_rows(rows, "--top 0").exit_code == 2
}

test "on a scale, --top keeps the costliest pair and the costliest that can be merged"
    with scenarios {
  book = codebook_of("support,ordered,oppose; neutral; support")
  rows = """
    submission,analyst,support
    S1,Ann,oppose
    S1,Ben,support
    S2,Ann,oppose
    S2,Ben,support
    S3,Ann,oppose
    S3,Ben,support
    S4,Ann,oppose
    S4,Ben,support
    S5,Ann,oppose
    S5,Ben,support
    S6,Ann,oppose
    S6,Ben,support
    S7,Ann,neutral
    S7,Ben,support
    S8,Ann,oppose
    S8,Ben,neutral
    S9,Ann,neutral
    S9,Ben,support
    S10,Ann,oppose
    S10,Ben,oppose
    S11,Ann,support
    S11,Ben,support

    """
  stdout = """
    11 submissions, with 11 read more than once.

    Question  Measure  Compared   Alpha  Result
    support   ordinal        11  -0.363  weak
    0 of 1 question passed, with an alpha of at least 0.800.

    support: alpha is exactly -986/2717.
      Confused pair       Cost  Alpha if merged         Seen in
      oppose / support   1.207  not neighbours          S1, S2, S3, S4 and 2 more
      neutral / support  0.108  -0.257 (wouldn't pass)  S7, S9
      ... and 1 more, which a higher --top shows.

    Submissions to discuss together, costliest first:
      S1 (cost 0.201)
        support: Ann [oppose], Ben [support]
      ... and 8 more, which a higher --top shows.

    """
  expect run_files(book, rows, "--top 1") == CommandResult { exit_code: 1, stdout }
}

test "sets that are swapped, added to or nested give their pairs' costs and merges" with scenarios {
  book = codebook_of("topics,multiple,rent; bonds; repairs; pets")
  rows = """
    submission,analyst,topics
    S1,Ann,rent; bonds
    S1,Ben,rent
    S2,Ann,rent; repairs
    S2,Ben,bonds; repairs
    S3,Ann,rent; bonds; pets
    S3,Ben,bonds; repairs
    S4,Ann,pets
    S4,Ben,pets
    S5,Ann,repairs; pets
    S5,Ben,repairs; pets
    S6,Ann,rent
    S6,Ben,rent; bonds; repairs

    """
  stdout = """
    6 submissions, with 6 read more than once.

    Question  Measure  Compared  Alpha  Result
    topics    MASI            6  0.335  weak
    0 of 1 question passed, with an alpha of at least 0.800.

    topics: alpha is exactly 50/149.
      Confused pair    Cost  Alpha if merged        Seen in
      rent / bonds    0.340  0.631 (wouldn't pass)  S1, S2, S6
      rent / repairs  0.096  0.346 (wouldn't pass)  S3, S6
      repairs / pets  0.073  0.292 (wouldn't pass)  S3

    Submissions to discuss together, costliest first:
      S3 (cost 0.187)
        topics: Ann [rent; bonds; pets], Ben [bonds; repairs]
      S2 (cost 0.181)
        topics: Ann [rent; repairs], Ben [bonds; repairs]
      S6 (cost 0.159)
        topics: Ann [rent], Ben [rent; bonds; repairs]
      S1 (cost 0.136)
        topics: Ann [rent; bonds], Ben [rent]

    """
  expect run_files(book, rows, "--top 99") == CommandResult { exit_code: 1, stdout }
}

test "a cost that's too small to show isn't shown as nothing" with scenarios {
  book = codebook_of("support,ordered,oppose; lean against; lean for; support")
  rows = """
    submission,analyst,support
    S1,Ann,oppose
    S1,Ben,oppose
    S2,Ann,oppose
    S2,Ben,oppose
    S3,Ann,oppose
    S3,Ben,oppose
    S4,Ann,oppose
    S4,Ben,oppose
    S5,Ann,oppose
    S5,Ben,oppose
    S6,Ann,oppose
    S6,Ben,oppose
    S7,Ann,lean against
    S7,Ben,lean for
    S8,Ann,support
    S8,Ben,support
    S9,Ann,support
    S9,Ben,support
    S10,Ann,support
    S10,Ben,support
    S11,Ann,support
    S11,Ben,support
    S12,Ann,support
    S12,Ben,support
    S13,Ann,support
    S13,Ben,support

    """
  stdout = """
    13 submissions, with 13 read more than once.

    Question  Measure  Compared  Alpha  Result
    support   ordinal        13  0.999  passed
    1 of 1 question passed, with an alpha of at least 0.800.

    support: alpha is exactly 30564/30589.
      Confused pair              Cost  Alpha if merged     Seen in
      lean against / lean for  <0.001  1.000 (would pass)  S7

    Submissions to discuss together, costliest first:
      S7 (cost <0.001)
        support: Ann [lean against], Ben [lean for]

    """
  expect run_files(book, rows) == CommandResult { exit_code: 0, stdout }
}
