// Which ids are one submission, and the refusal of a number that's written in two ways.
import server/scenarios { CommandResult }
import ../main { codebook_of, refusal, run_files }

const stances = codebook_of("stance,unordered,oppose; support")
const stance_header = "submission,analyst,stance\n"

// Two submissions that are enough for a question to pass.
const agreed = "S1,Ann,oppose\nS1,Bob,oppose\nS2,Ann,support\nS2,Bob,support\n"

test "an id that lost its leading zeros is refused, with both spellings and their lines"
    with scenarios {
  rows = "001,Ann,oppose\n001,Bob,oppose\n002,Ann,support\n002,Bob,support\n"
  expect run_files(stances, "{stance_header}{rows}003,Ann,oppose\n3,Bob,support\n") == refusal(
    "labels.csv, line 7: the submission 3 differs only in leading zeros from 003, on line 6"
  )
  expect run_files(stances, "{stance_header}7,Ann,oppose\n{agreed} 007 ,Ann,\n") == refusal(
    "labels.csv, line 7: the submission 007 differs only in leading zeros from 7, on line 2"
  )
  expect run_files(stances, "{stance_header}00,Ann,oppose\n{agreed}0,Bob,support\n") == refusal(
    "labels.csv, line 7: the submission 0 differs only in leading zeros from 00, on line 2"
  )
}

test "zeros that are used consistently, or that follow a letter, are kept as typed" with scenarios {
  rows = """
    submission,analyst,stance
    010,Ann,oppose
    010,Bob,oppose
    100,Ann,support
    100,Bob,support
    001,Ann,oppose
    001,Bob,support
    S03,Ann,support
    s03,Bob,support
    S3,Ann,oppose

    """
  stdout = """
    5 submissions, with 4 read more than once.

    Question  Measure  Compared  Alpha  Result
    stance    nominal         4  0.533  weak
    0 of 1 question passed, with an alpha of at least 0.800.

    stance: alpha is exactly 8/15.
      Confused pair      Cost  Alpha if merged            Seen in
      oppose / support  0.466  undefined (wouldn't pass)  001

    Submissions to discuss together, costliest first:
      001 (cost 0.466)
        stance: Ann [oppose], Bob [support]

    """
  expect run_files(stances, rows) == CommandResult { exit_code: 1, stdout }
}

const two_of_four_compared = """
  4 submissions, with 2 read more than once.

  Question  Measure  Compared  Alpha  Result
  stance    nominal         2  1.000  passed
  1 of 1 question passed, with an alpha of at least 0.800.

  stance: alpha is exactly 1.

  There are no disagreements to discuss.

  """

test "ids that a reader can tell apart aren't compared" with scenarios {
  expect run_files(stances, "{stance_header}{agreed}1.11,Ann,oppose\n11.1,Bob,support\n")
    == CommandResult { exit_code: 0, stdout: two_of_four_compared }
}

test "long titles that differ only at the end aren't compared" with scenarios {
  title = "Auckland District Law Society property committee"
  expect run_files(
    stances,
    "{stance_header}{agreed}{title} part 1,Ann,oppose\n{title} part 2,Bob,support\n",
  ) == CommandResult { exit_code: 0, stdout: two_of_four_compared }
}
