// Ditto marks and other stray quotes, and the real notes that mustn't be taken for them.
import server/scenarios { CommandResult }
import ../main { codebook_of, example_labels, one_question, refusal, run_files, support_scale }
import ../quotes { hidden_row_message }

fn hidden_row_refusal(file: Str, line: Int, column: Int, is_ditto: Bool = true) -> CommandResult {
  refusal("{file}, line {line}: {hidden_row_message(column, is_ditto)}")
}

test "two ditto marks can't hide a disagreement, or a question" with scenarios {
  rows = "1,Ann,a, 1,Bo,a, 2,Ann,b, 2,Bo,b,late 3,Ann,a,\" 3,Bo,b,\""
  expect run_files(one_question, "submission,analyst,q,notes\n{rows.replace(" ", "\n")}")
    == hidden_row_refusal("labels.csv", line: 6, column: 4)

  book = "question,kind,categories,notes\np,ordered,a,\"\nq,ordered,a,\"\n"
  expect run_files(book, example_labels) == hidden_row_refusal("codebook.csv", line: 2, column: 4)
}

test "ditto marks can't hide a row that's a comma short" with scenarios {
  rows = """
    submission,analyst,support,note
    S1,Ann,oppose,
    S1,Ben,oppose,
    S2,Ann,support,
    S2,Ben,support,late
    S3,Ann,oppose,"
    S3,Ben,support
    S4,Cy,,"

    """
  expect run_files(support_scale, rows) == hidden_row_refusal("labels.csv", line: 6, column: 4)
}

test "ditto marks can't give one analyst another's label" with scenarios {
  rows = """
    submission,analyst,note,support
    S1,Ann,,oppose
    S1,Ben,,oppose
    S2,Ben,,support
    S2,Ann,",
    S3,Cy,",support

    """
  expect run_files(support_scale, rows) == hidden_row_refusal("labels.csv", line: 5, column: 3)
}

test "ditto marks can't hide a question whose kind is mistyped" with scenarios {
  book = "question,kind,categories,note\na,unordered,x;y,\"\nb,nominal,x;y,\"\n"
  rows = "submission,analyst,a,b\nS1,Ann,x,x\nS1,Ben,x,y\nS2,Ann,y,x\nS2,Ben,y,y\n"
  expect run_files(book, rows) == hidden_row_refusal("codebook.csv", line: 2, column: 4)
}

test "a hidden row is refused when its only label is a set of topics" with scenarios {
  book = codebook_of("topics,multiple,rent; bonds")
  rows = """
    submission,analyst,topics,note
    S1,Ann,rent,
    S1,Bob,rent,
    S2,Ann,bonds,
    S2,Bob,bonds,
    S3,Ann,rent,"
    S3,Cy,rent; bonds,"

    """
  expect run_files(book, rows) == hidden_row_refusal("labels.csv", line: 6, column: 4)
  expect run_files(book, rows.replace("\"\nS3", "\"late\nS3"))
    == hidden_row_refusal("labels.csv", line: 6, column: 4, is_ditto: false)
}

test "the refusal of ditto marks has the line where their cell opens" with scenarios {
  book = codebook_of("stance,unordered,for; against")
  rows = """
    submission,analyst,stance,summary,note
    S1,Ann,for,"Arrived late.
    Unsigned","
    S1,Ben,against,,"

    """
  expect run_files(book, rows) == hidden_row_refusal("labels.csv", line: 3, column: 5)
}

test "the refusal of another hidden row has the line where the cell's row starts" with scenarios {
  book = codebook_of("stance,unordered,for; against")
  rows = """
    submission,analyst,stance,summary,note
    S1,Ann,for,"Arrived late.
    Unsigned","unsure
    S1,Ben,against,,checked"

    """
  expect run_files(book, rows)
    == hidden_row_refusal("labels.csv", line: 2, column: 5, is_ditto: false)
}

test "a stray quote's own line is named, when it runs on to a good row's quote" with scenarios {
  rows = """
    submission,analyst,support,note
    S1,Ann,oppose,late
    S1,Ben,oppose,"
    S2,Ann,support,
    S2,Ben,support,
    S3,Ann,oppose,"late, and unsigned"

    """
  expect run_files(support_scale, rows) == refusal(
    "labels.csv, line 6: there's text after a cell's closing quote, and that cell opened on line 3"
  )
}

test "a ditto mark that a spreadsheet saved isn't taken as an id" with scenarios {
  rows = "S1,Ann,oppose\n\"\"\"\",Ben,support\nS2,Ann,oppose\nS2,Ben,oppose\nS3,Ann,support\nS3,Ben,support\n"
  expect run_files(support_scale, "submission,analyst,support\n{rows}")
    == refusal("labels.csv, line 3: the submission is \", which has no letter or digit")
}

test "signs can be categories, and notes can have commas, line breaks and a saved ditto mark"
    with scenarios {
  rows = """
    submission,analyst,tone,note
    #1,Ия,-,"Arrived late.
    See the letter,"
    #1,Ben,-,"
    Long, and unsigned
    "
    3,Ия,+,"\"\""
    3,Ben,+,", and so on,"
    3.0,Ben,0,

    """
  stdout = """
    3 submissions, with 2 read more than once.
    Not in the codebook, so not scored: note.

    Question  Measure  Compared  Alpha  Result
    tone      ordinal         2  1.000  passed
    1 of 1 question passed, with an alpha of at least 0.800.

    tone: alpha is exactly 1.

    There are no disagreements to discuss.

    """
  expect run_files(codebook_of("tone,ordered,-; 0; +"), rows)
    == CommandResult { exit_code: 0, stdout }
}

test "a quote that's alone on its line opens a note" with scenarios {
  book = codebook_of("stance,unordered,for; against")
  rows = """
    note,submission,analyst,stance
    "
    Arrived late
    ",S1,Ann,for
    ,S1,Ben,for
    ,S2,Ann,against
    ,S2,Ben,against

    """
  stdout = """
    2 submissions, with 2 read more than once.
    Not in the codebook, so not scored: note.

    Question  Measure  Compared  Alpha  Result
    stance    nominal         2  1.000  passed
    1 of 1 question passed, with an alpha of at least 0.800.

    stance: alpha is exactly 1.

    There are no disagreements to discuss.

    """
  expect run_files(book, rows) == CommandResult { exit_code: 0, stdout }
}
