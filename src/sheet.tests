test "a spreadsheet's byte-order mark, quotes, padding and empty rows are handled" {
  sheet = Sheet.read("\u{feff}Name, Age\r\n,\r\n\r\n\"Lee, A\",\u{a0}7 \r\n")
  expect sheet.column("name") == 0 and sheet.column("AGE") == 1
  expect sheet.rows == [Row { line: 4, cells: ["Lee, A", "7"] }]
}

test "a quoted cell can hold a line break, and later rows keep their own line numbers" {
  expect Sheet.read("a,b\n1,\"x\ny\"\n,2\n3,").rows == [
    Row { line: 2, cells: ["1", "x\ny"] },
    Row { line: 4, cells: ["", "2"] },
    Row { line: 5, cells: ["3", ""] },
  ]
}

expect Sheet.read(" \n") fails Problem { line: 1, message: "the file is empty" }
expect Sheet.read("a,b\n1,2\n\"3,4\n") fails Problem { line: 3, .. }

expect Sheet.read("a,b\n1\n") fails Problem {
  line: 2,
  message: "this row has 1 cell, and the header has 2",
}

expect Sheet.read("a,b\n1,2,3\n") fails Problem {
  line: 2,
  message: "this row has 3 cells, and the header has 2",
}

expect Sheet.read("a,b").column("c") fails Problem {
  line: 1,
  message: "there's no column named \"c\"",
}

expect Sheet.read("a,A").column("a") fails Problem {
  line: 1,
  message: "two columns are named \"a\"",
}

expect items(" a b ;;c; ") == ["a b", "c"]
expect items(" ; ").is_empty()
