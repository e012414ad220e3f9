fn order_of(counts: [(Size, Size)]) -> List<Analyst> {
  given = List.filled_by(counts.size, who => Tally {
    who,
    labelled: 5000,
    differed: counts[who].0,
    compared: counts[who].1,
  })

  ranked(given).map(tally => tally.who)
}

test "analysts are ranked by their exact share of differences, and not by the count" {
  expect order_of([(5, 100), (1, 2)]) == [1, 0]
  expect order_of([(1000, 3001), (1, 3), (1000, 2999)]) == [2, 1, 0]
}

test "equal shares go to the analyst who was compared more, and then by file order" {
  expect order_of([(1, 2), (0, 1), (2, 4), (1, 2), (0, 9)]) == [2, 0, 3, 4, 1]
}
