fn order_of(counts: [(Size, Size)]) -> List<Analyst> {
  given = List.filled_by(counts.size, who => Tally {
    who,
    labelled: 5000,
    differed: counts[who].0,
    compared: counts[who].1,
  })

  ranked(given).map(tally => tally.who)
}

test "analysts are ranked by their exact share of differences, and not by the count" {
  expect order_of([(5, 100), (1, 2)]) == [1, 0]
  expect order_of([(1000, 3001), (1, 3), (1000, 2999)]) == [2, 1, 0]
}

test "equal shares go to the analyst who was compared more, and then by file order" {
  expect order_of([(1, 2), (0, 1), (2, 4), (1, 2), (0, 9)]) == [2, 0, 3, 4, 1]
}

// The teams for rows such as "S1,Ann,a".
fn teams_in(rows: Str) -> List<Text> {
  questions = codebook.read("question,kind,categories\nq,unordered,a;b")
  read = labels.read("submission,analyst,q\n{rows.replace(" ", "\n")}", questions)
  Comparison(read.submissions, 0, :unordered, 1).teams
    .map(team => team.map(who => read.analysts[who]).join(" "))
}

const two_teams = "1,Zoe,a 2,Di,a 2,Cy,b 3,Ed,a 3,Bo,a 3,Zoe,b"

expect teams_in(two_teams) == ["Zoe Ed Bo", "Di Cy"]

test "one shared submission joins two teams, through any of their members" {
  (a, b) = (each("Zoe", "Ed", "Bo"), each("Di", "Cy"))
  expect teams_in("{two_teams} 4,{a},a 4,{b},b") == ["Zoe Di Cy Ed Bo"]
}

test "a blank links nobody, and a lone label makes no team" {
  extra = each("1,Di,", "2,Zoe,", "4,Bo, 4,Cy,", "1,Gus, 2,Gus,", "4,Gus,a 4,Bo,")
  expect teams_in("{two_teams} {extra}") == ["Zoe Ed Bo", "Di Cy"]
}
