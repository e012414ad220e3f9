import ./codebook

// Scores rows such as "S1,Ann,a", for a question of this kind with the categories a, b and c.
fn score_of(kind: codebook.Kind, rows: Str) -> Score {
  questions = codebook.read("question,kind,categories\nq,{kind.name},a;b;c")
  found = labels.read("submission,analyst,q\n{rows.replace(" ", "\n")}", questions)
  Score.of_units(kind.measure, units(found.submissions, 0))
}

const mixed = "1,Ann,a 1,Bo,a 2,Ann,b 2,Bo,b 3,Ann,c 3,Bo,b"

expect score_of(:unordered, mixed) == :alpha(Ratio(6, 11))

test "blanks and lone labels leave a score as it was" {
  kind = each(codebook.Kind.all)
  extra = each("1,Cy,", "3,Cy, 3,Di,", "4,Ann, 4,Bo,", "4,Ann,a 4,Bo,", "4,Ann,c")
  expect score_of(kind, "{mixed} {extra}") == score_of(kind, mixed)
}

test "with nothing to compare, there's no score" {
  rows = each("", "1,Ann, 1,Bo,", "1,Ann,a 1,Bo,", "1,Ann,a 2,Bo,b")
  expect score_of(each(codebook.Kind.all), rows) == :no_pairs
}

test "with one category, there's no score, even if a lone label differs" {
  rows = each("1,Ann,b 1,Bo,b 2,Ann,b 2,Bo,b", "1,Ann,b 1,Bo,b 1,Cy,", "1,Ann,b 1,Bo,b 2,Ann,a")
  expect score_of(each(codebook.Kind.all), rows) == :no_variation
}

expect score_of(:multiple, "1,Ann,a;b 1,Bo,b;a") == :no_variation

test "an undefined score doesn't pass the lowest threshold" {
  expect not each(Score.no_pairs, Score.no_variation).passes(0.001)
}

expect Score.alpha(Ratio(4, 5)).passes(0.8)
expect not Score.alpha(Ratio(799_999_999_999, 1_000_000_000_000)).passes(0.8)
expect Score.alpha(Ratio(1, 1)).passes(1)
