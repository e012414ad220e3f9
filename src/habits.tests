fn habit(kind: Kind, pairs: [(Label, Label)]) -> Habit? {
  find(kind, pairs.map(((own, other)) => Difference { own, other }))
}

test "an analyst who never differed has no habit" { expect habit(each(Kind.all), []) == none }

test "a far miss on a scale counts once, like a near one" {
  expect habit(:ordered, [([10], [2]), ([3], [2]), ([0], [1])]) == :leaning(higher: 2, lower: 1)
}

test "a swap has a direction, and ties go by their own category and then the colleague's" {
  expect habit(:unordered, [([0], [1]), ([1], [0]), ([1], [0])]) == :swap(1, 0, 2)
  expect habit(:unordered, [([2], [0]), ([1], [10]), ([1], [3])]) == :swap(1, 3, 1)
}

test "what's added and what's omitted are counted apart, and ties go by the codebook" {
  expect habit(:multiple, [([0, 3], [0, 5]), ([2], [1, 5])])
    == :coverage(adds: (2, 1), omits: (5, 2))
  expect habit(:multiple, [([0, 1], [0])]) == :coverage(adds: (1, 1), omits: none)
  expect habit(:multiple, [([0], [0, 1])]) == :coverage(adds: none, omits: (1, 1))
}
