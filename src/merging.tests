import ./codebook { Kind }
import ./labels
import ./model
import ./ratio { Ratio }
import ./scoring

expect merged([1, 2, 3], 0, 3) == [0, 1, 2]
expect merged([1, 2, 3], 1, 3) == [1, 2]

fn score_if_merged(measure: Measure, units: [Unit], kept: Category, dropped: Category) -> Score? {
  scores(measure, units, [(kept, dropped)])[0]
}

test "merging the only two categories in use leaves no score, and not a perfect one" {
  expect score_if_merged(each(Measure.all), [[[0], [1]], [[1], [1]]], 0, 1) == :no_variation
}

test "a merge can lower the score, since chance then agrees more often" {
  units: List<Unit> = [[[0], [0]], [[0], [0]], [[1], [1]], [[1], [1]], [[0], [1]], [[0], [2]]]
  expect Score.of_units(:nominal, units) == :alpha(Ratio(19, 41))
  expect score_if_merged(:nominal, units, 0, 1) == :alpha(Ratio(0, 1))
}

// Reads the drawn labels as a user's files, in which category i is called names[i].
fn read_as(kind: Kind, units: [Unit], names: [Text]) -> List<Unit> {
  var distinct_names = List<Text>(), rows = "submission,analyst,q\n"
  for name in names { distinct_names.push_unique(name) }
  for id, unit in units {
    for analyst, label in unit {
      rows += "{id},{analyst},{label.map(i => names[i]).join(";")}\n"
    }
  }

  questions = codebook.read("question,kind,categories\nq,{kind.name},{distinct_names.join(";")}")
  scoring.units(labels.read(rows, questions).submissions, 0)
}

test "a merge scores the same as relabelled files do" (
  kind: Kind,
  drawn: model.Units,
  pair: (model.Pick, model.Pick),
) {
  width = each(model.Width.all)
  units = model.units(kind.measure, width, drawn)
  (kept, dropped) = (width.category(pair.0), width.category(pair.1))
  var names = List.filled_by(width.categories, at => "{at}")
  predicted = score_if_merged(kind.measure, read_as(kind, units, names), kept, dropped)
  if kind == :ordered and kept != dropped + 1 and dropped != kept + 1 {
    expect predicted == none
    return
  }

  names[kept] = "both"
  names[dropped] = "both"
  expect predicted == Score.of_units(kind.measure, read_as(kind, units, names))
}
