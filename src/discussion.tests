import ./codebook
import ./labels

fn agenda_of(rows: Str) -> Agenda {
  questions = codebook.read("question,kind,categories\np,ordered,a;b;c\nq,multiple,x;y")
  found = labels.read("submission,analyst,p,q\n{rows.replace(" ", "\n")}", questions).submissions
  codings = [scoring.coding(found, 0, :ordinal), scoring.coding(found, 1, :masi)]
  Agenda(questions, codings, found, 9)
}

test "a far miss comes before a near one, and agreement isn't listed" {
  agenda =
    agenda_of("lone,Ann,a, same,Ann,b, same,Bo,b, near,Ann,a, near,Bo,b, far,Ann,a, far,Bo,c,")
  expect agenda.items.map(item => item.submission) == ["far", "near"]
}

test "a blank isn't a disagreement to discuss" {
  expect agenda_of("1,Ann,a,x 1,Bo,,x 2,Ann,b, 2,Bo,b,y").disputed == 0
}

test "only the disputed questions are listed, with the analysts who answered them" {
  views: List<View> = [
    View { analyst: "Ann", categories: ["x"] },
    View { analyst: "Cy", categories: ["x", "y"] },
  ]

  expect agenda_of("1,Ann,a,x 1,Bo,a, 1,Cy,,y;x").items[0].points
    == [Point { question: "q", views }]
}
