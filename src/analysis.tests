import ./codebook
import ./labels

fn pairs_shown(kind: codebook.Kind, top: Top) -> List<Text> {
  questions = codebook.read("question,kind,categories\nq,{kind.name},a;b;c;d")
  var rows = "submission,analyst,q\n"
  for id, pair in "ad ad ad ac ac ab cd".words().list() {
    rows += "{id},Ann,{pair[..1]}\n{id},Bo,{pair[1..]}\n"
  }

  found = Analysis(questions, labels.read(rows, questions).submissions, 0.8, top, false)
  found.findings[0].pairs.map(pair => "{pair.first}{pair.second}")
}

test "far misses on a scale don't crowd out the merges" {
  expect pairs_shown(:unordered, 1) == ["ad"]

  // The two near misses cost the same, so they come in the codebook's order.
  expect pairs_shown(:ordered, 1) == ["ad", "ab"]
  expect pairs_shown(:ordered, 2) == ["ad", "ac", "ab", "cd"]
}
