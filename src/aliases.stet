// Which names are one analyst's. They're those with the same spelling, and those that --same joins.
import graph
import ./spelling

// Two names for one person, as they were typed, without the spaces around them.
pub data Join { first: Text, second: Text }

pub Join is Shown {
  fn text(self) -> Text { "{@first}={@second}" }
}

pub Join is FromText {
  misfit = "must be two names with one = between them"

  fn read(text: Str) -> Join? {
    [first, second] = text.split('=').map(name => spelling.trim(name)) else return none
    if first.is_empty() or second.is_empty() { return none }
    Join { first, second }
  }
}

// Who a name stands for. Two names are one analyst's just when this is the same for both.
pub type Person = alone(key: Text) | joined(group: Size)

pub type Aliases {
  pub readonly joins: List<Join>,
  groups: Map<Text, Size>,  // For the key of each name in a join.
}

// Joins that share a name link up. A group goes by the position of its first join.
pub fn Aliases.new(joins: [Join]) -> Aliases {
  var first_joins = Map<Text, Size>(), links = graph.UnionFind()
  for at, join in joins {
    _ = links.union(first_joins.get_or_insert(spelling.key(join.first), at), at)
    _ = links.union(first_joins.get_or_insert(spelling.key(join.second), at), at)
  }

  var groups = Map<Text, Size>()
  for key, first_join in first_joins { groups[key] = links.find(first_join) }
  Aliases { joins, groups }
}

pub fn Aliases.person(self, name: Str) -> Person {
  key = spelling.key(name)
  if @groups.get(key) is some(group) { :joined(group) } else { :alone(key) }
}
