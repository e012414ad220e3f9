// Which names are one analyst's. They're those with the same spelling, and those that --same joins.
import graph
import ./spelling

// Two names for one person, as they were typed, without the spaces around them.
pub data Join { first: Text, second: Text }

pub Join is Shown {
  fn text(self) -> Text { "{@first}={@second}" }
}

pub Join is FromText {
  misfit = "must be two names with one = between them"

  fn read(text: Str) -> Join? {
    [first, second] = text.split('=').map(name => spelling.trim(name)) else return none
    if first.is_empty() or second.is_empty() { return none }
    Join { first, second }
  }
}

// Who a name stands for. Two names are one analyst's just when this is the same for both.
pub type Person = alone(key: Text) | joined(group: Size)

pub type Aliases {
  pub readonly joins: List<Join>,
  groups: Map<Text, Size>,  // For the key of each name in a join.
}

// Joins that share a name link up. A group goes by the position of its first join.
pub fn Aliases.new(joins: [Join]) -> Aliases {
  // **Joins link up.** Both names of every join are one person's, so the ends of a chain are too.
  claim result.joins == joins
  claim every join in joins { result.person(join.first) == result.person(join.second) }

  // **Nobody else is joined.** If no join leads out of a set of names, then nobody has one name
  // inside it and another outside.
  claim every keys: Set<Text> {
    if is_closed(keys, joins) {
      every a: Text {
        every b: Text {
          if result.person(a) == result.person(b) {
            keys.has(spelling.key(a)) == keys.has(spelling.key(b))
          }
        }
      }
    }
  }

  var first_joins = Map<Text, Size>(), links = graph.UnionFind()
  for at, join in joins {
    invariant every _, first_join in first_joins { first_join < at }
    invariant every later in at..joins.size { links.smallest_in_set(later) == later }
    invariant every earlier in joins[..at] {
      first_joins.get(spelling.key(earlier.first)) is some(a)
        and first_joins.get(spelling.key(earlier.second)) is some(b)
        and links.smallest_in_set(a) == links.smallest_in_set(b)
    }

    invariant every keys: Set<Text> {
      if is_closed(keys, joins) {
        every key, first_join in first_joins {
          root = links.smallest_in_set(first_join)
          0 <= root < at and keys.has(key) == keys.has(spelling.key(joins[root].first))
        }
      }
    }

    _ = links.union(first_joins.get_or_insert(spelling.key(join.first), at), at)
    _ = links.union(first_joins.get_or_insert(spelling.key(join.second), at), at)
  }

  var groups = Map<Text, Size>()
  roots = links.labels(joins.size)
  for key, first_join in first_joins { groups[key] = roots[first_join] }
  prove every key: Text {
    groups.get(key) == first_joins.get(key).map(first_join => roots[first_join])
  }

  Aliases { joins, groups }
}

spec fn is_closed(keys: Set<Text>, joins: [Join]) -> Bool {
  every join in joins {
    keys.has(spelling.key(join.first)) == keys.has(spelling.key(join.second))
  }
}

pub fn Aliases.person(self, name: Str) -> Person {
  key = spelling.key(name)
  if @groups.get(key) is some(group) { :joined(group) } else { :alone(key) }
}

// Names that match are one person's, whatever is joined.
pub proof fn no_name_is_split(same: Aliases, a: Str, b: Str) {
  require spelling.key(a) == spelling.key(b)

  claim same.person(a) == same.person(b)
}
