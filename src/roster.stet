// The analysts, in the order of their first rows in the labels file.
import ./spelling

// An analyst's position in that order. Unlike a name, it's the same however they're spelled or
// renamed.
pub type Analyst = Size

pub type Roster {
  pub readonly names: List<Text>,  // Each as it was first spelled.
  by_key: Map<Text, Analyst>,
}
  claim every who, name in @names { @by_key.get(spelling.key(name)) == who }
  claim every key, who in @by_key { who < @names.size and spelling.key(@names[who]) == key }

pub fn Roster.new() -> Roster { Roster { names: [], by_key: Map() } }

// Returns the analyst with this name, who is added at the end if they're new.
pub fn Roster.enrol(edit self, name: Str, key: Str) -> Analyst {
  proved require key == spelling.key(name)

  claim result < @names.size and spelling.key(@names[result]) == key

  // Nobody moves, or is spelled anew.
  claim @names == if result < old @names.size { old @names } else { old @names + [name] }

  if @by_key.get(key) is some(known) { return known }
  @by_key[key] = @names.size
  @names.push(name)
  @names.size - 1
}
