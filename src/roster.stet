// The analysts, in the order of their first rows in the labels file.

// An analyst's position in that order. Unlike a name, it's the same however they're spelled or
// renamed.
pub type Analyst = Size

pub type Roster {
  pub readonly names: List<Text>,  // Each as it was first spelled.
  by_key: Map<Text, Analyst>,
}

pub fn Roster.new() -> Roster { Roster { names: [], by_key: Map() } }

// Returns the analyst with this name, who is added at the end if they're new. `key` is the name's
// spelling.key.
pub fn Roster.enrol(edit self, name: Str, key: Str) -> Analyst {
  if @by_key.get(key) is some(known) { return known }
  @by_key[key] = @names.size
  @names.push(name)
  @names.size - 1
}
