// The analysts, in the order of their first rows in the labels file.
import ./aliases { Aliases, Person }

// An analyst's position in that order. Unlike a name, it's the same however they're spelled or
// renamed.
pub type Analyst = Size

pub type Roster {
  pub readonly same: Aliases,
  pub readonly names: List<Text>,  // Each as it was first spelled.
  by_person: Map<Person, Analyst>,
}
  claim every who, name in @names { @by_person.get(@same.person(name)) == who }
  claim every person, who in @by_person {
    who < @names.size and @same.person(@names[who]) == person
  }

pub fn Roster.new(take same: Aliases) -> Roster { Roster { same, names: [], by_person: Map() } }

// Returns the analyst with this name, who is added at the end if they're new.
pub fn Roster.enrol(edit self, name: Str, person: Person) -> Analyst {
  proved require person == @same.person(name)

  claim result < @names.size and @same.person(@names[result]) == person

  // Nobody moves, or is spelled anew.
  claim @names == if result < old @names.size { old @names } else { old @names + [name] }

  if @by_person.get(person) is some(known) { return known }
  @by_person[person] = @names.size
  @names.push(name)
  @names.size - 1
}
