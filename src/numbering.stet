// A spreadsheet can save the id 003 as 3, and that row would then be compared with nobody's. So a
// file has to write each number in one way. The ids here are keys, from spelling.key.
import ./sheet { Row }

data FirstUse { id: Text, line: Int }

// The ids so far that are made only of digits, by what follows their leading zeros.
pub type Numbering { first_uses: Map<Text, FirstUse> }
  claim every number, first in @first_uses { number_in(first.id) == number }

pub fn Numbering.new() -> Numbering { Numbering { first_uses: Map() } }

// Refuses the row if its id is a number that an earlier row wrote in another way.
pub fn Numbering.add(edit self, id: Str, row: Row) {
  claim fails == any _, first in old @first_uses { differ_in_zeros(id.bytes, first.id.bytes) }

  // No spelling is forgotten.
  claim if succeeds { @has_seen(id) }
  claim every other: Text {
    if succeeds and (old self).has_seen(other) {
      @has_seen(other) and not differ_in_zeros(id.bytes, other.bytes)
    }
  }

  number = number_in(id) else return
  prove every other: Text {
    differ_in_zeros(id.bytes, other.bytes) == (id != other and number_in(other) == number)
  } by {
    same_number(id, other)
  }

  first = @first_uses.get_or_insert(number, FirstUse { id, line: row.line })
  if first.id != id {
    fail row.problem(
      "the submission {id} differs only in leading zeros from {first.id}, on line {first.line}"
    )
  }
}

// Ids that aren't numbers are never stored, so they all count as seen.
pub spec fn Numbering.has_seen(self, id: Str) -> Bool {
  opaque
  number = number_in(id) else return true
  @first_uses.get(number) is some(first) and first.id == id
}

// It's kept as text, since an id can be too long for an Int.
fn number_in(id: Str) -> Str? {
  if id.is_empty() or not id.bytes.all(byte => byte.is_digit()) { return none }
  id.trim_start_chars("0")
}

pub spec fn differ_in_zeros(a: [u8], b: [u8]) -> Bool { is_padded(a, b) or is_padded(b, a) }

// Whether `long` is the number `short` with more zeros in front.
spec fn is_padded(long: [u8], short: [u8]) -> Bool {
  extra = long.size - short.size
  0 < short.size < long.size
    and (every digit in short { '0' <= digit <= '9' })
    and (every at in 0..extra { long[at] == '0' })
    and long[extra..] == short
}

proof fn same_number(a: Str, b: Str) {
  claim differ_in_zeros(a.bytes, b.bytes)
    == (a != b and number_in(a) is not none and number_in(a) == number_in(b))
}
