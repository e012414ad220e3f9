// A spreadsheet can save the id 003 as 3, and that row would then be compared with nobody's. So a
// file has to write each number in one way. The ids here are keys, from spelling.key.

pub spec fn differ_in_zeros(a: [u8], b: [u8]) -> Bool { is_padded(a, b) or is_padded(b, a) }

// Whether `long` is the number `short` with more zeros in front.
spec fn is_padded(long: [u8], short: [u8]) -> Bool {
  extra = long.size - short.size
  0 < short.size < long.size
    and (every digit in short { '0' <= digit <= '9' })
    and (every at in 0..extra { long[at] == '0' })
    and long[extra..] == short
}
