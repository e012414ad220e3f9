// Text that's typed or pasted picks up spaces and marks that nobody can see. They never count.
import unicode

// Names are the same if they have the same key. It ignores case, invisible marks, the kind and
// number of spaces between words, and the style of apostrophes and hyphens.
pub fn key(name: Str) -> Text {
  var visible = ""
  for char in name.chars {
    if not unicode.is_default_ignorable(char) { visible.push_char(plain(char)) }
  }

  unicode.name_key(unicode.words(visible).join(" "))
}

// Phones and word processors swap these unasked.
table plain(char: Char) -> Char {
  '\u{2018}' or '\u{2019}'              => '\''
  '\u{2010}'..='\u{2014}' or '\u{2212}' => '-'
  else                                  => char
}

// A name has a letter or a digit that can be seen, of any script. A mark such as " or - only stands
// in for one. Some scripts' digits, such as Ethiopic's, are just "numbers" to Unicode.
pub fn is_name(text: Str) -> Bool {
  text.chars.any(
    char => not unicode.is_default_ignorable(char)
      and (unicode.is_letter(char)
        or unicode.category(char) is :decimal_number | :letter_number | :other_number)
  )
}

// What looks blank is trimmed to nothing.
pub fn trim(text: Str) -> Str {
  unicode.trim_where(text, char => char.is_space() or unicode.is_default_ignorable(char))
}
