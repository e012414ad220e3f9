expect key(" Ann \u{a0}LEE\u{200b}") == key("ann lee")

// Differences that a reader can see still count.
expect key("Ann Lee") != key("AnnLee")
expect key("Zoë") != key("Zoe")
expect key("007") != key("7")
expect key("S-1") != key("S1")

test "a name has an empty key just when it's trimmed to nothing" (name: Text) {
  expect key(name).is_empty() == trim(name).is_empty()
}

// Unicode's form of a text for comparing it without regard to case.
fn caseless(text: Str) -> Text { unicode.nfd(unicode.fold_full(unicode.nfd(text))) }

fn in_plain_style(take text: Text) -> Text {
  for char in "\u{2018}\u{2019}".chars { text = text.replace("{char}", "'") }
  for char in "\u{2010}\u{2011}\u{2012}\u{2013}\u{2014}\u{2212}".chars {
    text = text.replace("{char}", "-")
  }

  text
}

// The name can be read back from its key, but for the style of its apostrophes and hyphens. So no
// other name that looks different can have that key. It mustn't have invisible marks or spare
// spaces.
fn expect_kept(name: Str) {
  expect caseless(key(name)) == caseless(in_plain_style(name))
  expect trim(name) == name
}

fn is_visible(char: Char) -> Bool {
  not char.is_space() and not unicode.is_default_ignorable(char)
}

test "every visible character counts, wherever it is in a name" {
  for code in 0..=0x10ffff {
    char = Char.of(code) else continue
    if is_visible(char) and unicode.is_printable(char) {
      expect_kept("{char}1{char}{char}1 {char} a{char}")
    }
  }
}

test "the order of characters and words counts, and so does each repeat" {
  var name = ""
  for _ in 0..5 { name += each("0", "1", "a", ".", "-", " ") }
  expect_kept(name.words().list().join(" "))
}

test "a key keeps all that a reader can see" (typed: List<Text>) {
  words: List<Text> =
    typed.map(text => text.chars.filter(char => is_visible(char)).map(char => "{char}").join(""))
  expect_kept(words.filter(word => not word.is_empty()).join(" "))
}

test "all of a long name counts, whether it has one word or many" {
  expect_kept(List.filled_by(30_000, at => "Pā{at}").join(each("", " ")))
}
