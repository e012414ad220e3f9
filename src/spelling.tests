expect key(" Ann \u{a0}LEE\u{200b}") == key("ann lee")

// Differences that a reader can see still count.
expect key("Ann Lee") != key("AnnLee")
expect key("Zoë") != key("Zoe")
expect key("007") != key("7")

test "a name has an empty key just when it's trimmed to nothing" (name: Text) {
  expect key(name).is_empty() == trim(name).is_empty()
}
