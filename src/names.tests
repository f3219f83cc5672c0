import ./typist { Typist }

test "two names have one key just if they're the same name" (seed: u64) {
  var typist = Typist(seed), plain_by_key = Map<Text, Text>(), key_by_plain = Map<Text, Text>()
  for _ in 0..200 {
    name = typist.draw()
    found = key(typist.typed(name))
    expect plain_by_key.get_or_insert(found, name.plain) == name.plain
    expect key_by_plain.get_or_insert(name.plain, found) == found
  }
}

// Returns all of Unicode's spaces and punctuation, and the three marks for an apostrophe.
fn all_gaps() -> List<Char> {
  var gaps = "\u{b4}\u{2bc}`".char_list()
  for code in 0..0x20000 {
    char = Char.of(u32(code)) else continue
    if char.is_space() or unicode.category(char).label.starts_with("P") { gaps.push(char) }
  }

  gaps
}

test "any space or punctuation is left out, but keeps two digits apart" {
  for gap in all_gaps() {
    expect key("{gap}Di {gap}Neil 1{gap}") == key("DiNeil1")
    expect key("1{gap}2") == key("1 2") and key("1{gap}2") != key("12")
  }
}

test "of all spaces and punctuation, just a # counts when it's straight after a letter" {
  expect all_gaps().filter(gap => key("C{gap}") != key("C")) == "#﹟＃".char_list()
}
