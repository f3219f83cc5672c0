// Decides whether two names that people have typed are the same one.
import unicode

// Two names have the same key if they have the same words. Case, spacing, punctuation and invisible
// characters make no difference, but accents do.
pub fn key(name: Str) -> Text {
  var visible = ""
  for char in name.chars {
    if not is_invisible(char) { visible.push_char(char) }
  }

  // Turkish pairs I with ı and İ with i, so all four have to count as one letter.
  folded = unicode.name_key(unicode.nfkc(visible)).replace("ı", "i").replace("i\u{307}", "i")
  unicode.split_where(folded, parts_words).filter(word => not word.is_empty()).join(" ")
}

fn is_invisible(char: Char) -> Bool {
  unicode.is_default_ignorable(char) or (unicode.category(char) is :control and not char.is_space())
}

// Unicode's categories of punctuation are Pc, Pd and so on.
fn parts_words(char: Char) -> Bool {
  char.is_space() or unicode.category(char).label.starts_with("P")
}

expect key("Di  O’NEIL\u{200e}") == "di o neil"
expect key("Ann Ali") != key("Anna Li")
