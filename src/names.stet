// Decides whether two names that people have typed are the same one.
import sha256
import unicode

// Two names have the same key if they match with their spaces and punctuation left out, except that
// those keep two digits apart, and a # straight after a letter is part of the name. Case and
// invisible characters make no difference, but accents do.
pub fn key(name: Str) -> Text {
  // Gaps are found before NFKC as well as after, since it turns some, such as ´, into accents.
  var visible = ""
  for char in unicode.nfc(name).chars {
    if is_invisible(char) { continue }
    visible.push_char(if is_gap(char) and char is not '#' | '﹟' | '＃' { ' ' } else { char })
  }

  // Turkish pairs I with ı and İ with i, so all four have to count as one letter.
  unicode.name_key(close_gaps(unicode.nfkc(visible))).replace("ı", "i").replace("i\u{307}", "i")
}

// Stands for a name's key where that may be too long, as it can take 6,000 bytes.
pub type Digest = [u8; 32]

pub fn digest(name: Str) -> Digest { sha256.sha256(key(name)) }

// Leaves out spaces and punctuation, but for one space between two digits, and a # after a letter.
fn close_gaps(text: Str) -> Text {
  var closed = "", base: Char = ' '  // the last character that was kept, apart from accents
  var follows_gap = false
  for char in text.chars {
    is_sharp = char == '#' and unicode.is_letter(base) and not follows_gap
    if is_gap(char) and not is_sharp {
      follows_gap = true
      continue
    }

    if follows_gap and unicode.is_digit(base) and unicode.is_digit(char) { closed.push(' ') }
    closed.push_char(char)
    if not unicode.category(char).label.starts_with("M") { base = char }
    follows_gap = false
  }

  closed
}

pub fn is_blank(name: Str) -> Bool {
  name.chars.all(char => char.is_space() or is_invisible(char))
}

fn is_invisible(char: Char) -> Bool {
  unicode.is_default_ignorable(char) or (unicode.category(char) is :control and not char.is_space())
}

// Unicode's categories of punctuation are Pc, Pd and so on. They leave out three marks that people
// type for an apostrophe.
fn is_gap(char: Char) -> Bool {
  char.is_space()
    or unicode.category(char).label.starts_with("P")
    or char is '\u{b4}' | '\u{2bc}' | '`'
}

expect key("Di  O’NEIL\u{200e}") == "dioneil"
expect key("Grades 1 - 2") == "grades1 2"
expect key("Ann Ali") == key("Anna Li")
