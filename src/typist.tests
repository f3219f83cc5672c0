// Draws names as people type or paste them, for tests of which are the same one.
import random
import unicode

// Each row has the ways to type one word, and starts with the plainest. No two are the same word.
const spellings: List<List<Text>> = [
  ["ann", "Ann", "ANN", "Ａｎｎ"],
  ["anna", "Anna"],
  ["ali", "Ali", "ALI", "ALİ"],
  ["li", "Li", "li."],
  ["işik", "Işık", "IŞIK", "ışık"],
  ["josé", "José", "JOSÉ", "Jose\u{301}"],
  ["jose", "Jose", "JOSE"],
  ["strauss", "Strauß", "STRAUSS"],
  ["oneil", "O'Neil", "O’Neil", "O´Neil", "OʼNeil", "O`Neil"],
  ["smithjones", "Smith-Jones", "Smith–Jones", "Smith - Jones"],
  ["李"],
  ["c", "C", "C #", "Cʼ#"],
  ["c#", "C#", "Ｃ＃", "C﹟", "C##"],
  ["c++", "C++", "C++#"],
  ["josé#", "Jose\u{301}#"],
  ["सी"],
  ["सी#"],  // Its letter ends in a mark.
  ["🔴", "🔴#"],
  ["🔵"],
  ["1", "１", "1#"],
  ["2", "２"],
  ["12", "１２"],
  ["٣"],
]

const spaces: List<Text> = [" ", "  ", "\t", "\u{a0}", "\u{3000}"]

const punctuation: List<Text> = [
  ", ",
  "-",
  ".",
  " #",
  "/",
  "・",
  "?",
  "'",
  "\u{b4}",
  "\u{2bc}",
  "`",
]

const invisible: List<Text> = ["\u{ad}", "\u{200b}", "\u{200e}", "\u{feff}", "\u{1}"]

// Two drawn names are the same one just if their `plain` spellings are equal.
pub data Drawn { words: List<Int>, plain: Text }

pub type Typist { rng: random.Rng }

pub fn Typist.new(seed: u64) -> Typist { Typist { rng: random.new(seed) } }

fn is_number(word: Int) -> Bool { spellings[word][0].char_list().all(c => unicode.is_digit(c)) }

fn parts_numbers(words: [Int], at: Int) -> Bool {
  at > 0 and is_number(words[at - 1]) and is_number(words[at])
}

pub fn Typist.draw(edit self) -> Drawn {
  words = List<Int>.filled_by(1 + @rng.below(2), _ => @rng.below(spellings.size))
  var plain = ""
  for at, word in words {
    if parts_numbers(words, at) { plain.add(" ") }
    plain.add(spellings[word][0])
  }

  Drawn { words, plain }
}

fn Typist.pick(edit self, choices: [Text]) -> Text {
  @rng.choice(choices) else panic("there's a choice")
}

fn Typist.gap(edit self) -> Text { @pick(spaces + punctuation) }

// A gap may go anywhere but inside a number or a word with a #. It's only needed between numbers.
pub fn Typist.typed(edit self, name: Drawn) -> Text {
  var text = ""
  for at, word in name.words {
    if parts_numbers(name.words, at) or @rng.below(2) == 0 { text.add(@gap()) }
    is_whole = is_number(word) or spellings[word][0].ends_with("#")
    for char in @pick(spellings[word]).char_list() {
      text.push_char(char)
      if @rng.below(8) == 0 { text.add(@pick(invisible)) }
      if @rng.below(8) == 0 and not is_whole { text.add(@gap()) }
    }
  }

  text
}

// Returns up to three spaces and invisible characters.
pub fn Typist.blank(edit self) -> Text {
  List.filled_by(@rng.below(4), _ => @pick(spaces + invisible)).join("")
}

// Returns some punctuation among blanks, which can be seen but leaves nothing to compare.
pub fn Typist.just_punctuation(edit self) -> Text {
  List.filled_by(1 + @rng.below(3), _ => @blank() + @pick(punctuation)).join("") + @blank()
}
