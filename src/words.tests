fn keys(words: [Word]) -> Text { words.map(word => word.key).join("|") }

test "punctuation and emphasis aren't part of a word" {
  expect keys(split("Arr, _BLESS_ ye...*amen*—well-met.no:2")) == "arr|bless|ye|amen|well|met|no|2"
  expect split(" ?! ").is_empty()
}

test "an apostrophe joins two parts of a word, unless it's split finely" {
  expect keys(split("'Tis God’s, ain't it? 'No''m'")) == "tis|god's|ain't|it|no|m"
  expect keys(split_finely("'Tis God’s, d'ye")) == "tis|god|s|d|ye"
}

test "case, encoding and invisible characters don't hide a word" {
  expect keys(split("CAFÉ cafe\u{301} ca\u{ad}fé ｃａｆé")) == "café|café|café|café"
  expect keys(split("Straße STRASSE a\u{200b}b")) == "strasse|strasse|a|b"
}

test "in a script without spaces, each letter is a word" {
  expect keys(split("海賊だ、OKか")) == "海|賊|だ|ok|か"
}

test "words are in order, and each is where it says" (text: Text) {
  for found in [split(text), split_finely(text)] {
    var from = 0
    for word in found {
      expect from <= word.start < word.end and key_of(text[word.start..word.end]) == word.key
      from = word.end
    }
  }
}

fn letters(first: Int, last: Int) -> List<Char> {
  List
    .filled_by(last - first + 1, at => first + at)
    .filter_map(code => Char.of(u32(code)))
    .filter(char => unicode.is_letter(char))
}

test "no kana joins the word after it, and its width doesn't matter" {
  for char in letters(0x3005, 0x30ff) + letters(0xff66, 0xff9f) {
    expect keys(split("ｶ{char}ok")).ends_with("|ok")
  }

  for char in letters(0xff66, 0xff9f) {
    expect keys(split("ﾊ{char}")) == keys(split(unicode.nfkc("ﾊ{char}")))
  }
}

// The capital of Turkish ı is I, which is also the capital of i. README.md has that as a limit.
test "every letter but ı is the same in either case" {
  for char in letters(0, 0xffff).filter(char => char != 'ı') {
    expect key_of("{unicode.upper_char(char)}") == key_of("{char}")
    expect key_of("{unicode.lower_char(char)}") == key_of("{char}")
  }
}

// Each has its spellings, which differ only in case or in how they're encoded.
const alphabet = [
  "a A ａ",
  "e E",
  "é É e\u{301}",
  "ß ss SS",
  "σ ς Σ",
  "l L ŀ",
  "1 １",
  "海",
  "ㅋ",
  "ㅠ",
]

const marks = [
  "",
  "",
  " ",
  "-",
  "'",
  "’",
  "´",
  "‘",
  ".",
  ", ",
  "·",
  "*",
  "\u{200b}",
  "。",
  `\n`,
  "$",
]

// Each pick gives a letter of the alphabet, its spelling, and the mark that follows it.
fn spelled(picks: [(u8, u8, u8)]) -> Text {
  pieces = picks.map(((letter, spelling, mark)) => {
    spellings = alphabet[letter % alphabet.size].words().list()
    "{spellings[spelling % spellings.size]}{marks[mark % marks.size]}"
  })

  pieces.join("")
}

test "texts are copies just if they have the same letters and digits in the same order" (
  picks: List<(u8, u8, u8)>,
  other_picks: List<(u8, u8, u8)>,
) {
  plain = picks.map(pick => (pick.0, u8(0), u8(0)))
  expect bare(spelled(picks)) == bare(spelled(plain))

  has_same_letters =
    picks.map(pick => pick.0 % alphabet.size) == other_picks.map(pick => pick.0 % alphabet.size)
  expect (bare(spelled(picks)) == bare(spelled(other_picks))) == has_same_letters
}

test "no character but a letter, a digit or an accent tells two copies apart" {
  for char in List.filled_by(0x3100, code => code).filter_map(code => Char.of(u32(code))) {
    counts = unicode.is_letter(char)
      or unicode.is_digit(char)
      or unicode.category(char) is :nonspacing_mark | :spacing_mark | :enclosing_mark
    if not counts { expect bare("good{char}bye") == bare("goodbye") }
  }
}
