// Splits what a character says into words.
import unicode

// `start` and `end` are byte offsets. Spellings that differ only in case, or in how their letters
// are encoded, have the same `key`.
pub data Word { start: Size, end: Size, key: Text }

type CharKind =
  | letter
  | lone_letter  // of a script that has no spaces, so that each one has to count as a word
  | attached     // an accent, or something invisible such as a soft hyphen
  | apostrophe
  | separator

// A game's line break, which is typed as a backslash and an n, counts as a space in speech. Two
// take its place, so that no offset changes.
pub fn spaced(said: Str) -> Text { said.replace(`\n`, "  ") }

// Returns the words, of which "ain't" is one.
pub fn split(text: Str) -> List<Word> { scan_speech(text, joins_apostrophes: true) }

pub fn split_name(name: Str) -> List<Word> { scan(name, joins_apostrophes: true) }

// Also splits at apostrophes, so that a search for "god" finds it in "god's".
pub fn split_finely(text: Str) -> List<Word> { scan_speech(text, joins_apostrophes: false) }

// Returns just the letters and digits, in a form that no case, spacing or punctuation changes.
pub fn bare(text: Str) -> Text {
  claim result.is_empty() == (split(text).size == 0)

  found = split(text)
  if found.is_empty() { return "" }
  var letters = ""
  letters.reserve(text.size + 1)
  for word in found {
    for char in word.key.chars {
      if char_kind(char) is not (:apostrophe | :separator) { letters.push_char(char) }
    }
  }

  // Korean letters may combine once nothing parts them.
  if not letters.is_ascii() { letters = unicode.nfkc(letters) }

  // The prover can't see that a word has a letter, so this shows that the result isn't empty.
  letters.push(' ')
  letters
}

// Few lines have a backslash, and the rest needn't be copied.
fn scan_speech(text: Str, joins_apostrophes: Bool) -> List<Word> {
  if text.has('\\') { scan(spaced(text), joins_apostrophes) } else { scan(text, joins_apostrophes) }
}

fn scan(text: Str, joins_apostrophes: Bool) -> List<Word> {
  var spans = List<(Size, Size)>(), previous = CharKind.separator
  for (at, char) in unicode.char_indices(text) {
    kind = char_kind(char)
    continues = match kind {
      :letter => previous is :letter | :apostrophe
      :attached => previous is :letter | :lone_letter
      else => false
    }

    end = at + char.utf8_size()
    if continues {
      spans[spans.size - 1].1 = end
    } else if kind is :letter | :lone_letter {
      spans.push((at, end))
    }

    previous = match kind {
      :attached => previous
      :apostrophe if not (joins_apostrophes and previous is :letter) => :separator
      else => kind
    }
  }

  spans.map(((start, end)) => Word { start, end, key: key_of(text[start..end]) })
}

fn char_kind(char: Char) -> CharKind {
  match char {
    'a'..='z' | 'A'..='Z' | '0'..='9' => return :letter
    '\'' | '’' | 'ʼ' => return :apostrophe
    '\0'..='\x7f' | '\u{200b}' => return :separator
    // Unicode gives these Japanese letters no script.
    'ー' | 'ｰ' | '〆' | '〼' | '〱'..='〵' => return :lone_letter
    'ﾞ' | 'ﾟ' => return :attached
    else => {}
  }

  if unicode.is_default_ignorable(char)
      or unicode.category(char) is :nonspacing_mark | :spacing_mark | :enclosing_mark {
    return :attached
  }

  if not unicode.is_letter(char) and not unicode.is_digit(char) { return :separator }
  match unicode.script(char) {
    :han | :hiragana | :katakana | :thai | :lao | :khmer | :myanmar => :lone_letter
    else => :letter
  }
}

// Returns the form in which words and names are compared.
pub fn key_of(text: Str) -> Text {
  if text.is_ascii() { return text.lower_ascii() }
  var visible = ""
  for char in text.chars {
    if char_kind(char) is :apostrophe {
      visible.push('\'')
    } else if not unicode.is_default_ignorable(char) {
      visible.push_char(char)
    }
  }

  // Unicode's own lower case of the Turkish İ keeps a second dot.
  unicode.name_key(unicode.nfkc(visible)).replace("i\u{307}", "i")
}
