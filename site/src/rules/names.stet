// The conventions for writing a beetle's scientific name.
import unicode

// Spells a typed name in the one way that totals will recognize, so "agra  Lucens" is counted with
// "Agra lucens". What follows the species, such as an author or a code, keeps its capitals.
pub fn tidy(typed: Str) -> Text {
  var words = words_of(typed)
  if words.size > 0 { words[0] = capitalized(words[0]) }
  if words.size > 1 and is_latin_word(words[1]) { words[1] = words[1].lower_ascii() }
  words.join(" ")
}

// Names that are pasted from a paper often have spaces that don't break.
fn words_of(text: Str) -> List<Text> {
  spaced = unicode.trim(text).replace("\u{a0}", " ")
  spaced.words().list().map(word => "{word}")
}

fn capitalized(word: Str) -> Text {
  var text = ""
  for letter in unicode.lower(word).chars {
    text.push_char(if text.is_empty() { unicode.upper_char(letter) } else { letter })
  }

  text
}

fn is_latin_word(word: Str) -> Bool {
  word.size > 2 and word.bytes.all(it => it is 'a'..='z' | 'A'..='Z' | '-')
}

// Whether a name begins with that of a family, a tribe or another group of genera.
pub fn is_above_genus(name: Str) -> Bool {
  first = name.cut(' ').0
  first == "Coleoptera" or ["oidea", "idae", "inae", "ini"].any(ending => first.ends_with(ending))
}

pub data Piece { text: Text, is_italic: Bool }

// A genus and its species are set in italics. Families, authors and notes such as "sp." aren't.
pub fn typeset(name: Str) -> List<Piece> {
  if is_above_genus(name) { return [Piece { text: name, is_italic: false }] }
  var pieces = List<Piece>()
  for at, word in words_of(name) {
    is_italic = at == 0 or (is_latin_word(word) and word == word.lower_ascii() and word != "near")
    text = if at == 0 { word } else { " {word}" }
    if edit pieces.last() is some(last) and last.is_italic == is_italic {
      last.text.add(text)
    } else {
      pieces.push(Piece { text, is_italic })
    }
  }

  pieces
}
