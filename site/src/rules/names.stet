// The conventions for writing a beetle's scientific name.
import unicode
import ./epithets {
  cut_epithet_for_a_type, cut_epithet_to_spell, is_epithet_in_italics, is_placeholder,
}
import ./qualifiers { cut_qualifier }

// Cuts a name into its qualifier and its taxon, as "cf. " and "Agra", and respells neither.
fn parts_of(name: Str) -> (Str, Str) {
  whole = unicode.trim(name)
  var taxon = whole
  while cut_qualifier(taxon) is some((_, rest)) { taxon = rest }
  (whole.strip_suffix(taxon) else panic("only its start was cut off"), taxon)
}

// Spells a typed name in the one way that totals will recognize, so "agra  Lucens" is counted with
// "Agra lucens". What follows a species or a group, such as an author or a tribe, keeps its
// capitals.
pub fn tidy(typed: Str) -> Text {
  plain = as_it_looks(typed)
  var spelled = "", rest = unicode.trim(plain)
  while cut_qualifier(rest) is some((qualifier, after)) {
    spelled.add(qualifier.written)
    rest = after
  }

  spelled.add(tidy_taxon(rest))
  unicode.nfc(spelled.trim())
}

// Text that's copied from a paper has thin spaces, soft hyphens, ligatures and loose accents. They
// can't be seen, so they mustn't make one name into two.
fn as_it_looks(typed: Str) -> Text {
  var plain = ""
  for letter in typed.chars {
    if unicode.is_default_ignorable(letter) { continue }
    match letter {
      '\u{2010}' | '\u{2011}' => plain.add("-")
      '\u{fb00}'..='\u{fb06}' => plain.add(unicode.nfkc("{letter}"))
      else => plain.push_char(if letter.is_space() { ' ' } else { letter })
    }
  }

  unicode.nfc(plain)
}

// For a field that began with a saved name. That keeps its text unless it's been changed, even if
// it wouldn't be spelled so today.
pub fn tidy_if_changed(typed: Str, saved: Str) -> Text {
  if typed == saved { saved } else { tidy(typed) }
}

fn tidy_taxon(typed: Str) -> Text {
  spaced = words_of(typed).join(" ")
  if leading_group(spaced) is some(group) { return capitalized(group) + spaced[group.size..] }
  (genus, rest) = cut_genus(spaced)
  (species, after) = cut_epithet_to_spell(rest) else {
    first = spaced.cut(' ').0
    return capitalized(first) + spaced[first.size..]
  }

  between = spaced[genus.size..spaced.size - rest.size]
  subgenus: Text = if is_placeholder(species) { between } else { tidy_subgenus(between) }
  "{capitalized(genus)}{subgenus}{species}{after}"
}

// `text` has the parentheses and the spaces around them. One word there is spelled like a genus,
// and "s. str." is in lower case. Anything else may have an author in it, so it keeps its capitals.
fn tidy_subgenus(text: Str) -> Text {
  if is_sense(text) { return unicode.lower_simple(text) }
  (opening, name) = unicode.split_prefix_where(text, it => not unicode.is_letter(it))
  after_word = name.cut(' ').1 else ""
  is_one_name = is_sense(after_word) or not after_word.chars.any(unicode.is_word_char)
  if is_one_name { opening + capitalized(name) } else { text }
}

// Whether it says "in the strict sense" or "in the broad sense", however that's punctuated.
fn is_sense(text: Str) -> Bool {
  words = unicode.split_where(text, it => not unicode.is_letter(it)).map(unicode.lower_simple)
  words.filter(it => not it.is_empty())
    is ["s" | "sens" | "sensu", "s" | "str" | "stricto" | "l" | "lat" | "lato"]
}

fn words_of(text: Str) -> List<Text> { text.words().list().map(word => "{word}") }

// Each letter stays one letter, so that a word ends in the same place when it's read again.
fn capitalized(word: Str) -> Text {
  var text = ""
  for letter in unicode.lower_simple(word).chars {
    text.push_char(if text.is_empty() { unicode.upper_char(letter) } else { letter })
  }

  text
}

// The family, tribe or other group of genera that a taxon begins with. It may end at a colon or
// other punctuation, as in "Carabidae:Agra", or have some in it, as in "Pseudo-carabidae".
fn leading_group(taxon: Str) -> Str? {
  letters = unicode.split_prefix_where(taxon, unicode.is_letter).0
  word = taxon.cut(' ').0
  if is_group(letters) { letters } else if is_group(word) { word } else { none }
}

fn is_group(word: Str) -> Bool {
  lower = word.lower_ascii()
  lower == "coleoptera" or ["oidea", "idae", "inae", "ini"].any(ending => lower.ends_with(ending))
}

fn has_no_genus(taxon: Str) -> Bool { taxon.is_empty() or leading_group(taxon) is not none }

pub fn group_of(name: Str) -> Str? { leading_group(parts_of(name).1) }

pub fn is_unidentified(name: Str) -> Bool { has_no_genus(parts_of(name).1) }

pub fn is_qualified(name: Str) -> Bool { cut_qualifier(tidy(name)) is not none }

// A subgenus doesn't count as a word.
pub fn is_one_word(name: Str) -> Bool { cut_genus(tidy(name)).1.is_empty() }

// Returns a name's first word, and what follows that and any subgenus in parentheses.
fn cut_genus(name: Str) -> (Str, Str) {
  (genus, after) = unicode.split_prefix_where(name, it => it is not ' ' | '(')
  rest = after.trim()
  (genus, if rest.starts_with("(") { rest.cut(')').1?.trim() else rest } else { rest })
}

// What a primary type with this name stands for. That's its genus, its species and any subspecies,
// or else the whole name. It's tidied because a saved name may be spelled in another way.
pub fn species_of(name: Str) -> Text {
  whole = tidy(name)
  if is_qualified(whole) or is_unidentified(whole) { return whole }
  (genus, rest) = cut_genus(whole)
  (epithet, after) = cut_epithet_for_a_type(rest) else return whole
  next = unicode.split_prefix_where(after.trim(), it => it is not ' ' | ',' | '(').0
  is_subspecies = not next.is_empty() and next.chars.all(unicode.is_lower)
  if is_subspecies { "{genus} {epithet} {next}" } else { "{genus} {epithet}" }
}

// Sorting by this puts a qualified name where it would be without its qualifier, after the plain
// one. The taxon is tidied because a saved name may be spelled like "Cf. agra".
pub fn alphabetical_order(name: Str) -> (Text, Text) {
  (qualifier, taxon) = parts_of(name)
  if qualifier.is_empty() { (name, "") } else { (tidy_taxon(taxon), name) }
}

// Each name's place in a list, which has the unidentified at the end. Thousands of beetles may
// share a name, so they're sorted by this, and the name is only read once.
pub fn ranks(names: [Text]) -> Map<Text, Int> {
  in_order = Set.of(names).keys().sorted_by(it => (is_unidentified(it), alphabetical_order(it)))
  var places = Map<Text, Int>()
  for place, name in in_order { places[name] = place }
  places
}

pub data Piece { text: Text, is_italic: Bool }

// A genus and its species are set in italics. Qualifiers, families, authors and notes such as "sp."
// aren't.
pub fn typeset(name: Str) -> List<Piece> {
  (qualifier, taxon) = parts_of(name)
  if has_no_genus(taxon) { return [Piece { text: name, is_italic: false }] }
  var pieces = List<Piece>()
  if not qualifier.is_empty() { pieces.push(Piece { text: qualifier, is_italic: false }) }
  for at, word in words_of(taxon) {
    if at == 0 {
      add_piece(edit pieces, word, is_italic: true)
    } else if word.cut(')') is (subgenus, some(species)) and is_epithet_in_italics(species) {
      add_piece(edit pieces, " {subgenus})", is_italic: false)
      add_piece(edit pieces, species, is_italic: true)
    } else {
      add_piece(edit pieces, " {word}", is_italic: is_epithet_in_italics(word))
    }
  }

  pieces
}

fn add_piece(edit pieces: List<Piece>, text: Str, is_italic: Bool) {
  if edit pieces.last() is some(last) and last.is_italic == is_italic {
    last.text.add(text)
  } else {
    pieces.push(Piece { text, is_italic })
  }
}
