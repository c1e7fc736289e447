// Whether a word is a species' epithet, such as "lucens". Spelling, primary types and italics each
// ask that, and here is where their answers differ.
//
//                        To spell      For a type    In italics
//   Lucens               yes           yes           no
//   lucens?              yes           yes           no
//   lucens.              no            yes           no
//   Lucens, 2002         no            yes           no
//   ce, or in Cyrillic   no            yes           no
//   species              yes           no            yes
//   near                 yes           no            no
import unicode
import ./qualifiers { cut_qualifier }

// A shorter word may be a code, as in "Agra AB".
const shortest_word = 3

// What a working name has in place of a species, even without a period. Most are set as any other
// word would be, but some are never in italics.
const upright_placeholders: List<Text> = ["near"]

const placeholders: List<Text> = upright_placeholders
  + ["gen", "morph", "morphospecies", "msp", "new", "nov", "sp", "spec", "species", "spp"]

pub fn is_placeholder(word: Str) -> Bool {
  placeholders.has(word) or cut_qualifier(word) is not none
}

// Returns the epithet that the rest of a name begins with, in lower case, and what follows it.
// Spelling changes what she typed, so it leaves alone whatever may be an author or a code. A
// placeholder passes, since that's written in lower case too.
pub fn cut_epithet_to_spell(rest: Str) -> (Text, Str)? {
  (word, after) = unicode.split_prefix_where(rest, is_in_latin_word)
  if not is_latin_word(word) or not can_follow_a_species(after) { return none }
  (unicode.lower_simple(word), after)
}

// The same, for the species that a primary type stands for. Missing one would let it have a second
// type, so this takes any word but a working name's abbreviation, code or placeholder.
pub fn cut_epithet_for_a_type(rest: Str) -> (Text, Str)? {
  (word, after) = unicode.split_prefix_where(rest, it => unicode.is_letter(it) or it == '-')
  epithet = unicode.lower_simple(word)
  is_abbreviated = after.starts_with(".") and after != "."
  is_code = word.char_count() < (if word == epithet { 2 } else { shortest_word })
    or after.bytes.first() is some('0'..='9')
  if is_abbreviated or is_code or is_placeholder(epithet) { none } else { (epithet, after) }
}

// This is asked of each whole word after the genus, so a capital is all that tells an author.
pub fn is_epithet_in_italics(word: Str) -> Bool {
  is_latin_word(word) and word == unicode.lower_simple(word) and not upright_placeholders.has(word)
}

fn is_latin_word(word: Str) -> Bool {
  word.chars.all(is_in_latin_word) and unicode.grapheme_count(word) >= shortest_word
}

fn is_in_latin_word(letter: Char) -> Bool {
  is_accent = unicode.mark_category(letter) is not none
  letter == '-' or is_accent or (unicode.is_letter(letter) and unicode.script(letter) == :latin)
}

// A word that runs into anything else is an abbreviation or a code. An author is known by the year
// that follows a comma or the coauthors.
fn can_follow_a_species(text: Str) -> Bool {
  if text.bytes.first() is not none | some(' ' | ',' | ';' | '(' | '?') { return false }
  (before_number, rest) = unicode.split_prefix_where(text, it => not it.is_digit())
  has_year = unicode.split_prefix_where(rest, it => it.is_digit()).0.size == 4
  link = before_number.trim()
  has_coauthors = link.starts_with("&")
    or link.starts_with("et ")
    or link.starts_with("and ")
    or (link.starts_with(",") and link.has('&'))
  not (has_year and (link == "," or has_coauthors))
}
