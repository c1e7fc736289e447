// Builds names from their parts, so it knows what each one means without reading it, and compares
// that with how it's spelled, typeset and listed.
import unicode
import ./names { is_unidentified, marked_up, tidy, typeset }
import ./specimen { Specimen, Status, lines_of }

// Both tables are in the order that a list should have.
table Qualifier | written: Str {
  plain         | ""
  doubtful      | "?"
  aff           | "aff. "
  cf            | "cf. "
  indet         | "indet. "
  nr            | "nr. "
  undet         | "undet. "
}

// Capitals don't matter in `free`, and `rest` has to be kept as it is. Brackets mark italics.
table Taxon | free: Str      | rest: Str         | shown: Str {
  affinia   | "Affinia nova" | ""                | "[Affinia nova]"
  genus     | "Agra"         | ""                | "[Agra]"
  compared  | "Agra"         | " cf. lucens"     | "[Agra] cf.[ lucens]"
  patronym  | "Agra erwini"  | ""                | "[Agra erwini]"
  species   | "Agra lucens"  | ""                | "[Agra lucens]"
  authored  | "Agra lucens"  | " Erwin, 2002"    | "[Agra lucens] Erwin, 2002"
  zabrus    | "Zabrus"       | " sp. A"          | "[Zabrus] sp. A"
  nothing   | ""             | ""                | ""
  family    | "Carabidae"    | ""                | "Carabidae"
  divided   | "Carabidae"    | " Lebiini"        | "Carabidae Lebiini"
  order     | "Coleoptera"   | ": Carabidae"     | "Coleoptera: Carabidae"
  cluster   | "Cucujoidea"   | " LARVAE"         | "Cucujoidea LARVAE"
  subfamily | "Harpalinae"   | ":Lebiini"        | "Harpalinae:Lebiini"
  tribe     | "Lebiini"      | ", Agra or Onota" | "Lebiini, Agra or Onota"
}

type Capitals = as_written | lower | upper

fn Capitals.apply(self, text: Str) -> Text {
  match self {
    :as_written => text
    :lower => text.lower_ascii()
    :upper => text.upper_ascii()
  }
}

table Gap      | text: Str {
  space        | " "
  spaces       | "  "
  unbreakable  | "\u{a0}"
  period       | "."
  period_space | ". "
}

data Typing { capitals: Capitals, gap: Gap }

fn Typing.of(self, qualifier: Qualifier, name: Str) -> Text {
  match qualifier {
    :plain => name
    :doubtful => "?{@gap.text.replace(".", "")}{name}"
    else => "{@capitals.apply(qualifier.name)}{@gap.text}{name}"
  }
}

data Drawn { qualifier: Qualifier, taxon: Taxon, typing: Typing }

fn Drawn.spelled(self) -> Text {
  tidy(@typing.of(@qualifier, @typing.capitals.apply(@taxon.free) + @taxon.rest))
}

test "a name is written as it was meant, however it's typed" (name: Drawn) {
  expect marked_up(name.spelled()) == "{name.qualifier.written}{name.taxon.shown}".trim()
  if not name.spelled().is_empty() {
    expect is_unidentified(name.spelled()) == not name.taxon.shown.starts_with("[")
  }
}

test "names are listed by taxon, then by qualifier, and each has its own total" (
  drawn: List<(Drawn, Status)>,
) {
  named = drawn.filter(((name, status)) => not name.spelled().is_empty() and not status.is_primary)
  meant = named
    .sorted_by(((name, status)) => (Int(name.taxon), Int(name.qualifier), -Int(status)))
    .map(((name, status)) => Specimen { name: name.spelled(), status })
  lines = lines_of(named.map(((name, status)) => Specimen { name: name.spelled(), status }))
  expect lines.flat_map(line => List.filled(line.count, line.item)) == meant
  expect lines.size
    == Set.of(named.map(((name, status)) => (name.taxon, name.qualifier, status))).size
}

// Scraps to run together, which make more of a mess than anyone would type. The dotless ı and the
// dotted İ change into other letters when their case does.
const scraps: List<Text> = [
  " ", " ", " ", "\u{a0}", "\u{2009}", "\u{feff}", ".", ":", ",", "?", "cf", "NR", "Aff", "undet",
  "ındet", "İ", "agra", "Lucens", "CARABIDAE", "ini", "coleoptera", "é", "ß", "7",
]

type Scrap = Int where 0 <= it < 24

fn mess(picks: [Scrap]) -> Text { picks.map(at => scraps[at]).join("") }

test "a name that's been spelled comes out the same again" (picks: List<Scrap>, text: Text) {
  name = tidy(each(mess(picks), text, mess(picks) + text))
  expect tidy(name) == name
}

test "typesetting a name changes none of its text" (picks: List<Scrap>) {
  saved = unicode.words(mess(picks).replace("\u{feff}", "")).join(" ")
  name = each(saved, tidy(mess(picks)))
  expect typeset(name).map(piece => piece.text).join("") == name
}

test "whatever follows a qualifier is treated as it would be alone" (
  qualifier: Qualifier,
  typing: Typing,
  picks: List<Scrap>,
) {
  alone = tidy(mess(picks))
  if alone.is_empty() { return }
  qualified = tidy(typing.of(qualifier, mess(picks)))
  expect marked_up(qualified) == qualifier.written + marked_up(alone)
  expect is_unidentified(qualified) == is_unidentified(alone)
}

test "whatever follows a group of genera keeps its capitals, and is upright" (picks: List<Scrap>) {
  rest = unicode.words(mess(picks).replace("\u{feff}", "")).join(" ")
  group = each("Carabidae ", "Carabidae: ")
  name = tidy(group.upper_ascii() + rest)
  expect marked_up(name) == (group + rest).trim() and is_unidentified(name)
}

// What a typesetter may put in place of plain text, with no difference that a reader can see.
table Disguise | plain: Str | set_as: Str {
  thin_space   | " "        | "\u{2009}"
  narrow_space | " "        | "\u{202f}"
  soft_hyphen  | "a"        | "a\u{ad}"
  zero_width   | "f"        | "\u{200b}f"
  direction    | "A"        | "\u{200e}A"
  joined_file  | "l"        | "\u{feff}l"
  fi           | "fi"       | "\u{fb01}"
  fl           | "fl"       | "\u{fb02}"
  ff           | "ff"       | "\u{fb00}"
  hyphen       | "-"        | "\u{2010}"
  firm_hyphen  | "-"        | "\u{2011}"
  loose_accent | "é"        | "e\u{301}"
}

test "names that look the same are spelled the same" (name: Drawn, disguises: List<Disguise>) {
  plain = each(name.spelled(), "aff. Agra flavofimbriata", "Agra c-nigrum Guérin-Méneville, 1844")
  var copied = plain
  for it in disguises { copied = copied.replace(it.plain, it.set_as) }
  expect tidy(copied) == plain
}

test "signs that a reader can tell apart are left as they were typed" {
  name = each("Agra sp. nº 2", "Agra sp. A²", "Agra lucens ♀", "Agra sp. 1–3")
  expect tidy(name) == name
}

test "a name with loose accents comes out the same again" (picks: List<(Scrap, Bool)>) {
  name = tidy(
    picks.map(((at, has_accent)) => scraps[at] + if has_accent { "\u{301}" } else { "" }).join("")
  )
  expect tidy(name) == name
}

// The parts of a species' name, as they should be written.
table Subgenus | text: Str {
  left_out     | " "
  one_word     | " (Morphocarabus) "
  accented     | " (Écarabus) "
  abbreviated  | " (M.) "
  doubted      | " (?Morphocarabus) "
  unspaced     | " (Morphocarabus)"
  joined       | "(Morphocarabus) "
  strict       | " (s. str.) "
  tight        | " (s.str.) "
  broad        | " (sensu lato) "
  named_strict | " (Morphocarabus s. str.) "
}

table Epithet | text: Str {
  plain       | "monilis"
  accented    | "mülleri"
  initial     | "černyi"
  hyphenated  | "c-nigrum"
  loose       | "lo\u{323}\u{301}si"
}

table Ending | text: Str {
  nothing    | ""
  author     | " Haury"
  with_year  | " Guérin-Méneville, 1844"
  moved      | " (Fabricius, 1792)"
  unspaced   | "(Fabricius)"
  comma      | ", Fabricius, 1792"
  new        | " sp. nov."
  doubted    | "?"
  code       | " TUIC 1001"
}

data Species { qualifier: Qualifier, subgenus: Subgenus, epithet: Epithet, ending: Ending }

// The pattern is repeated, and says which letters are capitals.
fn in_capitals(text: Str, pattern: [Bool]) -> Text {
  var typed = ""
  for letter in text.chars {
    is_capital = pattern.size > 0 and pattern[typed.char_count() % pattern.size]
    typed.push_char(
      if is_capital { unicode.upper_char(letter) } else { unicode.lower_char(letter) }
    )
  }

  typed
}

test "no capitals in a genus, its subgenus or its species make another name" (
  name: Species,
  capitals: List<Bool>,
) {
  (start, end) = (name.qualifier.written, name.ending.text)
  binomial = unicode.nfc("Carabus{name.subgenus.text}{name.epithet.text}")
  spelled = tidy("{start}{in_capitals(binomial, capitals)}{end}")
  expect spelled == "{start}{binomial}{end}"

  // A word that runs into punctuation is left upright.
  if end.is_empty() or end.starts_with(" ") {
    epithet = unicode.nfc(name.epithet.text)
    expect typeset(spelled).any(it => it.is_italic and it.text.ends_with(epithet))
  }
}

test "an author with a year, or a code, keeps its capitals where a species could be" (
  subgenus: Subgenus,
) {
  ending = each(
    "Erwin, 1982",
    "Guérin-Méneville, 1844",
    "Erwin & Pogue, 1988",
    "Erwin et al., 1988",
    "Erwin, Pogue & Smith, 1988",
    "Latr.",
    "Sp. 1",
    "AB",
    "TUIC1001",
    "BOLD:AAA1234",
  )

  expect tidy("Carabus{subgenus.text}{ending}").ends_with(ending)
}

test "a jumble of those parts comes out the same again, and is typeset whole" (picks: List<u8>) {
  parts: List<Text> = [
    " ", " ", "(", ")", ".", ",", "-", "cf", "Agra", "MÜL", "S", "str", "idae", "İ", "1982",
  ]
  name = tidy(picks.map(at => parts[Int(at) % parts.size]).join(""))
  expect tidy(name) == name and typeset(name).map(piece => piece.text).join("") == name
}
