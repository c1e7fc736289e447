// Builds names from their parts, so it knows which are one species without reading them, and
// compares that with the primary types that a ledger allows.
import ./fixtures { agra, carabid, north_carabids, south_carabids, two_museums }
import ./ledger { Ledger }

type Genus = agra | lebia

table Subgenus | text: Str {
  left_out     | ""
  agridia      | " (Agridia)"
  strict       | " (s. str.)"
}

// Each of these is a different taxon.
table Epithet | text: Str       | is_working: Bool {
  lucens      | "lucens"        | false
  andina      | "lucens andina" | false
  aurea       | "lucens aurea"  | false
  accented    | "mülleri"       | false
  hyphenated  | "c-nigrum"      | false
  short       | "ce"            | false
  first       | "sp. 1"         | true
  no_period   | "sp"            | true
  numbered    | "morpho1"       | true
  lettered    | "AB"            | true
  new         | "nov. sp."      | true
  spelled_out | "species"       | true
  compared    | "cf lucens"     | true
  near        | "near lucens"   | true
}

table Ending | text: Str {
  plain      | ""
  author     | " Erwin"
  with_year  | " (Erwin, 2002)"
  comma      | ", Erwin"
  unspaced   | "(Erwin)"
  apostrophe | " d'Orbigny"
  new        | " sp. nov."
  number     | " 2"
}

data Drawn { genus: Genus, subgenus: Subgenus, epithet: Epithet, ending: Ending }

fn Drawn.text(self) -> Text {
  genus = if @genus == :agra { "Agra" } else { "Lebia" }
  "{genus}{@subgenus.text} {@epithet.text}{@ending.text}"
}

fn are_one_species(one: Drawn, other: Drawn) -> Bool {
  if one.epithet.is_working { return one == other }
  one.genus == other.genus and one.epithet == other.epithet
}

// Each way in which a primary type can come by a name.
type Way = marking | naming | renaming_everywhere | redetermining

// Returns false if that's refused.
fn give_a_type(edit ledger: Ledger, lot: LotId, name: Str, way: Way) -> Bool {
  wanted = Specimen { name, status: :lectotype }
  earlier = Specimen { ..wanted, name: "Zabrus prior" }
  if way is :naming | :renaming_everywhere { ledger.assign(lot, carabid, 1, earlier) }
  before = copy ledger
  {
    match way {
      :marking => ledger.assign(lot, carabid, 1, wanted)
      :naming => ledger.assign(lot, earlier, 1, wanted)
      :renaming_everywhere => ledger.rename(earlier.name, name)
      :redetermining => {
        var beetles = ledger.lots[lot].unsettled()
        beetles[beetles.size - 1] = wanted
        ledger.redetermine(Map.of_pairs([(lot, beetles)]))
      }
    }
  } catch _ {
    expect ledger == before
    return false
  }

  true
}

test "a second primary type is allowed just if it's of another species" (
  one: Drawn,
  drawn: Drawn,
  way: Way,
) {
  // Two names that are drawn freely are seldom of one species.
  other = each(drawn, Drawn { ..drawn, genus: one.genus, epithet: one.epithet })
  var ledger = two_museums()
  ledger.assign(north_carabids, carabid, 1, Specimen { name: one.text(), status: :holotype })
  is_allowed = give_a_type(edit ledger, each(north_carabids, south_carabids), other.text(), way)
  expect is_allowed == not are_one_species(one, other)
}

test "no primary type is given a qualified name" (name: Drawn, way: Way) {
  var ledger = two_museums()
  qualifier = each("?", "aff. ", "cf. ", "indet. ", "nr. ", "undet. ", "Cf ")
  expect not give_a_type(edit ledger, north_carabids, qualifier + name.text(), way)
}

test "no primary type is given a name of one word" (subgenus: Subgenus, way: Way) {
  var ledger = two_museums()
  word = each("Agra", "Carabidae", "Carabidae:Agra")
  expect not give_a_type(edit ledger, north_carabids, word + subgenus.text, way)
}
