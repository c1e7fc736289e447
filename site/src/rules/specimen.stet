// One beetle, and all that is known about it.
import ./counting { Line, count_up, listed }
import ./ids { ShipmentId }
import ./names

// A primary type is the unique reference for its species. A paratype is one of the other specimens
// that the species was described from, and has no special rules.
pub table Status | label: Str   | is_primary: Bool {
  ordinary       | "Not a type" | false
  paratype       | "Paratype"   | false
  holotype       | "Holotype"   | true
  lectotype      | "Lectotype"  | true
  neotype        | "Neotype"    | true
}

// Every rule about primary types reads the table, so a slip in it would pass them all.
claim every status: Status {
  status.is_primary == (status is :holotype | :lectotype | :neotype)
}

pub table Fate | label: Str {
  held         | "On the desk"
  returned     | "Going back"
  kept         | "Keeping"
}

// Two specimens of a lot that are equal in all of this are interchangeable.
pub data Specimen {
  name: Text,
  status: Status = :ordinary,
  note: Text = "",
  fate: Fate = :held,
  // The shipment that carried it home, or whose list told its owner that it was kept.
  settled_by: ShipmentId? = none,
  // Its name on that list, if it's been renamed since.
  listed_as: Text? = none,
} where listed_as is none or settled_by is not none

pub fn Specimen.is_settled(self) -> Bool { @settled_by is not none }

pub fn Specimen.is_packed(self) -> Bool { @fate == :returned and not @is_settled() }

pub fn Specimen.is_newly_kept(self) -> Bool { @fate == :kept and not @is_settled() }

pub fn Specimen.renamed(self, name: Str) -> Specimen {
  listed = @listed_as else @name
  Specimen { ..self, name, listed_as: if @is_settled() and listed != name { listed } else { none } }
}

// A settled beetle as its museum was told of it, whatever it's called now.
pub spec fn Specimen.as_listed(self) -> Specimen {
  Specimen { ..self, name: @listed_as else @name, listed_as: none }
}

pub fn Specimen.is_primary_type_of(self, name: Str) -> Bool { @status.is_primary and @name == name }

pub fn Specimen.is_named_like(self, other: Specimen) -> Bool {
  @status == other.status and @name == other.name
}

// The name that it's the primary type of, if it's one.
pub fn Specimen.typifies(self) -> Str? {
  if @status.is_primary { @name } else { none }
}

// Totals go by the whole name and the type status, so one species may have several. Only a primary
// type keeps the note that tells it apart.
pub fn Specimen.totaled_as(self) -> Specimen {
  claim result.name == @name and result.status == @status
  claim result.note == if @status.is_primary { @note } else { "" }

  // Where a beetle is going doesn't split its total.
  claim result.fate == :held and result.settled_by is none

  Specimen { name: @name, status: @status, note: if @status.is_primary { @note } else { "" } }
}

// As in "Agra lucens (holotype, female)".
pub fn Specimen.description(self) -> Text {
  var extras = List<Text>()
  if @status != :ordinary { extras.push(@status.name) }
  if not @note.is_empty() { extras.push(@note) }
  if extras.is_empty() { @name } else { "{@name} ({extras.join(", ")})" }
}

// Specimens are listed by name, with the types first under each.
pub fn Specimen.list_order(self, ranks: Map<Text, Int>) -> (Int, Int, Text) {
  (ranks[@name], -Int(@status), @note)
}

// Lists alike specimens together, but each primary type by itself.
pub fn lines_of(specimens: [Specimen]) -> List<Line<Specimen>> {
  claim result.sum(line => line.count) == specimens.size
  claim every line in result {
    line.count
      == if line.item.status.is_primary { 1 } else { specimens.count(it => it == line.item) }
  }

  // No beetle is left out or listed twice, and no line is for one that isn't there.
  claim every like: Specimen { listed(result, like) == specimens.count(it => it == like) }
  claim every line in result { line.count >= 1 and specimens.has(line.item) }

  ranks = names.ranks(specimens.map(it => it.name))
  count_up(specimens.sorted_by(it => it.list_order(ranks)), it => it.status.is_primary)
}
