// Reads lots from the lines of an invoice, or from rows that were copied from a spreadsheet.
import unicode
import ./lot { Count, Entry }
import ./names

pub data UnreadableLine { number: Int }
pub data OpenQuote { number: Int }

// One bad line fails them all, since a lot that's silently left out would never be returned.
pub fn read_entries(text: Str) -> List<Entry> {
  var entries = List<Entry>()
  for index, line in text.lines() {
    if line.is_blank() { continue }
    if has_open_quote(line) { fail OpenQuote { number: index + 1 } }
    entry = if line.has('\t') { read_row(line) } else { read_sentence(line) }
    entries.push(entry else fail UnreadableLine { number: index + 1 })
  }

  entries
}

// A spreadsheet puts quotes round a cell that has several lines, any of which might pass for a lot.
// Joining them up would be no safer, since two ditto marks look just the same.
fn has_open_quote(line: Str) -> Bool {
  line.split('\t').list().any(cell => {
    cell.starts_with("\"") and cell.bytes.count(it => it == '"') % 2 == 1
  })
}

// As in "48 Carabidae, Peru" or "48 x Carabidae, Peru".
fn read_sentence(line: Str) -> Entry? {
  (count, rest) = cut_word(line)
  (label, details) = cut_details(rest)
  entry_of(count, after_times_sign(label), details)
}

fn cut_word(text: Str) -> (Str, Str) {
  unicode.split_prefix_where(unicode.trim(text), it => not it.is_space())
}

// The details follow the first comma that isn't in parentheses, as an author's year may be.
fn cut_details(text: Str) -> (Str, Str) {
  var is_inside = false
  for at, byte in text.bytes {
    if byte is '(' | ')' { is_inside = byte == '(' }
    if byte == ',' and not is_inside { return (text[..at], text[at + 1..]) }
  }

  (text, "")
}

// The count and the name come first, in either order, and any other cells are details. A blank cell
// keeps its place, or a year or a locality would be taken for the count or the name.
fn read_row(line: Str) -> Entry? {
  var cells = line.split('\t').list().map(cell => "{unicode.trim(cell)}")
  if cells.size > 1 and is_times_sign(cells[1]) { _ = cells.remove(1) }
  [first, second, ..] = cells else return none
  details = cells[2..].filter(cell => not cell.is_empty()).join(", ")
  if entry_of(first, after_times_sign(second), details) is some(entry) { return entry }
  entry_of(second, first, details)
}

fn is_times_sign(word: Str) -> Bool { word is "x" | "X" | "×" }

// Only a sign that follows the count is dropped, since the X in "Agra sp. X" is part of the name.
fn after_times_sign(text: Str) -> Str {
  (first, rest) = cut_word(text)
  if is_times_sign(first) { rest } else { text }
}

fn entry_of(count: Str, name: Str, details: Str) -> Entry? {
  [number] = unicode.words(count).filter(word => not is_times_sign(word)) else return none
  label = names.tidy(name)

  // Otherwise "1 200 Carabidae" would be read as one beetle.
  if label.is_empty() or label[0].is_digit() { return none }
  Entry { label, details: unicode.trim(details), borrowed: try Count.of(try number.to_int()) }
}
