// What the two CSV files, the packing list's and the worksheet, write in the same way.
import ./specimen { Specimen }

// Without this mark, Excel garbles accents and the signs for male and female.
pub fn with_byte_order_mark(csv: Str) -> Text { "\u{feff}{csv}" }

// The cells under Name, Type status, Note and Specimens.
pub fn specimen_cells(specimen: Specimen, count: Int) -> List<Text> {
  status = if specimen.status == :ordinary { "" } else { specimen.status.label }
  [specimen.name, status, specimen.note, "{count}"]
}
