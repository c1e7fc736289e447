// A packing list as CSV, so that a museum can load the new names into its catalog.
import csv
import ./csv_style { specimen_cells, with_byte_order_mark }
import ./packing { Account, PackingList }
import ./specimen { Specimen }

pub fn packing_csv(list: PackingList) -> Text {
  var out = csv.Writer.for_people(',')
  out.write_row(["Lot", "Lent as", "Name", "Type status", "Note", "Specimens", "Where"])
  titles = list.lot_titles()
  for index, box in list.boxes {
    for line in box.lines {
      account = list.account(line.item.lot) else panic("every packed lot is reconciled")
      place = "Box {index + 1}"
      out.write_row(row(titles[account.lot], account, line.item.specimen, line.count, place))
    }
  }

  for account in list.accounts {
    for line in account.newly_kept {
      out.write_row(row(titles[account.lot], account, line.item, line.count, "Kept"))
    }
  }

  with_byte_order_mark(out.take_text())
}

fn row(title: Str, account: Account, specimen: Specimen, count: Int, place: Str) -> List<Text> {
  paperwork: List<Text> = [title, account.entry.label]
  paperwork + specimen_cells(specimen, count) + [place]
}
