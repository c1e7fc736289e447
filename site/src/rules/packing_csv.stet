// A packing list as CSV, so that a museum can load the new names into its catalog.
import csv
import ./csv_style { specimen_cells, with_byte_order_mark }
import ./packing { Account, PackingList }
import ./specimen { Specimen }

pub fn packing_csv(list: PackingList) -> Text {
  var out = csv.Writer.for_people(',')
  out.write_row(["Lot", "Lent as", "Name", "Type status", "Note", "Specimens", "Where"])
  for index, box in list.boxes {
    for line in box.lines {
      account = list.account(line.item.lot) else panic("every packed lot is reconciled")
      out.write_row(row(list, account, line.item.specimen, line.count, "Box {index + 1}"))
    }
  }

  for account in list.accounts {
    for line in account.newly_kept {
      out.write_row(row(list, account, line.item, line.count, "Kept"))
    }
  }

  with_byte_order_mark(out.take_text())
}

fn row(
  list: PackingList,
  account: Account,
  specimen: Specimen,
  count: Int,
  place: Str,
) -> List<Text> {
  paperwork: List<Text> = [list.source(account.lot), account.entry.label]
  paperwork + specimen_cells(specimen, count) + [place]
}
