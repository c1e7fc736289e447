// Takes the trays out to a spreadsheet.
import icons { Icon }
import ../calendar
import ../rules/worksheet { worksheet }
import ../store

pub view WorksheetButtons() {
  fn download() {
    name = "worksheet-{calendar.today}.csv"
    Files.download(Files.from_bytes(name, "text/csv", worksheet(store.ledger)))
  }

  <button on.click={download()}><Icon name={icons.download}/>"Download worksheet"</button>
}
