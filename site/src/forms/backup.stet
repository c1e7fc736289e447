// Saves all of the work to a file, or replaces it.
import icons { Icon }
import json
import router
import uploads
import widgets/dialog
import widgets/toasts
import ../calendar
import ../parts/forms { Problem, explain }
import ../rules/ledger { Ledger }
import ../store
import ../workspace { Workspace }

pub action start_afresh() {
  skip if running

  detail = "This clears every museum, loan and shipment here. Undo brings them back until you close or reload the page."
  if not await dialog.confirm(
    "Start with an empty desk?",
    detail,
    accept: "Clear the desk",
    is_destructive: true,
  ) {
    return
  }

  store.replace_all("clearing the desk", Workspace { ledger: Ledger() }) catch refusal {
    return explain(refusal)
  }

  router.push("/loans")
}

fn download() {
  text = json.encode(store.everything)
  Files.download(Files.from_bytes("beetle-loans-{calendar.today}.json", "application/json", text))
}

fn download_unreadable(text: Str) {
  Files.download(Files.from_bytes("beetle-loans-unreadable.json", "application/json", text))
}

pub view BackupDialog(on.close) {
  var unreadable = store.unreadable_text()
  var problem = ""

  action restore(file: File) {
    skip if running

    @problem = ""
    backup = json.try_decode<Workspace>((await Files.read_text(file)) else "") else {
      @problem =
        "That file isn't a backup from this page, or it's been damaged. Nothing was changed."
      return
    }

    beetles = backup.ledger.lots.values().sum(lot => lot.entry.borrowed)
    detail = "It has {beetles.with_noun("beetle", "beetles")} on {backup.ledger.loans.size.with_noun("loan", "loans")}, and replaces all that's here."
    if not await dialog.confirm(
      "Restore this backup?",
      detail,
      accept: "Restore",
      is_destructive: true,
    ) {
      return
    }

    store.replace_all("restoring the backup", backup) catch refusal { return explain(refusal) }
    toasts.show("The backup has been restored.", kind: :success)
    router.push("/")
    await on.close()
  }

  action discard(text: Text) {
    skip if running

    detail = "This can't be undone. Download it first, if you may want to mend it."
    if not await dialog.confirm(
      "Discard the work that couldn't be read?",
      detail,
      accept: "Discard",
      is_destructive: true,
    ) {
      return
    }

    @problem = ""
    store.discard_unreadable(text) catch refusal { @problem = refusal.explanation() }
    @unreadable = store.unreadable_text()

    // Otherwise the dialog would look as if nothing had happened.
    if @problem.is_empty() and @unreadable is not none {
      @problem = "That was discarded, but there's another piece of work that couldn't be read."
    }
  }

  <dialog.Dialog aria-label="Backup" on.close={on.close()}>
    <div class="stack">
      <h2>"Backup"</h2>
      <p>
        "Your loans are saved in this browser and nowhere else. Loans last for years, so keep a copy in a file."
      </p>
      <div class="row">
        <button class="primary" on.click={download()}>
          <Icon name={icons.download}/>"Download a backup"
        </button>
        <uploads.FileButton
          accept=".json"
          multiple={false}
          on.files={for file in value { restore(file) }}
        >
          <Icon name={icons.upload}/>"Restore from a file"
        </uploads.FileButton>
      </div>
      if @unreadable is some(text) {
        <p>
          "This browser also has earlier work that couldn't be read. It isn't in a backup, but it may be possible to mend it."
        </p>
        <div class="row">
          <button on.click={download_unreadable(text)}>
            <Icon name={icons.download}/>"Download what couldn't be read"
          </button>
          <button on.click={discard(text)}>
            <Icon name={icons.trash_2}/>"Discard what couldn't be read"
          </button>
        </div>
      }
      <Problem text={@problem}/>
      <footer class="row">
        <button
          class="ghost"
          on.click={
            on.close()
            start_afresh()
          }
        >
          "Start afresh"
        </button>
        <button class="end" on.click={on.close()}>"Close"</button>
      </footer>
    </div>
  </dialog.Dialog>
}
