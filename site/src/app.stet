// The frame around every screen.
import icons { Icon }
import router
import widgets/dialog
import widgets/shortcuts
import widgets/toasts
import ./forms/backup { BackupDialog }
import ./parts/beetles { Logo }
import ./parts/labels { Missing }
import ./parts/shapes { Shapes }
import ./screens/bench
import ./screens/desk
import ./screens/loan
import ./screens/museums
import ./screens/packing
import ./screens/shipment
import ./screens/species
import ./store

// All of the work is only ever replaced after the person has said yes.
claim before store.replace_all(_, _) { dialog.confirm returned true }

// A parcel is only reopened after a yes too.
claim before store.reopen(_, _) { dialog.confirm returned true }

// So is a lot or a loan deleted, or unreadable work discarded.
claim before store.remove_lot(_, _) { dialog.confirm returned true }
claim before store.remove_loan(_, _, _) { dialog.confirm returned true }
claim before store.discard_unreadable(_) { dialog.confirm returned true }

type Shortcut = undo | redo

const commands: List<shortcuts.Command<Shortcut>> = [
  shortcuts.Command { id: :undo, label: "Undo", keys: "mod+z" },
  shortcuts.Command { id: :redo, label: "Redo", keys: "mod+shift+z" },
]

pub view Layout(children: view()) {
  var listener = shortcuts.Listener()

  fn press(key: KeyEvent) {
    shortcut = @listener.press(key, commands) else return
    match shortcut {
      :undo => store.undo_change()
      :redo => store.redo_change()
    }
  }

  <div class="shell" on.keydown={press(event)}>
    <header>
      <a class="brand" href="/"><Logo/>"Beetle Loans"</a>
      <Links/>
      <Tools/>
    </header>
    <main class="flow">
      <Notices/>
      children()
    </main>
    <Shapes/>
    <dialog.ConfirmDialog/>
    <toasts.ToastList/>
  </div>
}

view Links() {
  live section = router.segments().first() else ""

  <nav>
    <a href="/" aria-current={if @section is "" | "lots" { "page" }}>
      <Icon name={icons.microscope}/>"Desk"
    </a>
    <a href="/packing" aria-current={if @section is "packing" | "shipments" { "page" }}>
      <Icon name={icons.package}/>"Packing"
    </a>
    <a href="/species" aria-current={if @section == "species" { "page" }}>
      <Icon name={icons.tags}/>"Species"
    </a>
    <a href="/loans" aria-current={if @section == "loans" { "page" }}>
      <Icon name={icons.landmark}/>"Loans"
    </a>
  </nav>
}

view Tools() {
  var is_backing_up = false

  <div class="row tools">
    <button
      class="icon ghost"
      aria-label="Undo"
      title="Undo"
      disabled={not store.can_undo}
      on.click={store.undo_change()}
    >
      <Icon name={icons.undo_2}/>
    </button>
    <button
      class="icon ghost"
      aria-label="Redo"
      title="Redo"
      disabled={not store.can_redo}
      on.click={store.redo_change()}
    >
      <Icon name={icons.redo_2}/>
    </button>
    <button class="ghost" aria-label="Backup" on.click={@is_backing_up = true}>
      <Icon name={icons.archive}/><span class="wide-only">"Backup"</span>
    </button>
    if @is_backing_up { <BackupDialog on.close={@is_backing_up = false}/> }
  </div>
}

view Notices() {
  if store.has_load_failed {
    <p class="alert danger screen-only" role="alert">
      "What this browser had saved couldn't be read, so this is the example in its place. Open Backup to download it, or to restore a backup."
    </p>
  }
  if store.has_save_failed {
    <p class="alert danger screen-only" role="alert">
      "This browser couldn't save your last change. Download a backup, so that you don't lose your work."
      if store.has_unreadable_work {
        " Work that couldn't be read is taking up room, and you can discard it in Backup."
      }
    </p>
  }
}

view NotFound() at else in Layout { <Missing thing="page"/> }
