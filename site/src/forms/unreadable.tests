// Saved work that can't be read takes up room, until she discards it.
import test_tabs { BrowserTab, css, open_tab, role }
import ../steps {
  balance, carabids, download, paste_into_l07, restore, saved_key, saved_work, set_saved_work,
}

with test_tabs

const download_it = "Download what couldn't be read"
const discard = "Discard what couldn't be read"
const pointer = "Work that couldn't be read is taking up room, and you can discard it in Backup."

// What the Backup dialog, which is open, offers as unreadable.
fn offered(tab: BrowserTab) -> Text? {
  if tab.is_visible(download_it) { download(tab, download_it) } else { none }
}

test "saved work that couldn't be read can be downloaded, even after it's been saved over" {
  tab = open_tab(carabids)
  tab.click("Return 9 Calleida vespertina")
  tab.click("Backup")
  expect not tab.is_visible(download_it)
  good = saved_work(tab) else panic("it was just saved")
  damaged = good.replace(`"borrowed":48`, `"borrowed":47`)
  set_saved_work(tab, damaged)
  tab.reload()
  if each(false, true) {
    tab.click("Keep 20 Carabidae")
    tab.reload()
  }

  tab.click("Backup")
  tab.click(download_it)
  expect tab.downloads().map(it => (it.name, it.text()))
    == [("beetle-loans-unreadable.json", damaged)]
}

// This fills more than half of Chromium's real storage, so a second copy doesn't fit.
test "once large unreadable work is discarded, a backup or an empty desk is saved" {
  set_time_limit(300s)
  tab = open_tab("/")
  paste_into_l07(tab, "9999 Carabidae\n".repeat(5))
  backup = saved_work(tab) else panic("it was just saved")
  damaged = backup[..backup.size - 5]
  set_saved_work(tab, damaged)
  tab.visit("/")
  is_restored = each(true, false)
  if is_restored {
    restore(tab, backup)
  } else {
    tab.click("Start with my own loans")
    tab.click("Clear the desk")
  }

  expect tab.texts(role(:alert)).any(it => it.ends_with(pointer))
  tab.click("Backup")
  tab.click(discard)
  expect tab.has_text(css("dialog.confirm"), "This can't be undone.")
  tab.click("Cancel")
  expect offered(tab) == damaged
  tab.click(discard)
  tab.click("Discard")
  expect offered(tab) is none
  tab.click("Close")
  expect tab.count(role(:alert)) == 0
  tab.visit("/")
  expect if is_restored { balance(tab)[0] == "50,283" } else { tab.is_visible("Enter your loans") }
  tab.click("Backup")
  expect offered(tab) is none and tab.stored_keys(:local) == [saved_key]
}

// Each way that the page can come to have unreadable work.
type Past = damaged | saved_over | failed_save

fn live_through(tab: BrowserTab, past: Past, text: Str) {
  set_saved_work(tab, text)
  tab.reload()
  if past == :damaged { return }
  tab.set_storage_full(past == :failed_save)
  tab.click("Return 9 Calleida vespertina")
  tab.set_storage_full(false)
}

test "all unreadable work can be discarded, a piece at a time, and what's on the page is saved" {
  set_time_limit(120s)
  tab = open_tab(carabids)
  var pieces = List<Text>()
  for count in 0..each(0..3) {
    pieces.push("earlier {count}")
    live_through(tab, :saved_over, "earlier {count}")
  }

  past = Past.all[each(0..Past.all.size)]
  pieces.push("latest")
  live_through(tab, past, "latest")
  if past != :damaged {
    tab.set_storage_full(true)
    tab.click("Keep 20 Carabidae")
    expect tab.has_text(css("main"), pointer)
    tab.set_storage_full(false)
  }

  on_the_page = balance(tab)
  tab.click("Backup")
  while offered(tab) is some(piece) {
    tab.click(discard)
    tab.click("Discard")
    _ = pieces.remove(pieces.find(piece) else panic("that was offered twice"))
    expect tab.has_text(role(:dialog), "there's another piece") == not pieces.is_empty()
    stored =
      tab.stored_keys(:local).filter(it => it != saved_key).filter_map(it => tab.stored(:local, it))
    expect stored.sorted() == pieces.sorted()
    expect balance(open_tab(carabids)) == on_the_page
  }

  tab.click("Close")
  expect pieces.is_empty() and tab.count(role(:alert)) == 0 and balance(tab) == on_the_page
  expect tab.is_disabled("Undo") == (past == :damaged)
}

test "a failed save only points to unreadable work while there is some" {
  tab = open_tab(carabids)
  live_through(tab, :saved_over, "damaged")
  tab.set_storage_full(true)
  tab.click("Keep 20 Carabidae")
  discarding = if each(false, true) { open_tab("/") } else { tab }
  discarding.click("Backup")
  discarding.click(discard)
  discarding.click("Discard")
  discarding.click("Close")
  expect tab.has_text(role(:alert), "couldn't save") and not tab.has_text(role(:alert), pointer)
}

test "if there's still no room after discarding, the work is saved once there is" {
  tab = open_tab(carabids)
  live_through(tab, :failed_save, "damaged")
  tab.set_storage_full(true)
  tab.click("Backup")
  tab.click(discard)
  tab.click("Discard")
  tab.click("Close")
  expect tab.texts(role(:alert)) == [
    "This browser couldn't save your last change. Download a backup, so that you don't lose your work.",
  ]
  tab.set_storage_full(false)
  tab.click("Keep 20 Carabidae")
  tab.reload()
  expect balance(tab) == ["48", "0", "27", "21", "0"] and tab.stored_keys(:local) == [saved_key]
}

test "a yes discards nothing that she wasn't asked about, and erases no other tab's work" {
  set_time_limit(120s)
  tab = open_tab(carabids)
  live_through(tab, Past.all[each(0..Past.all.size)], "damaged")
  tab.click("Backup")
  tab.click(discard)
  other = open_tab("/lots/5")
  other.click("Return 8 Agrilus smaragdulus")
  is_replaced = each(false, true)
  if is_replaced { other.store(:local, "{saved_key}.unread", "something else") }
  tab.click("Discard")
  expect tab.has_text(css("body"), "Nothing was deleted") == is_replaced
  expect tab.stored(:local, "{saved_key}.unread")
    == if is_replaced { "something else" } else { none }
  tab.click("Close")
  tab.click("Backup")
  expect offered(tab) == tab.stored(:local, "{saved_key}.unread")
  other.reload()
  expect balance(other) == ["14", "0", "8", "0", "6"]
}
