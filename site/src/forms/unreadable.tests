// Saved work that can't be read takes up room, until she discards it.
import test_tabs { BrowserTab, css, open_tab, role }
import ../steps { balance, paste_into_l07, restore }

with test_tabs

const key = "beetle-loans"
const download = "Download what couldn't be read"
const discard = "Discard what couldn't be read"
const pointer = "Work that couldn't be read is taking up room, and you can discard it in Backup."

// What the Backup dialog, which is open, offers as unreadable.
fn offered(tab: BrowserTab) -> Text? {
  if not tab.is_visible(download) { return none }
  tab.click(download)
  tab.downloads().last()?.text()
}

// This fills more than half of Chromium's real storage, so a second copy doesn't fit.
test "once large unreadable work is discarded, a backup or an empty desk is saved" {
  set_time_limit(300s)
  tab = open_tab("/")
  paste_into_l07(tab, "9999 Carabidae\n".repeat(5))
  backup = tab.stored(:local, key) else panic("it was just saved")
  damaged = backup[..backup.size - 5]
  tab.store(:local, key, damaged)
  tab.visit("/")
  is_restored = each(true, false)
  if is_restored {
    restore(tab, backup)
    tab.click("Restore")
  } else {
    tab.click("Start with my own loans")
    tab.click("Clear the desk")
  }

  expect tab.texts(role(:alert)).any(it => it.ends_with(pointer))
  tab.click("Backup")
  tab.click(discard)
  expect tab.has_text(css("dialog.confirm"), "This can't be undone.")
  tab.click("Cancel")
  expect offered(tab) == damaged
  tab.click(discard)
  tab.click("Discard")
  expect offered(tab) is none
  tab.click("Close")
  expect tab.count(role(:alert)) == 0
  tab.visit("/")
  expect if is_restored { balance(tab)[0] == "50,283" } else { tab.is_visible("Enter your loans") }
  tab.click("Backup")
  expect offered(tab) is none and tab.stored_keys(:local) == [key]
}
