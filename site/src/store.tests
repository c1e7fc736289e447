import test_tabs { BrowserTab, open_tab, role }
import ./steps { balance, carabids, divide, kestrel_bay, saved_work, set_saved_work, trays }

with test_tabs

test "the work is still there after a reload" {
  tab = open_tab(carabids)
  divide(tab, "20 Carabidae", 7, "Agra nova", "Going back")
  tab.reload()
  expect trays(tab, "returned").has("7 Agra nova")
  expect balance(tab) == ["48", "0", "25", "1", "22"]
}

test "changes are undone and redone one at a time, by button or by keys" {
  tab = open_tab(carabids)
  expect tab.is_disabled("Undo") and tab.is_disabled("Redo")
  tab.click("Return 9 Calleida vespertina")
  tab.click("Keep 20 Carabidae")
  tab.click("Undo")
  expect tab.is_visible("Undid the change to 20 Carabidae.")
  expect balance(tab) == ["48", "0", "27", "1", "20"]
  tab.press("ctrl+z")
  expect balance(tab) == ["48", "0", "18", "1", "29"] and tab.is_disabled("Undo")
  tab.click("Redo")
  expect tab.is_visible("Redid the change to 9 Calleida vespertina.")
  tab.press("ctrl+shift+z")
  expect balance(tab) == ["48", "0", "27", "21", "0"] and tab.is_disabled("Redo")
  tab.click("Undo")
  tab.reload()
  expect balance(tab) == ["48", "0", "27", "1", "20"]
}

test "a change that's refused, or that changes nothing, leaves nothing to undo" {
  tab = open_tab(carabids)
  divide(tab, "20 Carabidae", each(20, 21), "")
  if tab.is_visible("Cancel") { tab.click("Cancel") }
  expect tab.is_disabled("Undo")
}

test "two tabs can't both use the same beetles, and neither can undo the other's work" {
  first = open_tab(carabids)
  second = open_tab(carabids)
  first.click("Return 9 Calleida vespertina")
  first.click("Name or divide 20 Carabidae")
  divide(second, "20 Carabidae", 15, "Agra nova", "Keeping")
  first.type("Name", "Agra altera")
  first.click("Apply")
  expect first.texts(role(:alert)) == ["There are only 5 to pick from."]
  first.click("Cancel")
  expect balance(first) == ["48", "0", "27", "16", "5"] and balance(second) == balance(first)
  expect first.is_disabled("Undo")
}

test "a tab that hasn't yet heard of another's work neither overwrites it nor undoes it" {
  (tab, elsewhere) = (open_tab(carabids), open_tab(carabids, browser: "laptop"))
  tab.click("Return 9 Calleida vespertina")
  elsewhere.click("Return 9 Calleida vespertina")
  elsewhere.click("Keep 20 Carabidae")
  set_saved_work(tab, saved_work(elsewhere), is_heard: false)
  tab.click(each("Undo", "Return 20 Carabidae"))
  tab.reload()
  expect balance(tab) == ["48", "0", "27", "21", "0"]
}

test "saved data that breaks a rule isn't loaded" {
  tab = open_tab(carabids)
  tab.click("Return 9 Calleida vespertina")
  good = saved_work(tab) else panic("it was just saved")
  (right, wrong) = each(
    (`"borrowed":48`, `"borrowed":47`),
    (`KBM 40217","fate":"returned"`, `KBM 40217","fate":"kept"`),
    (`"Agra noctiluca"`, `"Agra lucens"`),
    (`"owner":1,`, `"owner":8,`),
  )

  expect not tab.is_visible(role(:alert))
  set_saved_work(tab, good.replace(right, wrong))
  tab.reload()
  expect tab.has_text(role(:alert), "couldn't be read")
}

test "saved data whose filed list doesn't add up isn't loaded" {
  tab = open_tab(kestrel_bay)
  steps.send(tab)
  good = saved_work(tab) else panic("it was just saved")
  tab.reload()
  expect not tab.is_visible(role(:alert))
  set_saved_work(tab, good.replace(`"packed":18`, `"packed":3`))
  tab.reload()
  expect tab.has_text(role(:alert), "couldn't be read")
}

test "a save that fails is reported, and the changes are still there to back up" {
  tab = open_tab(carabids)
  tab.set_storage_full(true)
  tab.click("Return 9 Calleida vespertina")
  expect tab.has_text(role(:alert), "couldn't save")
  tab.click("Keep 20 Carabidae")
  expect balance(tab) == ["48", "0", "27", "21", "0"]
  tab.click("Undo")
  expect balance(tab) == ["48", "0", "27", "1", "20"]
}

test "a form that was opened before another tab's correction doesn't take that back" {
  (first, second) = (open_tab("/loans/2"), open_tab("/loans/2"))
  first.click("Correct lot 1")
  second.click("Correct lot 1")
  second.type("Number borrowed", "84")
  second.click("Save")
  first.type("Details on the invoice", "Peru")
  first.click("Save")
  expect balance(second)[0] == "115"
  expect first.texts(role(:alert))
    == ["This has been changed in another tab, so nothing was saved. Cancel, and open it again."]
  expect first.value("Details on the invoice") == "Peru"
}

// Each form that begins with what's saved, a field for another tab to change, and one for this tab.
table Form | address: Str | button: Str     | theirs: Str       | typed: Str   | ours: Str {
  lot      | "/loans/2"   | "Correct lot 1" | "Number borrowed" | "84"         | "Name on the invoice"
  loan     | "/loans/2"   | "Edit loan"     | "Due back"        | "2028-01-01" | "Permission to keep"
  museum   | "/loans"     | "Edit KBM"      | "Address"         | "1 New Road" | "Curator"
}

test "no form saves over a change that it didn't show, and each saves once it's opened again" {
  set_time_limit(120s)
  form = Form.all[each(0..Form.all.size)]
  (tab, elsewhere) = (open_tab(form.address), open_tab(form.address, browser: "laptop"))
  tab.click(form.button)
  tab.type(form.ours, "Ours")
  elsewhere.click(form.button)
  elsewhere.type(form.theirs, form.typed)
  elsewhere.click("Save")
  theirs = saved_work(elsewhere)
  set_saved_work(tab, theirs, is_heard: each(true, false))
  for _ in 0..2 {
    tab.click("Save")
    expect saved_work(tab) == theirs and tab.has_text(role(:alert), "another tab")
  }

  tab.click("Cancel")
  tab.click(form.button)
  tab.type(form.ours, "Ours")
  tab.click("Save")
  tab.click(form.button)
  expect (tab.value(form.theirs), tab.value(form.ours)) == (form.typed, "Ours")
}

test "Undo in a tab that couldn't save doesn't erase what another tab has saved since" {
  (first, second) = (open_tab(carabids), open_tab("/lots/5"))
  first.set_storage_full(true)
  first.click("Return 9 Calleida vespertina")
  first.set_storage_full(false)
  second.click("Return 8 Agrilus smaragdulus")
  first.click("Undo")
  second.reload()
  expect balance(second) == ["14", "0", "8", "0", "6"]
  expect first.has_text(role(:alert), "couldn't save")
}

// Each way that a tab can write to what's saved.
type Move = change | undo | redo

fn make(tab: BrowserTab, move: Move, tray: Str) {
  match move {
    :change => tab.click("Return {tray}")
    :undo => tab.press("ctrl+z")
    :redo => tab.press("ctrl+shift+z")
  }
}

test "whatever a tab did last, and whether or not that was saved, it erases no other tab's work" {
  set_time_limit(120s)
  (first, second) = (open_tab(carabids), open_tab("/lots/5"))

  // This leaves it steps both to undo and to redo.
  for tray in ["6 Agra lucens (paratype)", "11 Lebia nebulosa", "1 Agra lucens (paratype)"] {
    first.click("Put back {tray}")
  }

  first.click("Undo")
  first.set_storage_full(each(false, true))
  make(first, Move.all[each(0..Move.all.size)], "9 Calleida vespertina")
  first.set_storage_full(false)
  second.click("Return 8 Agrilus smaragdulus")
  make(first, Move.all[each(0..Move.all.size)], "20 Carabidae")
  second.reload()
  expect balance(second) == ["14", "0", "8", "0", "6"]
}

test "a change that's only worded like one to her address is a step of its own" {
  tab = open_tab(kestrel_bay)
  tab.type("Your name and address", "Ada Byron")
  tab.click("Loans")
  tab.click("Edit KBM")
  tab.type("Name", "your address")
  tab.click("Save")
  tab.click("Undo")
  tab.click("Packing")
  expect tab.value("Your name and address") == "Ada Byron"
  expect tab.is_visible(role(:tab, "Kestrel Bay Museum 30"))
}
