import test_tabs { BrowserTab, css, open_tab, role }
import ../steps {
  balance, carabids, download, figures, kestrel_bay, mark_holotype, put_back, reopen, restore,
  saved_work, send, trays, valdoro,
}

with test_tabs

// Valdoro's lot of 44 weevils, of which 3 Cholus palmarum are kept.
const weevils = "/lots/11"

fn no_longer_kept(tab: BrowserTab) -> List<Text> {
  tab.texts(css(".reconciliation td")).filter(it => it.contains("no longer kept"))
}

fn expect_backup_to_restore(tab: BrowserTab) {
  tab.click("Backup")
  backup = download(tab, "Download a backup")
  tab.click("Close")
  other = open_tab("/", browser: "laptop")
  restore(other, backup)
  expect saved_work(other) == saved_work(tab)
  other.close()
}

test "kept beetles are put back and returned, and only the next list says they're no longer kept" {
  set_time_limit(180s)
  tab = open_tab(valdoro)
  send(tab)
  first = tab.address()
  tab.visit(weevils)
  put_back(tab, "3 Cholus palmarum", 2)
  expect balance(tab) == ["44", "17", "0", "1", "26"]
  expect_backup_to_restore(tab)
  tab.visit(valdoro)
  expect tab.is_visible("Nothing is packed for Museo de Historia Natural de Valdoro.")

  tab.visit(weevils)
  tab.click("Return 2 Cholus palmarum")
  tab.visit(valdoro)
  expect tab.texts(css(".contents")) == ["2 specimens in 1 box"]
  expect figures(tab)[1] == "44 17 2 1 24"
  expect no_longer_kept(tab) == [
    "2. Curculionidae On palm flowers 2 as Cholus palmarum 2 reported as kept are no longer kept",
  ]

  expect_backup_to_restore(tab)
  tab.visit(first)
  expect figures(tab)[1] == "44 0 17 3 24" and no_longer_kept(tab).is_empty()
  expect tab.texts(css(".retained li")) == ["3 Cholus palmarum P-0931, lot 2"]

  tab.visit(valdoro)
  send(tab)
  expect no_longer_kept(tab).size == 1
  tab.visit(weevils)
  tab.click("Return 12 Heilipus ocellifer")
  tab.visit(valdoro)
  expect figures(tab)[1] == "44 19 12 1 12" and no_longer_kept(tab).is_empty()
  expect_backup_to_restore(tab)
}

test "a kept paratype becomes a holotype, and stays on the desk when its parcel is reopened" {
  set_time_limit(120s)
  tab = open_tab(kestrel_bay)
  send(tab)
  filed = tab.address()
  tab.visit(carabids)
  put_back(tab, "1 Agra lucens (paratype)", 1)
  mark_holotype(tab, "1 Agra lucens (paratype)", "Agra nova")
  expect not tab.is_visible("Keep 1 Agra nova (holotype)")
  tab.visit(filed)
  reopen(tab)
  expect tab.texts(css(".contents")) == ["30 specimens in 3 boxes"]
  expect tab.count(css(".retained")) == 0 and no_longer_kept(tab).is_empty()
  expect figures(tab)[0] == "48 0 18 0 30"
  tab.visit(carabids)
  expect trays(tab, "held")[0] == "1 Agra nova Holotype"
}

test "one that's kept again is still counted as no longer kept, and is reported anew" {
  tab = open_tab(valdoro)
  send(tab)
  tab.visit(weevils)
  put_back(tab, "3 Cholus palmarum", 1)
  tab.click("Keep 1 Cholus palmarum")
  tab.visit(valdoro)
  expect no_longer_kept(tab)
    == ["2. Curculionidae On palm flowers 1 reported as kept is no longer kept"]
  expect tab.texts(css(".retained li")) == ["1 Cholus palmarum P-0931, lot 2"]
  expect figures(tab)[1] == "44 17 0 3 24"
}

test "a count that isn't there is explained, and two tabs can't put back the same beetles" {
  set_time_limit(120s)
  first = open_tab(valdoro)
  send(first)
  first.visit(weevils)
  put_back(first, "3 Cholus palmarum", 0)
  expect first.texts(role(:alert)) == ["Say how many to put back, from 1 to 3."]
  put_back(open_tab(weevils), "3 Cholus palmarum", 2)
  first.type("How many", "2")
  first.click("Put back")
  expect first.texts(role(:alert)) == ["There is only 1 to pick."]
  expect balance(first) == ["44", "17", "0", "1", "26"]
}
