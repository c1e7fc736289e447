import test_tabs { BrowserTab, css, open_tab, role, wait }
import ../steps { send }

with test_tabs

fn rows(tab: BrowserTab) -> List<Text> {
  tab.texts(css("tbody tr")).filter(it => not it.is_empty())
}

test "each owner's total is what it lent, by present name" {
  tab = open_tab("/species")
  expect rows(tab)[..4] == [
    "Kestrel Bay Museum (KBM) 105 0 30 1 74",
    "Agra lucens Holotype ♂, KBM 40217 KBM 1 0 1 0 0",
    "Agra lucens Paratype KBM 7 0 6 1 0",
    "Agrilus smaragdulus KBM 8 0 0 0 8",
  ]

  // These are from two loans.
  expect rows(tab).has("Carabidae KBM 42 0 0 0 42")
}

test "a species is totaled across its owners, with its holotype still by itself" {
  tab = open_tab("/")
  send(tab)
  tab.click("Species")
  tab.click("By species")
  tab.type(role(:field), "lucens")
  wait(1s)
  expect rows(tab) == [
    "Agra lucens 13 7 5 1 0",
    "Agra lucens Holotype ♂, KBM 40217 KBM 1 1 0 0 0",
    "Agra lucens Paratype KBM 7 6 0 1 0",
    "Agra lucens Paratype MHNV 5 0 5 0 0",
  ]
}
