import test_tabs { BrowserTab, css, open_tab }
import ../steps { carabids }

with test_tabs

fn floating_boxes(tab: BrowserTab) -> List<Text> {
  tab.texts(css("dialog [popover]")).filter(it => not it.is_empty())
}

test "a box opens under a name only when there's something to suggest" {
  set_time_limit(120s)
  (address, button, field) = each(
    (carabids, "Name or divide 20 Carabidae", "Name"),
    ("/species", "Rename everywhere", "New name"),
  )
  tab = open_tab(address)
  tab.click(button)
  for name in ["Zabrus novus", "Agra lucens"] {
    tab.type(field, name)
    expect floating_boxes(tab) == []
  }

  tab.type(field, "Agra l")
  expect floating_boxes(tab) == ["Agra lucens"]
}
