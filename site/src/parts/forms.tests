import test_tabs { BrowserTab, css, open_tab }
import ../steps { carabids }

with test_tabs

fn floating_boxes(tab: BrowserTab) -> List<Text> {
  tab.texts(css("dialog [popover]")).filter(it => not it.is_empty())
}

test "a box opens under a name only when there's something to suggest" {
  set_time_limit(120s)
  (address, button, field) = each(
    (carabids, "Name or divide 20 Carabidae", "Name"),
    ("/species", "Rename everywhere", "New name"),
  )
  tab = open_tab(address)
  tab.click(button)
  for name in ["Zabrus novus", "Agra lucens"] {
    tab.type(field, name)
    expect floating_boxes(tab) == []
  }

  tab.type(field, "Agra l")
  expect floating_boxes(tab) == ["Agra lucens"]
}

test "a stray click outside a form doesn't throw away what's been typed" {
  set_time_limit(120s)
  (address, button, field) = each(
    (carabids, "Name or divide 20 Carabidae", "Note"),
    ("/species", "Rename everywhere", "New name"),
    ("/packing", "Mark as sent", "Tracking number"),
    ("/loans", "Add a museum", "Curator"),
    ("/loans/2", "Edit loan", "Permission to keep"),
    ("/loans/2", "Correct lot 1", "Details on the invoice"),
    ("/loans/2", "Paste lots", "One lot to a line"),
  )
  tab = open_tab(address)
  tab.click(button)
  tab.type(field, "KBM 40218")
  tab.point_at(css("dialog"), -20.0, -20.0)
  tab.pointer_down()
  tab.pointer_up()
  expect tab.is_visible("Cancel") and tab.value(field) == "KBM 40218"
  tab.press("escape")
  expect not tab.is_visible("Cancel")
}
