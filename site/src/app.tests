import test_tabs { open_tab }

test "an unknown address offers a way back" with test_tabs {
  tab = open_tab("/nowhere")
  tab.click("Back to the desk")
  expect tab.is_visible("On your desk")
}
