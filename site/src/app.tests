import test_tabs { css, open_tab }

test "an unknown address offers a way back" with test_tabs {
  tab = open_tab("/nowhere")
  tab.click("Back to the desk")
  expect tab.is_visible("On your desk")
}

const screens: List<Text> = ["/", "/lots/3", "/packing", "/species", "/loans", "/loans/2"]

test "every screen fits a phone" with test_tabs {
  set_time_limit(120s)
  tab = open_tab("/")
  tab.resize(360, 740)
  for screen in screens {
    tab.visit(screen)
    expect not tab.overflows_horizontally(css("html"))
  }
}

test "a printout has the packing list, and none of the controls" with test_tabs {
  tab = open_tab("/packing")
  expect tab.is_visible("Mark as sent") and tab.is_visible("Desk")
  tab.set_printing(true)
  expect tab.is_visible("30 specimens in 3 boxes")
  expect not tab.is_visible("Mark as sent") and not tab.is_visible("Desk")
}

test "random clicks and typing never break the page" with test_tabs {
  set_time_limit(180s)
  tab = open_tab(screens[each(0..screens.size)])
  tab.run_random_steps(40)
}
