import test_tabs { open_tab }
import ./driver { drawn_color, picture }

with test_tabs

// The tower's red stripe is at (72, 26), where no other layer touches it.
const stripe_red = "#d8404a"

test "hiding a layer takes it out of the picture, and Undo and Redo follow" {
  tab = open_tab("/")
  expect tab.is_disabled("Undo") and drawn_color(tab, picture, 72, 26) == stripe_red
  tab.click("Hide Lighthouse")
  expect drawn_color(tab, picture, 72, 26) != stripe_red
  tab.click("Undo")
  expect tab.is_disabled("Undo") and drawn_color(tab, picture, 72, 26) == stripe_red
  tab.click("Redo")
  expect tab.is_disabled("Redo") and tab.is_visible("Show Lighthouse")
}

test "clicking and typing at random never breaks the page" {
  set_time_limit(240s)
  open_tab("/").run_random_steps(60)
}
