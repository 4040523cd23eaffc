import test_tabs { css, open_tab }
import ./driver { drag_row, row, row_names }

with test_tabs

test "the layers are listed from the top down, with their settings" {
  tab = open_tab("/")
  expect row_names(tab)[..6] == ["Vignette", "Storm", "Light", "Halo", "Beam", "Lighthouse"]
  expect tab.texts(css(".layer-settings"))[..6]
    == ["Multiply · 60% · masked", "Pass through", "Pass through", "Add", "Add · 70%", "Private"]
}

test "showing a group brings back only the layers that were visible in it" {
  tab = open_tab("/")
  tab.click("Hide Beam")
  tab.click("Hide Light")
  expect tab.texts(css(".unseen .layer-name")) == ["Storm", "Light", "Halo", "Beam"]
  tab.click("Show Light")
  expect tab.texts(css(".unseen .layer-name")) == ["Storm", "Beam"]
  expect tab.is_visible("Hide Halo") and tab.is_visible("Show Beam")
}

test "a row is dragged to just above another, inside a group" {
  tab = open_tab("/")
  drag_row(tab, "Boat", "Beam", 0.1)
  expect row_names(tab)[2..7] == ["Light", "Halo", "Boat", "Beam", "Lighthouse"]
  tab.click("Hide Light")
  expect tab.texts(css(".unseen .layer-name")).has("Boat")
}

test "a drag that's canceled changes nothing" {
  tab = open_tab("/")
  names = row_names(tab)
  tab.hover(row("Boat"))
  tab.pointer_down()
  tab.point_at(row("Beam"), 5.0, 0.0)
  tab.press("escape")
  tab.pointer_up()
  expect row_names(tab) == names and tab.is_disabled("Undo")
}

test "the keys move a row too" {
  tab = open_tab("/")
  tab.click(row("Boat"))
  tab.press("alt+shift+down")
  expect row_names(tab)[8..11] == ["Gulls", "Rocks", "Boat"]
}
