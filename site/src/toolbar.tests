import test_tabs { BrowserTab, css, open_tab }
import ./driver {
  cause_line, drag_row, drawn_color, headline, picture, row, row_names, selected, subject,
}

with test_tabs

test "each scene opens on a preview of a merge that isn't safe" {
  tab = open_tab("/")
  expect subject(tab) == "Preview: Merge Light into Lighthouse" and tab.is_disabled("Undo")
  expect headline(tab).starts_with("Not safe")
  tab.click("Lemons")
  expect subject(tab) == "Preview: Merge Vase into Shadows"
    and headline(tab).starts_with("Not safe")
  expect row_names(tab)[..5] == ["Evening", "Still life", "Fruit", "Bowl", "Lemons"]
  tab.click("Aquarium")
  expect subject(tab) == "Preview: Merge Jellyfish into Fish"
  expect headline(tab).starts_with("Not safe")
}

test "Blank has no layers, no preview and no Repaint" {
  tab = open_tab("/")
  expect tab.is_visible("Repaint")
  tab.click("Blank")
  expect row_names(tab).is_empty() and tab.is_visible("There are no layers. Add one to begin.")
  expect subject(tab) == "Nothing has been done yet" and not tab.is_visible("Repaint")
  expect drawn_color(tab, picture, 5, 5) == "#ffffff"
}

test "Repaint makes the next variation, with its own address, preview and merges" {
  tab = open_tab("/")
  tab.click("Repaint")
  expect tab.address() == "/#work=C93QeoPhVQGdcOsCYMDyVQ"
  expect subject(tab) == "Preview: Merge Light into Lighthouse"
  expect headline(tab) == "Not safe: 917 of 6,144 pixels differ"
  tab.click("Merge all")
  expect tab.has_text(cause_line, "22 → 16 layers, in 2 rounds.")
}

test "Undo brings back the work that another scene or a repaint replaced" {
  tab = open_tab("/")
  tab.click("Merge all")
  tidied = row_names(tab)
  tab.click("Repaint")
  expect row_names(tab).size == 19
  tab.click("Aquarium")
  tab.click("Undo")
  tab.click("Undo")
  expect row_names(tab) == tidied
}

test "choosing the scene that's open keeps its work" {
  tab = open_tab("/")
  tab.click("Hide Boat")
  tab.click(css(".top-bar button", text: "Lighthouse"))
  expect tab.is_visible("Show Boat")
}

test "Undo doesn't select whichever layer of the earlier scene has the same id" {
  tab = open_tab("/")
  tab.click("Lemons")
  expect selected(tab) == "Vase"
  tab.click("Undo")
  expect selected(tab) == ""
}

test "no Undo or Redo moves the selection to another layer" {
  set_time_limit(120s)
  tab = open_tab("/")

  // Ids repeat from scene to scene, and this new group gets the one that Vignette had.
  drag_row(tab, "Vignette", "Sky", 0.1)
  for key in ["ctrl+e", "ctrl+enter", "ctrl+g", "ctrl+enter"] { tab.press(key) }
  go_as_far_as_possible(tab, "Undo")
  go_as_far_as_possible(tab, "Redo")

  for button in ["Repaint", "Lemons", "Aquarium"] { tab.click(button) }
  go_as_far_as_possible(tab, "Undo")
  tab.click(row("Boat"))
  go_as_far_as_possible(tab, "Redo")
}

fn go_as_far_as_possible(tab: BrowserTab, button: Str) {
  chosen = selected(tab)
  while tab.is_enabled(button) {
    tab.click(button)
    expect selected(tab) == chosen or selected(tab) == ""
  }
}
