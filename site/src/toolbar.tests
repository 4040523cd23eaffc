import test_tabs { css, open_tab, role }
import ./driver { drawn_color, headline, row_names, subject }

with test_tabs

test "each scene opens on a preview of a merge that isn't safe" {
  tab = open_tab("/")
  expect subject(tab) == "Preview: Merge Light into Lighthouse" and tab.is_disabled("Undo")
  expect headline(tab).starts_with("Not safe")
  tab.click("Lemons")
  expect subject(tab) == "Preview: Merge Vase into Shadows"
    and headline(tab).starts_with("Not safe")
  expect row_names(tab)[..5] == ["Evening", "Still life", "Fruit", "Bowl", "Lemons"]
  tab.click("Aquarium")
  expect subject(tab) == "Preview: Merge Jellyfish into Fish"
  expect headline(tab).starts_with("Not safe")
}

test "Undo brings back the work that another scene or a repaint replaced" {
  tab = open_tab("/")
  tab.click("Merge all")
  tidied = row_names(tab)
  tab.click("Repaint")
  expect row_names(tab).size == 19
  tab.click("Aquarium")
  tab.click("Undo")
  tab.click("Undo")
  expect row_names(tab) == tidied
}

test "choosing the scene that's open keeps its work" {
  tab = open_tab("/")
  tab.click("Hide Boat")
  tab.click(css(".top-bar button", text: "Lighthouse"))
  expect tab.is_visible("Show Boat")
}

test "Undo doesn't select whichever layer of the earlier scene has the same id" {
  tab = open_tab("/")
  tab.click("Lemons")
  expect tab.texts(css(".settings h2")) == ["Vase"]
  tab.click("Undo")
  expect tab.texts(css(".settings h2")) == []
}
