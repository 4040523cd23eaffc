import test_tabs { css, open_tab }
import ./driver { drag_row, headline, merge_down, row_names, subject }

with test_tabs

const listed = css(".suggestions .choice")
const progress = css(".progress .choice")

test "a suggestion selects its layers, and merges just those" {
  tab = open_tab("/")
  expect tab.texts(listed) == [
    "Flatten Lighthouse −2 layers",
    "Merge Gulls and Boat into Rocks −2 layers",
    "Flatten Sky −4 layers",
  ]
  tab.click(css(".suggestions .choice", showing: "Gulls"))
  expect tab.texts(css(".reached .layer-name")) == ["Gulls", "Boat", "Rocks"]
  expect headline(tab) == "Safe: all 6,144 pixels match"
  tab.click("Apply")
  expect row_names(tab)[7..10] == ["Tower", "Rocks", "Shadows"]
  expect tab.texts(progress) == ["Since the start 22 → 20 layers Same"]
}

test "merging all is one step, which keeps the picture and the hidden storm" {
  tab = open_tab("/")
  tab.click("Merge all")
  expect headline(tab) == "Safe: all 6,144 pixels match"
  expect tab.texts(progress) == ["Since the start 22 → 14 layers Same"]
  expect tab.is_visible("Show Storm")
  tab.click("Undo")
  expect tab.texts(progress) == ["Since the start 22 → 22 layers Same"]
}

test "following every suggestion comes to an end, with the picture unchanged" {
  tab = open_tab("/")
  tab.click("Merge all")
  while tab.count(listed) > 0 {
    tab.click(css(".suggestions li:first-child .choice"))
    tab.click("Apply")
  }

  expect tab.has_text(css(".suggestions"), "There's nothing more to suggest.")

  // All that's under Light has become one layer. Light has 3 rows, Storm 4 and Vignette 1.
  expect tab.texts(progress) == ["Since the start 22 → 9 layers Same"]
}

test "a safe step doesn't hide an earlier change from the comparison with the start" {
  tab = open_tab("/")
  tab.click("Hide Tower shade")
  tab.click(merge_down("Boat"))
  tab.click("Apply")
  expect headline(tab) == "Safe: all 6,144 pixels match"
  expect tab.texts(progress) == ["Since the start 22 → 21 layers 78"]
  tab.click(progress)
  expect subject(tab) == "Since the start" and headline(tab) == "78 of 6,144 pixels differ"
  tab.click(progress)
  expect subject(tab) == "Last step: Merge Boat into Rocks"
}

test "merging all says which of the listed merges it left out" {
  tab = open_tab("/")

  // With the vignette under the sea, each of these two merges is safe only without the other.
  drag_row(tab, "Vignette", "Sky", 0.1)
  expect tab.texts(listed)[2..] == ["Merge Sea into Vignette −1 layer", "Flatten Sky −4 layers"]
  tab.click("Merge all")
  expect row_names(tab).has("Clouds")
  expect tab.texts(css(".cause"))
    == ["“Flatten Sky” was left out, since it wasn't safe after the others."]
}
