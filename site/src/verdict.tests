import test_tabs { BrowserTab, css, open_tab }
import ./driver {
  add_layer, cause_line, choice, drag_row, drawn_color, merge_down, picture, row,
  since_start_button, step_rows,
}

with test_tabs

fn open_storm() -> BrowserTab {
  tab = open_tab("/")
  tab.click(row("Storm"))
  tab
}

test "a grouping that would spoil a hidden layer isn't safe, but can be applied" {
  tab = open_storm()
  tab.click(row("Gloom"))
  expect tab.texts(css(".options .choice"))
    == ["Group Gloom privately 6,144 Only while hidden", "Group Gloom as pass-through Safe"]
  tab.click(choice("Group Gloom as pass-through"))
  expect tab.count(css(".banner.verdict-safe")) == 1 and tab.count(css(".supposing")) == 0

  verdict = "Only while hidden: 6,144 of 6,144 pixels would differ"
  tab.click(choice("Group Gloom privately"))
  expect driver.headline(tab) == verdict and tab.count(css(".banner.verdict-safe")) == 0
  expect tab.texts(cause_line) == [
    "Today's picture matches, but not with Storm switched on. “Gloom” is set to Multiply, which can't reach out of a private group to what's beneath.",
  ]

  tab.click("Apply anyway")
  expect driver.subject(tab) == "Last step: Group Gloom privately"
    and driver.headline(tab) == verdict
  expect tab.is_visible("Show Storm") and tab.is_visible("Show Lightning")
  expect tab.texts(css(".progress .chip")) == ["Same"]
  tab.click(since_start_button)
  expect driver.headline(tab) == "All 6,144 pixels match" and tab.count(css(".supposing")) == 0
}

// What the three pictures and the explanation have at one pixel.
fn shown_at_sea(tab: BrowserTab) -> List<Text> {
  colors = ["before", "after", "difference"].map(it => drawn_color(tab, css(".side-{it}"), 63, 48))
  colors + tab.texts(css(".recipe li"))
}

test "a second look shows what the same step does with the storm really shown, and says so" {
  tab = open_storm()
  tab.click(row("Gloom"))
  tab.press("ctrl+g")
  supposed = shown_at_sea(tab)
  expect tab.texts(css(".stage .supposing"))
    == ["All three pictures are drawn with Storm switched on. No real switch has changed."]
  expect tab.name_of(picture) == "After, with Storm switched on"
  expect tab.has_text(
    css(".inspector .summary"),
    "Second look, with Storm switched on: Pixel (63, 48) goes",
  )

  tab.click("Show Storm")
  tab.press("ctrl+g")
  expect driver.headline(tab) == "Not safe: 6,144 of 6,144 pixels differ"
  expect shown_at_sea(tab) == supposed and tab.count(css(".supposing")) == 0
}

test "a hidden layer's move names each layer that had to be switched on" {
  tab = open_storm()
  drag_row(tab, "Rain", "Gloom", 0.9)
  expect driver.subject(tab) == "Last step: Move Rain to the bottom of Storm"
  expect driver.headline(tab) == "Only while hidden: 349 of 6,144 pixels would differ"
  expect tab.has_text(cause_line, "not with Storm switched on. At these pixels, “Rain” has")

  tab.click("Undo")
  drag_row(tab, "Lightning", "Gloom", 0.9)
  expect driver.headline(tab) == "Only while hidden: 1,305 of 6,144 pixels would differ"
  expect tab.has_text(cause_line, "not with Storm and Lightning switched on.")

  tab.click("Lemons")
  drag_row(tab, "Evening", "Wall", 0.9)
  expect driver.subject(tab) == "Last step: Move Evening to the bottom"
  expect driver.headline(tab) == "Only while hidden: 6,144 of 6,144 pixels would differ"
  expect tab.has_text(cause_line, "not with Evening switched on.")
}

test "a merge that would show once the sea beneath it does isn't safe, but can be applied" {
  set_time_limit(120s)
  tab = open_tab("/")
  tab.click("Hide Sea")
  badge = merge_down("Rocks")
  expect tab.texts(css(".merge-down .verdict-only_while_hidden")) == ["343"]
  expect tab.name_of(badge)
    == "Preview: Merge Rocks into Shadows, only while hidden, would change 343 pixels"

  tab.click(badge)
  expect driver.headline(tab) == "Only while hidden: 343 of 6,144 pixels would differ"
  expect tab.texts(cause_line) == [
    "Today's picture matches, but not with Sea switched on. “Rocks” is set to Normal, but a merged layer has only one blend, and this one's is Multiply.",
  ]
  expect tab.name_of(picture) == "After, with Sea switched on"

  tab.click("Apply anyway")
  expect step_rows(tab)[1] == "2. Merge Rocks into Shadows 343 Only while hidden First to go wrong"
  expect tab.is_visible("Show Sea")
}

test "a move past a hidden layer isn't safe, whichever way it goes" {
  set_time_limit(120s)
  tab = open_tab("/")
  drag_row(tab, "Light", "Storm", 0.1)
  expect step_rows(tab) == ["1. Move Light above Storm 1,032 Only while hidden First to go wrong"]
  expect driver.headline(tab) == "Only while hidden: 1,032 of 6,144 pixels would differ"
  expect tab.has_text(cause_line, "not with Storm and Lightning switched on.")

  for button in ["Undo", "Hide Sea"] { tab.click(button) }
  drag_row(tab, "Glitter", "Sky", 0.1)
  expect driver.subject(tab) == "Last step: Move Glitter above Sky"
  expect driver.headline(tab) == "Only while hidden: 207 of 6,144 pixels would differ"

  tab.click("Undo")
  drag_row(tab, "Gulls", "Rocks", 0.1)
  expect step_rows(tab)[1] == "2. Move Gulls above Rocks Safe"
}

test "a private group that would shut a blend off from a hidden layer beneath isn't safe" {
  set_time_limit(120s)
  tab = open_tab("/")
  tab.click("Blank")
  add_layer(tab, "#3366cc")
  add_layer(tab, "#cc6633", [10, 10, 20, 10])
  tab.type("Blend", "Multiply")
  add_layer(tab, "#000000", [50, 10, 5, 5])
  tab.click("Hide Layer 1")
  expect tab.texts(css(".options .choice"))[1..] == [
    "Group Layer 3 and Layer 2 privately 200 Only while hidden",
    "Group Layer 3 and Layer 2 as pass-through Safe",
  ]
  tab.click(choice("Group Layer 3 and Layer 2 privately"))
  expect tab.has_text(cause_line, "not with Layer 1 switched on. “Layer 2” is set to Multiply")
}
