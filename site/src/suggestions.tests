import test_tabs { BrowserTab, css, open_tab }
import ./driver {
  add_layer, cause_line, choice, drag_row, headline, merge_down, row, row_names, set_opacity,
  since_start, step_row, step_rows, subject,
}

with test_tabs

const listed = css(".suggestions .choice")
const compared = "Both pictures were drawn in full, and every pixel was compared."

test "a suggestion selects its layers, and merges just those" {
  tab = open_tab("/")
  expect tab.texts(listed) == [
    "Flatten Lighthouse −2 layers",
    "Merge Gulls and Boat into Rocks −2 layers",
    "Merge Stars into Dusk −1 layer",
  ]
  tab.click(css(".suggestions .choice", showing: "Gulls"))
  expect tab.texts(css(".reached .layer-name")) == ["Gulls", "Boat", "Rocks"]
  expect headline(tab) == "Safe: all 6,144 pixels match"
  tab.click("Apply")
  expect row_names(tab)[7..10] == ["Tower", "Rocks", "Shadows"]
  expect since_start(tab) == "Since the start 22 → 20 layers Same"
}

fn top_level_names(tab: BrowserTab) -> List<Text> {
  tab.texts(css("[role=treeitem][aria-level='1'] .layer-name"))
}

fn expect_finished(tab: BrowserTab, tally: Str) {
  expect subject(tab) == "Last step: Make all the suggested merges"
  expect headline(tab) == "Safe: all 6,144 pixels match"
  expect tab.texts(cause_line) == ["{tally} {compared}"]
  expect tab.count(listed) == 0 and not tab.is_visible("Merge all")
}

test "merging all is one step, which keeps the picture and the hidden storm" {
  set_time_limit(120s)
  tab = open_tab("/")
  tab.click("Merge all")
  expect_finished(tab, "22 → 16 layers, in 2 rounds.")
  expect top_level_names(tab)
    == ["Vignette", "Storm", "Light", "Rocks", "Shadows", "Glitter", "Sea", "Sky"]
  expect since_start(tab) == "Since the start 22 → 16 layers Same"
  expect tab.is_visible("Show Storm")
    and step_rows(tab) == ["1. Make all the suggested merges Safe"]
  tab.click("Undo")
  expect since_start(tab) == "Since the start 22 → 22 layers Same" and tab.count(listed) == 3
  tab.click("Redo")
  expect since_start(tab) == "Since the start 22 → 16 layers Same"
  expect_finished(tab, "22 → 16 layers, in 2 rounds.")
}

test "one press finishes the lemons, and the aquarium" {
  set_time_limit(120s)
  tab = open_tab("/")
  for (scene, counts) in [("Lemons", "16 → 8 layers"), ("Aquarium", "17 → 7 layers")] {
    tab.click(scene)
    tab.click("Merge all")
    expect_finished(tab, "{counts}, in 2 rounds.")
    expect since_start(tab) == "Since the start {counts} Same"
  }

  expect top_level_names(tab) == ["Night", "Surface", "Water"]
}

test "no round merges a hidden layer, or jumps over it" {
  set_time_limit(120s)
  tab = open_tab("/")
  for button in ["Aquarium", "Hide Fish", "Merge all"] { tab.click(button) }
  expect_finished(tab, "17 → 9 layers, in 2 rounds.")
  expect top_level_names(tab) == ["Night", "Surface", "Jellyfish", "Fish", "Water"]
  expect tab.is_visible("Show Fish")
}

test "Merge all over the hidden sea leaves the picture alone for when that's shown" {
  set_time_limit(120s)
  tab = open_tab("/")
  tab.click("Hide Sea")
  expect tab.texts(listed) == [
    "Flatten Lighthouse −2 layers",
    "Merge Gulls and Boat into Rocks −2 layers",
    "Merge Stars into Dusk −1 layer",
  ]
  tab.click("Merge all")
  expect_finished(tab, "22 → 16 layers, in 2 rounds.")
  tab.click("Show Sea")
  expect since_start(tab) == "Since the start 22 → 16 layers Same"
}

test "Merge all over the hidden linen leaves the warp and the weft apart" {
  set_time_limit(120s)
  tab = open_tab("/")
  for button in ["Lemons", "Hide Linen", "Merge all"] { tab.click(button) }
  expect_finished(tab, "16 → 12 layers, in 1 round.")
  expect row_names(tab).has("Warp") and row_names(tab).has("Weft")
  tab.click("Show Linen")
  expect since_start(tab) == "Since the start 16 → 12 layers Same"
}

test "Merge all is offered for one suggestion, and goes further than that suggestion does" {
  set_time_limit(120s)
  tab = open_tab("/")
  tab.click("Blank")
  add_layer(tab, "#3366cc")
  expect not tab.is_visible("Merge all")
  for name in ["Layer 1", "Group 1", "Group 2", "Group 3", "Group 4"] {
    tab.click(choice("Group {name} privately"))
    tab.click("Apply")
  }

  expect tab.texts(listed) == ["Flatten Group 1 −1 layer"]
  tab.press_in("Merge all", "enter")
  expect_finished(tab, "6 → 1 layer, in 5 rounds.")
  expect row_names(tab) == ["Group 5"] and not tab.is_visible(choice("Ungroup Group 5"))

  // The button has gone, and the keys still work.
  expect tab.is_focused(css(".suggestions"))
  tab.press("ctrl+z")
  expect tab.is_visible(choice("Ungroup Group 5"))
  tab.click(listed)
  expect subject(tab) == "Preview: Flatten Group 1" and tab.texts(cause_line) == [compared]
  tab.click("Apply")
  expect since_start(tab) == "Since the start 0 → 5 layers 6,144"
}

test "following every suggestion comes to an end, with the picture unchanged" {
  set_time_limit(120s)
  tab = open_tab("/")
  while tab.count(listed) > 0 {
    tab.click(css(".suggestions li:first-child .choice"))
    tab.click("Apply")
  }

  expect tab.has_text(css(".suggestions"), "There's nothing more to suggest.")

  // The first three leave 17, and the flattened lighthouse then goes into the rocks.
  expect since_start(tab) == "Since the start 22 → 16 layers Same"
}

test "a merge that would spoil another by being covered up isn't listed beside it" {
  tab = open_tab("/")

  // With the vignette under the sea, Flatten Sky would be safe only without the sea's merge.
  drag_row(tab, "Vignette", "Sky", 0.1)
  expect tab.texts(listed)[2..]
    == ["Merge Sea into Vignette −1 layer", "Merge Stars into Dusk −1 layer"]
  tab.click("Merge all")
  expect row_names(tab).last_items(5) == ["Vignette", "Sky", "Clouds", "Sun", "Dusk"]
  expect_finished(tab, "22 → 15 layers, in 2 rounds.")
}

test "a merge that's only covered up is safe, and its verdict counts what's covered" {
  tab = open_tab("/")
  covered = "{compared} Layers above it cover a difference of 671 pixels."
  tab.click(row("Lighthouse"))
  tab.click(choice("Flatten Lighthouse"))
  expect tab.texts(cause_line) == [compared]

  tab.click(row("Sky"))
  tab.click(choice("Flatten Sky"))
  expect headline(tab) == "Safe: all 6,144 pixels match" and tab.texts(cause_line) == [covered]
  tab.click("Apply")
  expect subject(tab) == "Last step: Flatten Sky" and tab.texts(cause_line) == [covered]
}

test "a group at 0% is in no merge, so it's all there when it's turned up again" {
  tab = open_tab("/")
  names = ["Lighthouse", "Light", "Tower shade"]
  expect names.all(name => tab.count(merge_down(name)) == 1)
  set_opacity(tab, "Lighthouse", 0)
  expect names.all(name => tab.count(merge_down(name)) == 0)
  expect tab.texts(listed)
    == ["Merge Gulls and Boat into Rocks −2 layers", "Merge Stars into Dusk −1 layer"]
  tab.click("Merge all")
  set_opacity(tab, "Lighthouse", 100)
  expect since_start(tab) == "Since the start 22 → 19 layers Same"
}

test "a layer is left out of the suggestions at 0%, and not at 5%" {
  tab = open_tab("/")
  set_opacity(tab, "Boat", 0)
  expect tab.texts(listed) == ["Flatten Lighthouse −2 layers", "Merge Stars into Dusk −1 layer"]
  set_opacity(tab, "Boat", 5)
  expect tab.texts(listed).has("Merge Gulls and Boat into Rocks −2 layers")
}

test "Merge all names the merge that it left out, and so does its row in Steps, even from a link" {
  set_time_limit(120s)
  first = open_tab("/")
  first.click("Blank")
  for color in ["#808080", "#787878", "#101010", "#101010", "#101010", "#101010"] {
    add_layer(first, color)
  }

  for (name, blend) in [("Layer 3", "Lighten"), ("Layer 5", "Add")] {
    first.click(row(name))
    first.type("Blend", blend)
  }

  for target in [
    row("Layer 4"),
    choice("Group Layer 4 and Layer 3 as pass-through"),
    "Apply",
    row("Layer 6"),
    choice("Group Layer 6 and Layer 5 as pass-through"),
    "Apply",
    "Take in more layers",
    choice("Group Group 2, Group 1 and Layer 2 privately"),
    "Apply",
  ] {
    first.click(target)
  }

  first.type("Blend", "Lighten")
  expect first.texts(listed) == ["Flatten Group 2 −2 layers", "Flatten Group 1 −2 layers"]
  first.click("Merge all")
  told: List<Text> = [
    "9 → 7 layers, in 1 round. “Flatten Group 1” was left out, since it wasn't safe after the others.",
  ]
  expect headline(first) == "Safe: all 6,144 pixels match" and first.texts(cause_line) == told
  expect row_names(first).size == 7 and first.count(listed) == 0

  first.click("Hide Layer 1")
  for tab in [first, open_tab(first.address(), browser: "stranger")] {
    expect tab.texts(cause_line) != told
    tab.click(step_row(13))
    expect headline(tab) == "Safe: all 6,144 pixels match" and tab.texts(cause_line) == told
  }
}
