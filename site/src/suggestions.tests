import test_tabs { css, open_tab }
import ./driver {
  add_layer, choice, drag_row, headline, merge_down, row, row_names, set_opacity, step_row, subject,
}

with test_tabs

const listed = css(".suggestions .choice")
const progress = css(".progress .choice")
const compared = "Both pictures were drawn in full, and every pixel was compared."

test "a suggestion selects its layers, and merges just those" {
  tab = open_tab("/")
  expect tab.texts(listed) == [
    "Flatten Lighthouse −2 layers",
    "Merge Gulls and Boat into Rocks −2 layers",
    "Merge Stars into Dusk −1 layer",
  ]
  tab.click(css(".suggestions .choice", showing: "Gulls"))
  expect tab.texts(css(".reached .layer-name")) == ["Gulls", "Boat", "Rocks"]
  expect headline(tab) == "Safe: all 6,144 pixels match"
  tab.click("Apply")
  expect row_names(tab)[7..10] == ["Tower", "Rocks", "Shadows"]
  expect tab.texts(progress) == ["Since the start 22 → 20 layers Same"]
}

test "merging all is one step, which keeps the picture and the hidden storm" {
  tab = open_tab("/")
  tab.click("Merge all")
  expect headline(tab) == "Safe: all 6,144 pixels match"
  expect tab.texts(progress) == ["Since the start 22 → 17 layers Same"]
  expect tab.is_visible("Show Storm")
  tab.click("Undo")
  expect tab.texts(progress) == ["Since the start 22 → 22 layers Same"]
}

test "following every suggestion comes to an end, with the picture unchanged" {
  tab = open_tab("/")
  tab.click("Merge all")
  while tab.count(listed) > 0 {
    tab.click(css(".suggestions li:first-child .choice"))
    tab.click("Apply")
  }

  expect tab.has_text(css(".suggestions"), "There's nothing more to suggest.")

  // Merge all left 17, and the flattened lighthouse has then gone into the rocks.
  expect tab.texts(progress) == ["Since the start 22 → 16 layers Same"]
}

test "a safe step doesn't hide an earlier change from the comparison with the start" {
  tab = open_tab("/")
  tab.click("Hide Tower shade")
  tab.click(merge_down("Boat"))
  tab.click("Apply")
  expect headline(tab) == "Safe: all 6,144 pixels match"
  expect tab.texts(progress) == ["Since the start 22 → 21 layers 78"]
  tab.click(progress)
  expect subject(tab) == "Since the start" and headline(tab) == "78 of 6,144 pixels differ"
  tab.click(progress)
  expect subject(tab) == "Last step: Merge Boat into Rocks"
}

test "a merge that would spoil another by being covered up isn't listed beside it" {
  tab = open_tab("/")

  // With the vignette under the sea, Flatten Sky would be safe only without the sea's merge.
  drag_row(tab, "Vignette", "Sky", 0.1)
  expect tab.texts(listed)[2..]
    == ["Merge Sea into Vignette −1 layer", "Merge Stars into Dusk −1 layer"]
  tab.click("Merge all")
  expect row_names(tab).last_items(5) == ["Vignette", "Sky", "Clouds", "Sun", "Dusk"]
  expect tab.texts(css(".cause")) == [compared]
}

test "a merge that's only covered up is safe, and its verdict counts what's covered" {
  tab = open_tab("/")
  covered = "{compared} Layers above it cover a difference of 671 pixels."
  tab.click(row("Lighthouse"))
  tab.click(choice("Flatten Lighthouse"))
  expect tab.texts(css(".cause")) == [compared]

  tab.click(row("Sky"))
  tab.click(choice("Flatten Sky"))
  expect headline(tab) == "Safe: all 6,144 pixels match" and tab.texts(css(".cause")) == [covered]
  tab.click("Apply")
  expect subject(tab) == "Last step: Flatten Sky" and tab.texts(css(".cause")) == [covered]
}

test "a group at 0% is in no merge, so it's all there when it's turned up again" {
  tab = open_tab("/")
  names = ["Lighthouse", "Light", "Tower shade"]
  expect names.all(name => tab.count(merge_down(name)) == 1)
  set_opacity(tab, "Lighthouse", 0)
  expect names.all(name => tab.count(merge_down(name)) == 0)
  expect tab.texts(listed)
    == ["Merge Gulls and Boat into Rocks −2 layers", "Merge Stars into Dusk −1 layer"]
  tab.click("Merge all")
  set_opacity(tab, "Lighthouse", 100)
  expect tab.texts(progress) == ["Since the start 22 → 19 layers Same"]
}

test "a layer is left out of the suggestions at 0%, and not at 5%" {
  tab = open_tab("/")
  set_opacity(tab, "Boat", 0)
  expect tab.texts(listed) == ["Flatten Lighthouse −2 layers", "Merge Stars into Dusk −1 layer"]
  set_opacity(tab, "Boat", 5)
  expect tab.texts(listed).has("Merge Gulls and Boat into Rocks −2 layers")
}

test "Start from here is a step, after which only later changes count" {
  tab = open_tab("/")
  tab.click(row("Gulls"))
  tab.click("Delete")
  tab.click("Start from here")
  expect subject(tab) == "Last step: Start from here" and headline(tab) == "All 6,144 pixels match"
  expect tab.texts(progress) == ["Since the start 21 → 21 layers Same"]
  tab.click("Hide Tower shade")
  expect tab.texts(progress) == ["Since the start 21 → 21 layers 78"]
  tab.click("Undo")
  tab.click("Undo")
  expect tab.texts(progress) == ["Since the start 22 → 21 layers 15"]
}

test "Merge all names the merge that it left out, and so does its row in Steps, even from a link" {
  set_time_limit(120s)
  first = open_tab("/")
  first.click("Blank")
  for color in ["#808080", "#787878", "#101010", "#101010", "#101010", "#101010"] {
    add_layer(first, color)
  }

  for (name, blend) in [("Layer 3", "Lighten"), ("Layer 5", "Add")] {
    first.click(row(name))
    first.type("Blend", blend)
  }

  for target in [
    row("Layer 4"),
    choice("Group Layer 4 and Layer 3 as pass-through"),
    "Apply",
    row("Layer 6"),
    choice("Group Layer 6 and Layer 5 as pass-through"),
    "Apply",
    "Take in more layers",
    choice("Group Group 2, Group 1 and Layer 2 privately"),
    "Apply",
  ] {
    first.click(target)
  }

  first.type("Blend", "Lighten")
  expect first.texts(listed) == ["Flatten Group 2 −2 layers", "Flatten Group 1 −2 layers"]
  first.click("Merge all")
  told: List<Text> = ["“Flatten Group 1” was left out, since it wasn't safe after the others."]
  expect headline(first) == "Safe: all 6,144 pixels match" and first.texts(css(".cause")) == told
  expect row_names(first).size == 7

  first.click("Hide Layer 1")
  for tab in [first, open_tab(first.address(), browser: "stranger")] {
    expect tab.texts(css(".cause")) != told
    tab.click(step_row(13))
    expect headline(tab) == "Safe: all 6,144 pixels match" and tab.texts(css(".cause")) == told
  }
}
