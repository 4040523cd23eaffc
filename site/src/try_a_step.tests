import test_tabs { css, open_tab }
import ./driver {
  add_layer, banner_as_badge, cause_line, choice, headline, merge_down, row, row_names, set_opacity,
  subject,
}

with test_tabs

test "a preview changes nothing until it's applied" {
  tab = open_tab("/")
  names = row_names(tab)
  tab.click(merge_down("Boat"))
  expect subject(tab) == "Preview: Merge Boat into Rocks"
  expect headline(tab) == "Safe: all 6,144 pixels match"
  expect row_names(tab) == names and tab.is_disabled("Undo")
  tab.click("Cancel")
  expect row_names(tab) == names and not tab.is_visible("Apply")

  tab.click(merge_down("Boat"))
  tab.double_click("Apply")
  expect subject(tab) == "Last step: Merge Boat into Rocks"
  expect row_names(tab) == names.filter(name => name != "Boat")
  tab.click("Undo")
  expect row_names(tab) == names and tab.is_disabled("Undo")
}

test "the shade's 78 pixels are counted alike on its badge, its preview and its result" {
  tab = open_tab("/")
  tab.click(row("Tower shade"))
  tab.click("Take in fewer layers")
  expect tab.texts(css(".options .choice"))
    == ["Group Tower shade privately 78", "Group Tower shade as pass-through Safe"]
  tab.click(choice("Group Tower shade privately"))
  expect headline(tab) == "Not safe: 78 of 6,144 pixels differ"
  expect tab.texts(cause_line) == [
    "“Tower shade” is set to Multiply, which can't reach out of a private group to what's beneath.",
  ]
  tab.click("Apply anyway")
  expect headline(tab) == "Not safe: 78 of 6,144 pixels differ"

  // The new group is selected, and ungrouping it puts those pixels back.
  expect tab.texts(css(".options .choice")).last() == "Ungroup Group 1 78"
}

test "each step on offer keeps its title and its verdict, from its badge to its result" {
  set_time_limit(120s)
  tab = open_tab("/")
  titles = [
    "Merge Light into Lighthouse",
    "Group Light and Lighthouse privately",
    "Group Light and Lighthouse as pass-through",
    "Flatten Light",
    "Ungroup Light",
  ]
  for index, title in titles {
    tab.click(row("Light"))
    badge = tab.texts(css(".options .chip"))[index]
    tab.click(choice(title))
    expect subject(tab) == "Preview: {title}" and banner_as_badge(tab) == badge
    tab.click(if badge == "Safe" { "Apply" } else { "Apply anyway" })
    expect subject(tab) == "Last step: {title}" and banner_as_badge(tab) == badge
    tab.click("Undo")
  }
}

test "a selection reaches down no further than its own group" {
  tab = open_tab("/")
  tab.click(row("Sun"))
  expect tab.texts(css(".reached .layer-name")) == ["Sun", "Stars"]
  tab.click("Take in more layers")
  expect tab.texts(css(".reached .layer-name")) == ["Sun", "Stars", "Dusk"]
  expect tab.is_disabled("Take in more layers")
  tab.click(choice("Merge Sun and Stars into Dusk"))
  tab.click("Apply")
  expect row_names(tab).last_items(3) == ["Sky", "Clouds", "Dusk"]
}

test "another step, Undo or Redo ends a preview, so it can't be applied to other layers" {
  tab = open_tab("/")
  tab.click(merge_down("Boat"))
  expect tab.is_visible("Apply")
  tab.click("Hide Beam")
  expect subject(tab) == "Last step: Hide Beam" and not tab.is_visible("Apply")
  tab.click(merge_down("Boat"))
  tab.click("Undo")
  expect not tab.is_visible("Apply")
  tab.click(merge_down("Boat"))
  tab.click("Redo")
  expect subject(tab) == "Last step: Hide Beam" and not tab.is_visible("Apply")
}

test "merging with a hidden layer is refused, with the reason" {
  tab = open_tab("/")
  expect tab.count(merge_down("Vignette")) == 0
  tab.click(row("Vignette"))
  refused = css(".options .choice:disabled")
  expect tab.texts(refused)
    == ["Merge Vignette into Storm Storm is switched off. Show Storm first."]

  // The storm's lightning is still hidden.
  tab.click("Show Storm")
  expect tab.texts(refused)
    == ["Merge Vignette into Storm Lightning is switched off. Show Lightning first."]

  set_opacity(tab, "Lighthouse", 0)
  tab.click(row("Tower shade"))
  expect tab.texts(refused)
    == ["Merge Tower shade into Tower Lighthouse is at 0% opacity. Raise its opacity first."]
}

test "a group that's switched off can't be ungrouped until it's shown" {
  tab = open_tab("/")
  tab.click(row("Storm"))
  expect tab.texts(css(".options .choice:disabled")).last()
    == "Ungroup Storm Storm is switched off. Show Storm first."
  tab.click("Show Storm")
  tab.click(choice("Ungroup Storm"))
  tab.click("Apply")
  expect subject(tab) == "Last step: Ungroup Storm"
    and headline(tab) == "Safe: all 6,144 pixels match"
  expect tab.is_visible("Show Lightning") and not row_names(tab).has("Storm")
}

test "a merge that's off only by rounding isn't called safe" {
  tab = open_tab("/")
  tab.click("Lemons")
  tab.click(merge_down("Warp"))
  count = tab.texts(merge_down("Warp")).join("")
  expect headline(tab) == "Not quite: {count} of 6,144 pixels differ"
  expect tab.has_text(cause_line, "No channel moves by more than 1 of")
  expect tab.is_visible("Apply anyway") and not tab.has_text(css(".suggestions"), "Warp")
}

test "rounding isn't blamed on a blend, but a faint change that one setting makes is named" {
  set_time_limit(120s)
  tab = open_tab("/")
  for target in ["Lemons", row("Warp"), choice("Group Warp and Weft privately"), "Apply anyway"] {
    tab.click(target)
  }

  tab.type("Blend", "Multiply")
  tab.click(choice("Ungroup Group 1"))
  expect headline(tab) == "Not quite: 332 of 6,144 pixels differ"
  expect tab.texts(cause_line) == [
    "No channel moves by more than 1 of its 255 levels. That's too little to see, and usually comes from rounding, but it isn't a match.",
  ]

  tab.click("Blank")
  add_layer(tab, "#f0f0f0")
  for target in [choice("Group Layer 1 privately"), "Apply"] { tab.click(target) }
  set_opacity(tab, "Group 1", 95)
  tab.click(choice("Ungroup Group 1"))
  expect headline(tab) == "Not quite: 6,144 of 6,144 pixels differ"
  expect tab.texts(cause_line) == ["Group 1's 95% opacity is lost with the group."]
}

test "a layer that's taken out of the selection isn't merged by an earlier preview" {
  tab = open_tab("/")
  tab.click(css(".suggestions .choice", showing: "Gulls"))
  tab.click("Take in fewer layers")
  expect tab.texts(css(".reached .layer-name")) == ["Gulls", "Boat"]
  tab.press("ctrl+enter")
  expect tab.is_disabled("Undo") and not tab.is_visible("Apply")
}
