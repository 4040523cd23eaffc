import test_tabs { css, open_tab, role }
import ./driver {
  cause_line, headline, row, row_names, selected, set_opacity, since_start, since_start_button,
  step_rows, subject,
}

with test_tabs

test "the keys preview, apply, undo and redo a merge" {
  tab = open_tab("/")
  tab.click(row("Gulls"))
  tab.press("ctrl+e")
  expect subject(tab) == "Preview: Merge Gulls into Boat"
  tab.press("ctrl+enter")
  tab.press("ctrl+enter")
  expect not row_names(tab).has("Gulls")
  tab.press("ctrl+z")
  expect row_names(tab).has("Gulls") and tab.is_disabled("Undo")
  tab.press("ctrl+shift+z")
  expect not row_names(tab).has("Gulls")
}

test "Escape cancels a preview, and the lowest layer has nothing to merge with" {
  tab = open_tab("/")
  tab.click(row("Dusk"))
  tab.press("ctrl+g")
  expect subject(tab) == "Preview: Group Dusk privately"
  tab.press("escape")
  tab.press("ctrl+e")
  expect subject(tab) == "Nothing has been done yet"
}

test "the key for a merge flattens a group that has nothing beneath it" {
  tab = open_tab("/")
  tab.click(row("Sky"))
  tab.press("ctrl+e")
  expect subject(tab) == "Preview: Flatten Sky" and headline(tab) == "Safe: all 6,144 pixels match"
  tab.press("ctrl+enter")
  expect since_start(tab) == "Since the start 22 → 18 layers Same" and selected(tab) == "Sky"
  expect tab.texts(cause_line)[0].ends_with("Layers above it cover a difference of 671 pixels.")
}

test "Escape leaves Since the start or a form, and Ctrl+Z in a form undoes no step" {
  tab = open_tab("/")
  for target in ["Hide Sea", since_start_button] { tab.click(target) }
  expect subject(tab) == "Since the start"
  tab.press("escape")
  expect subject(tab) == "Last step: Hide Sea"

  for target in [row("Rocks"), "Rename"] { tab.click(target) }
  tab.type("Name", "Reef")
  tab.press("ctrl+z")
  expect tab.count(role(:dialog)) == 1 and step_rows(tab) == ["1. Hide Sea 1,702"]
  tab.press("escape")
  expect tab.count(role(:dialog)) == 0 and step_rows(tab) == ["1. Hide Sea 1,702"]
  expect selected(tab) == "Rocks" and row_names(tab).has("Rocks")
}

test "the key for a merge that's refused says why, and previews nothing" {
  tab = open_tab("/")
  set_opacity(tab, "Boat", 0)
  tab.click(row("Gulls"))
  tab.press("ctrl+e")
  expect subject(tab) == "Refused: Merge Gulls into Boat"
  expect headline(tab) == "Can't merge: Boat is at 0% opacity"
  expect tab.texts(cause_line) == ["Hidden paint is never merged. Raise its opacity first."]
  expect tab.count(css(".banner button")) == 0 and tab.is_visible("No pixel differs.")
  tab.press("ctrl+enter")
  expect row_names(tab).has("Gulls")
}

test "a refusal ends with Escape, another selection or a step" {
  tab = open_tab("/")
  tab.click(row("Vignette"))
  tab.press("ctrl+e")
  expect headline(tab) == "Can't merge: Storm is switched off"
  match each(0..4) {
    0 => tab.press("escape")
    1 => tab.click(row("Boat"))
    2 => tab.click("Take in fewer layers")
    else => tab.click("Show Storm")
  }

  expect not subject(tab).starts_with("Refused")
}

test "closing the help leaves the preview as it was" {
  tab = open_tab("/")
  tab.press("?")
  expect [
    "Apply the preview", "Only while hidden", "at 0% opacity", "First to go wrong",
    "up to 200 steps",
  ].all(words => tab.has_text(role(:dialog), words))
  tab.press("escape")
  expect tab.count(role(:dialog)) == 0 and tab.is_visible("Apply anyway")
  tab.click("Help")
  tab.click("Close")
  expect tab.count(role(:dialog)) == 0
}

test "the help's key works after a click on a row" {
  tab = open_tab("/")
  tab.click(row("Boat"))
  tab.press("?")
  expect tab.count(role(:dialog)) == 1
}

test "every key does the same wherever the focus is, outside a text field" {
  set_time_limit(120s)
  tab = open_tab("/")
  for place in [
    css("[role=tree]"), "Hide Boat", "Opacity", "Zoom in", role(:tab, "After"), "Help",
  ] {
    tab.click(row("Gulls"))
    for (key, told) in [
      ("ctrl+g", "Preview: Group Gulls and Boat privately"),
      ("escape", "Nothing has been done yet"),
      ("ctrl+e", "Preview: Merge Gulls into Boat"),
      ("ctrl+enter", "Last step: Merge Gulls into Boat"),
      ("ctrl+z", "Nothing has been done yet"),
      ("ctrl+shift+z", "Last step: Merge Gulls into Boat"),
      ("ctrl+z", "Nothing has been done yet"),
    ] {
      tab.press_in(place, key)
      expect subject(tab) == told
    }

    tab.press_in(place, "?")
    tab.click("Close")
  }
}
