import test_tabs { BrowserTab, css, open_tab }
import ./driver {
  add_layer, cause_line, drawn_color, headline, link_to, merge_down, reported_rows, row, row_names,
  since_start, step_row, step_rows, subject, take_reported_steps,
}
import ./step { Step }

with test_tabs

test "a report is rebuilt from nothing, and its merge is marked" {
  set_time_limit(120s)
  tab = open_tab("/")
  tab.click("Blank")
  add_layer(tab, "#3366cc")
  add_layer(tab, "#ff8800", [0, 0, 48, 64])
  tab.type("Blend", "Multiply")
  add_layer(tab, "#808080", [32, 16, 32, 32])
  tab.type("Blend", "Screen")
  tab.click("Start from here")
  expect since_start(tab) == "Since the start 3 → 3 layers Same"

  tab.click(merge_down("Layer 3"))
  tab.click("Apply anyway")
  expect headline(tab) == "Not safe: 1,024 of 6,144 pixels differ"
  for (field, number) in [("x", "40"), ("y", "20")] {
    tab.type(field, number)
    tab.press("enter")
  }

  expect tab.has_text(css(".summary"), "Pixel (40, 20) goes from #999b80 to #334e66")
  expect since_start(tab) == "Since the start 3 → 2 layers 1,024"
  expect step_rows(tab) == [
    "1. Add Layer 1 6,144",
    "2. Add Layer 2 3,072",
    "3. Set Layer 2 to Multiply 3,072",
    "4. Add Layer 3 1,024",
    "5. Set Layer 3 to Screen 1,024",
    "6. Start from here",
    "7. Merge Layer 3 into Layer 2 1,024 First to go wrong",
  ]

  tab.click("Undo")
  tab.click("Undo")
  expect since_start(tab) == "Since the start 0 → 3 layers 6,144" and step_rows(tab).size == 5
}

// The verdict and its cause, the pixel's explanation, and the three pictures in the sun's glow.
fn evidence(tab: BrowserTab) -> List<Text> {
  tab.texts(cause_line)
    + tab.texts(css(".banner h2, .supposing, .summary, .recipe li"))
    + ["before", "after", "difference"].map(it => drawn_color(tab, css(".side-{it}"), 20, 30))
}

test "an earlier step is shown just as it was, and changes nothing" {
  set_time_limit(120s)
  tab = open_tab("/")
  take_reported_steps(tab)
  expect step_rows(tab) == reported_rows
  for _ in 0..2 { tab.click("Undo") }
  expect step_rows(tab) == reported_rows[..3]
  as_it_was = evidence(tab)
  for _ in 0..2 { tab.click("Redo") }
  (today, names) = (evidence(tab), row_names(tab))

  tab.click(step_row(3))
  expect subject(tab) == "Earlier step 3: Group Gloom privately" and evidence(tab) == as_it_was
  expect tab.has_text(css(".stage"), "drawn with Storm switched on")
  expect tab.texts(css(".banner button")) == ["Back to today"]
  tab.press("ctrl+enter")
  expect row_names(tab) == names and step_rows(tab) == reported_rows
  expect since_start(tab) == "Since the start 22 → 15 layers 1,726"

  tab.press("escape")
  expect subject(tab) == "Last step: Merge Sun into Dusk" and evidence(tab) == today
}

test "looking at any step, and pressing the keys that apply or cancel, changes none of the work" {
  set_time_limit(120s)
  tab = open_tab("/")
  take_reported_steps(tab)
  tab.click("Undo")
  (address, names) = (tab.address(), row_names(tab))
  for number in [1, 4, 3, 2] {
    tab.click(step_row(number))
    expect subject(tab).starts_with("Earlier step {number}:")
    for key in ["ctrl+enter", "escape"] {
      tab.press(key)
      expect tab.address() == address
        and row_names(tab) == names
        and step_rows(tab) == reported_rows[..4]
    }
  }

  tab.click(step_row(1))
  tab.click("Redo")
  expect step_rows(tab) == reported_rows
}

test "a button, a step or Undo also returns to today, and looking back keeps Redo" {
  set_time_limit(120s)
  tab = open_tab("/")
  for button in ["Hide Sea", "Hide Boat", "Hide Sun", "Undo"] { tab.click(button) }
  tab.press_in(step_row(2), "enter")
  expect subject(tab) == "Earlier step 2: Hide Boat" and tab.is_enabled("Redo")
  (button, told) =
    each(("Back to today", "Hide Boat"), ("Undo", "Hide Sea"), ("Show Sea", "Show Sea"))
  tab.click(button)
  expect subject(tab) == "Last step: {told}"
}

test "another scene or a repaint begins a new list, and Undo brings back the old" {
  tab = open_tab("/")
  tab.click("Show Storm")
  listed = step_rows(tab)
  tab.click(step_row(1))
  tab.click(each("Repaint", "Blank"))
  expect step_rows(tab).is_empty() and not subject(tab).starts_with("Earlier")
  tab.click("Undo")
  expect step_rows(tab) == listed and listed.size == 1
}

test "an edit that changes no pixel is the Same, and never Safe" {
  tab = open_tab("/")
  tab.click(row("Storm"))
  tab.click("Duplicate")
  expect step_rows(tab) == ["1. Duplicate Storm Same"]
}

// The counts in Steps that are plain gray with no sign, and those that are red with one.
fn counts(tab: BrowserTab) -> (List<Text>, List<Text>) {
  (
    tab.texts(css(".steps .plain-count:not([class*='verdict-'], :has(svg))")),
    tab.texts(css(".steps .verdict-changed:has(svg)")),
  )
}

test "a setting's count is plain, and tidying keeps its warnings" {
  set_time_limit(120s)
  tab = open_tab("/")
  take_reported_steps(tab)
  expect counts(tab) == (["1,702"], ["24", "587"])
  expect tab.texts(css(".steps .chip:has(svg)")) == ["Safe", "4,681", "24", "587"]
  expect tab.texts(css(".progress .verdict-changed:has(svg)")) == ["1,726"]
}

test "an edit's count is plain too, even if the change is faint, and Same keeps its tick" {
  set_time_limit(120s)
  tab = open_tab("/")
  tab.click("Blank")
  add_layer(tab, "#3366cc")
  add_layer(tab, "#3366cd", [0, 0, 2, 3])
  expect headline(tab) == "6 of 6,144 pixels differ faintly"
  tab.click("Duplicate")
  expect counts(tab) == (["6,144", "6"], [])
  expect tab.texts(css(".steps .verdict-safe:has(svg)")) == ["Same"]
}

test "Undo reaches the first step, even when there are over 200" {
  set_time_limit(400s)
  tab = open_tab(link_to(List.filled(200, Step.start_here), scene: :blank))
  tab.click("Start from here")
  for _ in 0..201 { tab.press("ctrl+z") }
  expect step_rows(tab).is_empty() and tab.is_disabled("Undo")
}
