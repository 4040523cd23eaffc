import test_tabs { BrowserTab, css, open_tab, role }
import ./driver {
  add_layer, drawn_color, headline, link_to, merge_down, picture, rename, row, row_names, selected,
  since_start, step_rows, subject,
}
import ./entry { Patch }
import ./old_links { one_round_link }
import ./samples { top_level }
import ./step { Step }

with test_tabs

test "an added layer covers its rectangle, goes above the selection, and is then selected" {
  set_time_limit(120s)
  tab = open_tab("/")
  tab.click("Blank")
  expect ["Duplicate", "Rename", "Delete"].all(button => tab.is_disabled(button))
  add_layer(tab, "#3366cc")
  expect subject(tab) == "Last step: Add Layer 1"
    and headline(tab) == "6,144 of 6,144 pixels differ"
  add_layer(tab, "#ff8800", [10, 20, 3, 2])
  expect headline(tab) == "6 of 6,144 pixels differ"
  expect [12, 13].map(x => drawn_color(tab, picture, x, 21)) == ["#ff8800", "#3366cc"]

  tab.click(row("Layer 1"))
  add_layer(tab, "#3366cc")
  expect row_names(tab) == ["Layer 2", "Layer 3", "Layer 1"] and selected(tab) == "Layer 3"
  expect headline(tab) == "All 6,144 pixels match"
}

test "one pixel is counted in either corner, and a faint one counts since the start too" {
  set_time_limit(120s)
  tab = open_tab("/")
  tab.click("Blank")
  add_layer(tab, "#000000", [95, 63, 1, 1])
  expect headline(tab) == "1 of 6,144 pixels differs"
  add_layer(tab, "#fefefe", [0, 0, 1, 1])
  expect headline(tab) == "1 of 6,144 pixels differs faintly"
  expect since_start(tab) == "Since the start 0 → 2 layers 2"
}

test "the last layer can be deleted, and Undo brings it back" {
  tab = open_tab("/")
  tab.click("Blank")
  add_layer(tab, "#3366cc")
  tab.click("Delete")
  expect row_names(tab).is_empty() and subject(tab) == "Last step: Delete Layer 1"
  expect tab.is_focused("Add layer")
  tab.click("Undo")
  expect row_names(tab) == ["Layer 1"]
}

test "a duplicate of a hidden group is hidden too, and has switches of its own" {
  set_time_limit(120s)
  tab = open_tab("/")
  tab.click(row("Storm"))
  tab.click("Duplicate")
  expect row_names(tab)[..3] == ["Vignette", "Storm copy", "Storm"]
  expect selected(tab) == "Storm copy" and headline(tab) == "All 6,144 pixels match"
  for button in ["Show Storm", "Start from here", "Hide Storm", "Show Storm copy"] {
    tab.click(button)
  }

  expect since_start(tab) == "Since the start 26 → 26 layers Same"
  tab.click(row("Storm"))
  tab.click("Delete")
  expect headline(tab) == "All 6,144 pixels match" and since_start(tab).contains("26 → 22 layers")
}

fn expect_refusal(tab: BrowserTab, words: Str) {
  expect tab.has_text(css("dialog [role=alert]"), words)
  tab.press("escape")
  expect tab.count(role(:dialog)) == 0 and tab.is_disabled("Undo")
}

test "bad input is refused with its reason, and makes no step" {
  set_time_limit(120s)
  tab = open_tab("/")
  rename(tab, "   ")
  expect_refusal(tab, "A name needs a character")
  rename(tab, "a".repeat(41))
  expect_refusal(tab, "up to 40 characters")
  add_layer(tab, "#12345")
  expect_refusal(tab, "six hex digits")
  add_layer(tab, "#123456", [0, 0, 0, 64])
  expect_refusal(tab, "can't be empty")
  add_layer(tab, "#123456", [90, 0, 7, 64])
  expect_refusal(tab, "inside the picture")
}

test "a renamed layer stays selected through Undo, and its namesake isn't touched" {
  set_time_limit(120s)
  tab = open_tab("/")
  tab.click(row("Boat"))
  rename(tab, "Gulls")
  expect subject(tab) == "Last step: Rename Boat to Gulls"
  tab.click("Undo")
  expect selected(tab) == "Boat"
  tab.click("Redo")
  tab.click("Delete")
  tab.click("Hide Gulls")

  // There are three gulls of five pixels each, and the boat has far more.
  expect headline(tab) == "15 of 6,144 pixels differ"
}

test "the edits work by keyboard" {
  tab = open_tab("/")
  tab.press_in("Add layer", "enter")
  expect tab.is_focused("Color")
  tab.press("enter")
  expect selected(tab) == "Layer 1" and tab.is_focused("Add layer")
  for key in ["tab", "enter", "tab", "enter"] { tab.press(key) }
  expect tab.is_focused("Name") and tab.value("Name") == "Layer 1 copy"
  for key in ["escape", "tab", "enter"] { tab.press(key) }
  expect subject(tab) == "Last step: Delete Layer 1 copy"
}

fn has_form(tab: BrowserTab) -> Bool { tab.count(role(:dialog)) > 0 }

test "Back closes Rename, and no layer is renamed on either side of it" {
  set_time_limit(120s)
  tab = open_tab("/")
  tab.visit(one_round_link)
  for target in [row("Sea"), "Rename"] { tab.click(target) }
  tab.type("Name", "Ocean")
  expect has_form(tab) and since_start(tab) == "Since the start 22 → 17 layers Same"
  tab.back()
  expect not has_form(tab) and step_rows(tab).is_empty()
  expect since_start(tab) == "Since the start 22 → 22 layers Same"
  expect row_names(tab).has("Light") and row_names(tab).has("Sea")
  tab.forward()
  expect not has_form(tab) and step_rows(tab).size == 1 and row_names(tab).has("Sea")
}

test "after Back, Rename stays closed until its button is pressed" {
  set_time_limit(120s)
  tab = open_tab("/")
  tab.click("Hide Sea")
  tab.visit(one_round_link)
  for target in [row("Sea"), "Rename"] { tab.click(target) }
  tab.back()
  tab.click(row("Rocks"))
  expect not has_form(tab) and selected(tab) == "Rocks" and step_rows(tab) == ["1. Hide Sea 1,702"]
  tab.click("Rename")
  expect tab.value("Name") == "Rocks"
}

test "Back closes Add layer, which then works as usual" {
  set_time_limit(120s)
  tab = open_tab("/")
  tab.visit(one_round_link)
  tab.click("Add layer")
  tab.back()
  expect not has_form(tab) and since_start(tab) == "Since the start 22 → 22 layers Same"
  add_layer(tab, "#3366cc")
  expect row_names(tab)[..4] == ["Vignette", "Storm", "Layer 1", "Light"]
}

// These open with a selection and without, in this scene and in others, and one has the very layers
// that the form was opened on.
fn other_work() -> List<Text> {
  [
    "/",
    "/#work=",
    link_to([:start_here, :start_here]),
    link_to([], variation: 2),
    link_to([:start_here], scene: :lemons),
    link_to([], scene: :blank),
  ]
}

type Way = back | forward | paste

test "however the address brings other work, a form closes, makes no step and stays closed" {
  set_time_limit(400s)
  (button, way) = (each("Add layer", "Rename"), each(Way.back, Way.forward, Way.paste))
  own = link_to([:start_here])
  for other in other_work() {
    tab = open_tab(other)
    brought = (row_names(tab), step_rows(tab))
    tab.visit(own)
    if way == :forward {
      tab.visit(other)
      tab.back()
    }

    for target in [row("Sea"), button] { tab.click(target) }
    expect has_form(tab)
    match way {
      :back => tab.back()
      :forward => tab.forward()
      :paste => tab.visit(other)
    }

    expect not has_form(tab) and (row_names(tab), step_rows(tab)) == brought
    if row_names(tab).first() is some(name) {
      tab.click(row(name))
      expect not has_form(tab)
      rename(tab, "Ocean")
      expect subject(tab) == "Last step: Rename {name} to Ocean"
    }

    tab.visit(own)
    tab.click(row("Sea"))
    expect not has_form(tab) and step_rows(tab) == ["1. Start from here"]
    tab.close()
  }
}

test "the longest name stays clear of its buttons, and widens nothing" {
  tab = open_tab("/")
  name = "W".repeat(40)
  tab.click(row("Tower shade"))
  rename(tab, name)
  for width in [390, 1440] {
    tab.resize(width, 900)
    expect not tab.bounding_box(row(name)).overlaps(tab.bounding_box(merge_down(name)))
    for part in ["html", ".settings", ".banner", ".options", ".inspector"] {
      expect not tab.overflows_horizontally(css(part))
    }
  }
}

test "an Add or a Duplicate that would make over 100 layers is refused, with the limit" {
  set_time_limit(400s)
  tab = open_tab(link_to(List.filled(15, Step.build(top_level(0, 1), :duplicate))))
  expect since_start(tab).contains("22 → 97 layers")
  for key in ["end", "left", "enter"] { tab.press_in(css("[role=tree]"), key) }
  expect selected(tab) == "Sky"
  tab.click("Duplicate")
  expect tab.has_text(css(".toasts"), "That would make over 100 layers")
    and step_rows(tab).size == 15

  dot = Patch { color: 0, x: 0, y: 0, width: 1, height: 1 }
  out_of_sight = top_level(0, 1)
  full = open_tab(
    link_to(
      [Step.build(top_level(0, 0), :add(dot)), :set(out_of_sight, :visible(false))]
        + List.filled(99, Step.build(out_of_sight, :duplicate)),
      scene: :blank,
    )
  )
  add_layer(full, "#3366cc")
  expect full.has_text(css("dialog"), "That would make over 100 layers")
    and step_rows(full).size == 101
}
