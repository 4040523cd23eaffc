import test_tabs { BoundingBox, BrowserTab, css, open_blank_tab, open_tab }
import ./change { Step }
import ./driver { choice, drawn_color, headline, link_to, row, selected, subject }
import ./entry { Patch }
import ./run { Run }

with test_tabs

// The tower's red stripe is at (72, 26), where no other layer touches it.
const stripe_red = "#d8404a"

test "hiding a layer takes it out of the picture, and Undo and Redo follow" {
  tab = open_tab("/")
  picture = css("#picture")
  expect tab.is_disabled("Undo") and drawn_color(tab, picture, 72, 26) == stripe_red
  tab.click("Hide Lighthouse")
  expect drawn_color(tab, picture, 72, 26) != stripe_red
  tab.click("Undo")
  expect tab.is_disabled("Undo") and drawn_color(tab, picture, 72, 26) == stripe_red
  tab.click("Redo")
  expect tab.is_disabled("Redo") and tab.is_visible("Show Lighthouse")
}

test "the page fits a phone and a tablet" {
  tab = open_tab("/")
  for width in [360, 900, 1180] {
    tab.resize(width, 800)
    expect not tab.overflows_horizontally(css("html"))
  }
}

fn open_on_touch_screen(address: Str, width: Int, height: Int) -> BrowserTab {
  tab = open_blank_tab()
  tab.add_touch_screen()
  tab.resize(width, height)
  tab.visit(address)
  tab
}

// How many of the outline's rows are whole, in the window, and not covered.
fn rows_in_view(tab: BrowserTab, height: Int) -> Int {
  frames = tab.bounding_boxes(css(".layers-panel, .outline"))
    + [BoundingBox { x: 0.0, y: 0.0, width: 0.0, height: F64(height) }]
  covers = tab.bounding_boxes(css(".banner, .alert"))
  tab.bounding_boxes(css("[role=treeitem]")).count(box => {
    frames.all(frame => frame.y <= box.y and box.y + box.height <= frame.y + frame.height)
      and not covers.any(cover => cover.overlaps(box))
  })
}

fn expect_three_rows(tab: BrowserTab, height: Int) {
  for _ in 0..30 {
    if rows_in_view(tab, height) >= 3 { return }
    tab.scroll_by(css(".legend"), 0.0, 20.0)
  }

  expect rows_in_view(tab, height) >= 3
}

fn expect_corners_picked(tab: BrowserTab) {
  for (x, y) in [(0, 0), (95, 63)] {
    tab.finger_down(css(".picture svg"), F64(x) + 0.5, F64(y) + 0.5)
    tab.finger_up()
    expect tab.has_text(css(".summary"), "Pixel ({x}, {y})")
  }
}

test "on a large phone held sideways, the rows, the settings and the picture can all be reached" {
  set_time_limit(240s)
  (width, height) = each((892, 312), (932, 340))
  tab = open_on_touch_screen("/", width, height)
  expect_three_rows(tab, height)
  for name in ["Vignette", "Dusk"] {
    tab.tap(row(name))
    expect selected(tab) == name
  }

  tab.tap("Hide Sea")
  expect subject(tab) == "Last step: Hide Sea"
  tab.tap("Opacity")
  expect subject(tab) == "Last step: Set Dusk to 50% opacity"
  expect_corners_picked(tab)
}

const long_name = "Wide Wall With Warm Waves Of Water"

// The page at its most crowded, with a notice, a selection, and a verdict that names 20 long names.
fn open_crowded() -> BrowserTab {
  lowest = Run { path: [], from: 0, to: 1 }
  dot = Step.build(Run { ..lowest, to: 0 }, :add(Patch {
    color: 0x808080,
    x: 0,
    y: 0,
    width: 1,
    height: 1,
  }))

  var steps: List<Step> = [dot, :set(lowest, :blend(:multiply)), dot]
  steps += [:build(lowest, :rename(long_name)), :set(lowest, :visible(false))]
  steps += List.filled(19, Step.build(lowest, :duplicate))
  steps = List.filled(200 - steps.size, Step.start_here) + steps
  tab = open_on_touch_screen(link_to(steps, scene: :blank), 1280, 800)
  for target in [
    row("Layer 1"),
    "Take in fewer layers",
    choice("Group Layer 1 privately"),
    "Apply anyway",
  ] {
    tab.click(target)
  }

  expect headline(tab).starts_with("Only while hidden") and tab.count(css(".alert")) == 1
  tab
}

// These sizes are on either side of each place where the layout changes.
test "any window from 320 by 300 can show three rows, and reach every row, setting and corner" {
  set_time_limit(600s)
  (tab, top, bottom) = if each(false, true) {
    (open_crowded(), "Group 1", long_name)
  } else {
    (open_on_touch_screen("/#damaged", 1280, 800), "Vignette", "Dusk")
  }

  for width in [320, 559, 859, 860, 1179, 1180] {
    for height in [300, 479, 480, 599, 600] {
      tab.resize(width, height)
      for name in [bottom, top] { tab.hover(row(name)) }
      expect_three_rows(tab, height)
      for setting in ["Private", "Mask", "Opacity"] { tab.hover(setting) }
      expect_corners_picked(tab)
      expect not tab.overflows_horizontally(css("html"))
    }
  }
}

test "clicking and typing at random never breaks the page" {
  set_time_limit(240s)
  open_tab("/").run_random_steps(60)
}
