import test_tabs { BoundingBox, BrowserTab, css, open_tab, wait }
import ./driver {
  choice, drawn_color, headline, link_to, notice, open_in_window, picture, picture_overlay, row,
  selected, subject,
}
import ./entry { Patch }
import ./run { Run }
import ./samples { top_level }
import ./step { Step }

with test_tabs

// The tower's red stripe is at (72, 26), where no other layer touches it.
const stripe_red = "#d8404a"

test "hiding a layer takes it out of the picture, and Undo and Redo follow" {
  tab = open_tab("/")
  expect tab.is_disabled("Undo") and drawn_color(tab, picture, 72, 26) == stripe_red
  tab.click("Hide Lighthouse")
  expect drawn_color(tab, picture, 72, 26) != stripe_red
  tab.click("Undo")
  expect tab.is_disabled("Undo") and drawn_color(tab, picture, 72, 26) == stripe_red
  tab.click("Redo")
  expect tab.is_disabled("Redo") and tab.is_visible("Show Lighthouse")
}

test "the page fits a phone and a tablet" {
  tab = open_tab("/")
  for width in [360, 900, 1180] {
    tab.resize(width, 800)
    expect not tab.overflows_horizontally(css("html"))
  }
}

fn is_in_view(tab: BrowserTab, box: BoundingBox, height: Int) -> Bool {
  0.0 <= box.y
    and box.y + box.height <= F64(height)
    and not tab.bounding_boxes(css(".top-bar, .alert, .banner")).any(cover => cover.overlaps(box))
}

fn rows_in_view(tab: BrowserTab, height: Int) -> Int {
  frame = tab.bounding_box(css(".outline"))
  tab.bounding_boxes(css("[role=treeitem]"))
    .filter(box => frame.y <= box.y and box.y + box.height <= frame.y + frame.height)
    .count(box => is_in_view(tab, box, height))
}

fn expect_three_rows(tab: BrowserTab, height: Int) {
  for _ in 0..30 {
    if rows_in_view(tab, height) >= 3 { return }
    tab.scroll_by(css(".legend"), 0.0, 20.0)
  }

  expect rows_in_view(tab, height) >= 3
}

fn pixel_row(tab: BrowserTab, y: Int) -> BoundingBox {
  whole = tab.bounding_box(picture_overlay)
  BoundingBox { ..whole, y: whole.y + F64(y) * whole.height / 64.0, height: whole.height / 64.0 }
}

// It aims for the lower part of the window, between where the verdict and the notice can stay.
fn scroll_to_pixel_row(tab: BrowserTab, y: Int, height: Int) {
  // A long verdict takes the first turns of the wheel itself.
  for _ in 0..30 {
    if is_in_view(tab, pixel_row(tab, y), height) { return }
    tab.hover(css(".banner"))
    tab.scroll_by(css(".banner"), 0.0, pixel_row(tab, y).y - F64(height - 110))
  }

  expect is_in_view(tab, pixel_row(tab, y), height)
}

test "on a large phone held sideways, the rows, the settings and the picture can all be reached" {
  set_time_limit(240s)
  (width, height) = each((892, 312), (932, 340))
  tab = open_in_window("/", width, height, has_touch: true)
  expect_three_rows(tab, height)
  for name in ["Vignette", "Dusk"] {
    tab.tap(row(name))
    expect selected(tab) == name
  }

  tab.tap("Hide Sea")
  expect subject(tab) == "Last step: Hide Sea"
  tab.tap("Opacity")
  expect subject(tab) == "Last step: Set Dusk to 50% opacity"
  for (x, y) in [(0, 0), (95, 63)] {
    scroll_to_pixel_row(tab, y, height)
    tab.finger_down(picture_overlay, F64(x) + 0.5, F64(y) + 0.5)
    tab.finger_up()
    expect tab.has_text(css(".summary"), "Pixel ({x}, {y})")
  }
}

const long_name = "Wide Wall With Warm Waves Of Water"

// The page at its most crowded, with a notice, a selection, and a verdict that names 20 long names.
fn open_crowded() -> BrowserTab {
  lowest = top_level(0, 1)
  dot = Step.build(Run { ..lowest, to: 0 }, :add(Patch {
    color: 0x808080,
    x: 0,
    y: 0,
    width: 1,
    height: 1,
  }))

  var steps: List<Step> = [dot, :set(lowest, :blend(:multiply)), dot]
  steps += [:build(lowest, :rename(long_name)), :set(lowest, :visible(false))]
  steps += List.filled(19, Step.build(lowest, :duplicate))
  steps = List.filled(200 - steps.size, Step.start_here) + steps
  tab = open_in_window(link_to(steps, scene: :blank), has_touch: true)
  for target in [
    row("Layer 1"),
    "Take in fewer layers",
    choice("Group Layer 1 privately"),
    "Apply anyway",
  ] {
    tab.click(target)
  }

  expect headline(tab).starts_with("Only while hidden") and tab.count(notice) == 1
  tab
}

// These sizes are on either side of each place where the layout changes.
test "any window from 320 by 300 can show three rows, and reach every row, setting and pixel" {
  set_time_limit(600s)
  (tab, top, bottom) = if each(false, true) {
    (open_crowded(), "Group 1", long_name)
  } else {
    (open_in_window("/#damaged", has_touch: true), "Vignette", "Dusk")
  }

  for width in [320, 559, 859, 860, 1179, 1180] {
    for height in [300, 479, 480, 599, 600] {
      tab.resize(width, height)
      for name in [bottom, top] { tab.hover(row(name)) }
      expect_three_rows(tab, height)
      for setting in ["Private", "Mask", "Opacity"] { tab.hover(setting) }
      for y in [0, 63] { scroll_to_pixel_row(tab, y, height) }
      expect not tab.overflows_horizontally(css("html"))
    }
  }
}

fn is_at_top(tab: BrowserTab) -> Bool { tab.bounding_box(css(".top-bar")).y == 0.0 }

fn is_within(tab: BrowserTab, target: Str, width: Int, height: Int) -> Bool {
  boxes = tab.bounding_boxes(target)
  not boxes.is_empty()
    and boxes.all(box => 0.0 <= box.x and box.x + box.width <= F64(width))
    and boxes.all(box => 0.0 <= box.y and box.y + box.height <= F64(height))
}

const scene_buttons = css(".top-bar .segmented button")

test "a narrow window opens on the title, the scenes, the verdict and the whole picture" {
  set_time_limit(120s)
  (width, height, has_touch) = each((390, 844, true), (768, 1024, true), (800, 900, false))
  tab = open_in_window("/", width, height, has_touch)
  expect is_at_top(tab) and tab.count(scene_buttons) == 4
  expect headline(tab) == "Not safe: 919 of 6,144 pixels differ" and selected(tab) == "Light"
  for part in [css("h1"), scene_buttons, css(".banner"), picture] {
    expect is_within(tab, part, width, height)
  }
}

test "a phone that's held sideways opens at the top too" {
  expect is_at_top(open_in_window("/", 844, 390, has_touch: true))
}

test "on a phone, another scene, Repaint, a reload and a damaged link all leave the top in view" {
  set_time_limit(120s)
  tab = open_in_window("/", 390, 844, has_touch: true)
  tab.tap("Lemons")
  expect is_at_top(tab)
  expect subject(tab) == "Preview: Merge Vase into Shadows" and selected(tab) == "Vase"
  for button in ["Aquarium", "Repaint"] {
    tab.tap(button)
    expect is_at_top(tab)
  }

  tab.reload()
  expect is_at_top(tab)
  damaged = open_in_window("/#work=", 390, 844, has_touch: true)
  expect is_at_top(damaged) and is_within(damaged, notice, 390, 844)
}

fn is_selected_row_in_list(tab: BrowserTab) -> Bool {
  frame = tab.bounding_box(css(".outline"))
  box = tab.bounding_box(css("[role=treeitem][aria-selected=true]"))
  frame.y <= box.y and (box.y + box.height).floor() <= frame.y + frame.height
}

test "a suggestion brings its row into view in the outline" {
  tab = open_in_window("/", 1440, 600)
  frame = tab.bounding_box(css(".outline"))
  expect not tab.bounding_box(row("Stars")).overlaps(frame)
  tab.click(css(".choice-title", text: "Merge Stars into Dusk"))
  expect selected(tab) == "Stars" and is_selected_row_in_list(tab) and is_at_top(tab)
}

// It looks again later, in case something scrolls once the page has settled.
fn expect_fresh_start(tab: BrowserTab) {
  for pause in [0s, 1s] {
    wait(pause)
    expect is_at_top(tab) and (selected(tab) == "" or is_selected_row_in_list(tab))
  }
}

fn scroll_to_end(tab: BrowserTab) {
  tab.hover(css(".steps h2"))
  tab.scroll_by(css(".steps h2"), 0.0, 1000.0)
  wait(1s)
}

// There's a window here for each layout, tall and short.
test "in any window, other work starts at the top, however it comes and wherever the page was" {
  set_time_limit(600s)
  (width, has_touch) = each((320, true), (859, false), (860, true), (1180, false))
  tab = open_in_window("/", width, each(300, 900), has_touch)
  expect_fresh_start(tab)
  for button in ["Lemons", "Repaint", "Blank", "Aquarium"] {
    tab.click(button)
    expect_fresh_start(tab)
  }

  for address in [link_to([:start_here]), "/#work=", link_to([], scene: :lemons)] {
    scroll_to_end(tab)
    tab.visit(address)
    expect_fresh_start(tab)
    scroll_to_end(tab)
    tab.reload()
    expect_fresh_start(tab)
  }

  // A form that closes gives the focus back to its button, which is far down a narrow page.
  tab.click("Add layer")
  tab.back()
  expect_fresh_start(tab)
  scroll_to_end(tab)
  tab.forward()
  expect_fresh_start(tab)
}

test "a page that comes back shorter than it was left starts at the top too" {
  set_time_limit(120s)
  tab = open_in_window(link_to([:start_here]), 390, 844, has_touch: true)

  // No link holds the selection, whose settings and steps to try make the page longer.
  tab.tap(row("Sea"))
  scroll_to_end(tab)
  if each(false, true) {
    tab.reload()
  } else {
    tab.visit("/#work=")
    tab.back()
  }

  expect_fresh_start(tab)
}

test "on a phone, a step leaves the page where it is, and the page follows the keys in the outline" {
  tab = open_in_window("/", 390, 844, has_touch: true)
  tab.hover("Hide Sea")
  eye = tab.bounding_box("Hide Sea")
  tab.tap("Hide Sea")
  expect not is_at_top(tab) and tab.bounding_box("Show Sea").overlaps(eye)
  for (key, name) in [("home", "Vignette"), ("end", "Dusk")] {
    tab.press_in(css("[role=tree]"), key)
    expect is_within(tab, row(name), 390, 844)
  }
}

test "a small phone shows all four scene buttons whole, and a tap on Blank shifts nothing" {
  set_time_limit(120s)
  width = each(320, 344, 357)
  tab = open_in_window("/", width, 700, has_touch: true)
  expect tab.count(scene_buttons) == 4 and is_within(tab, scene_buttons, width, 700)
  expect not tab.overflows_horizontally(css("html"))
  tab.tap("Blank")
  expect is_at_top(tab) and is_within(tab, css(".top-bar"), width, 700)
  expect tab.is_visible("There are no layers. Add one to begin.")
}

const bar_buttons = css(".top-bar button")

// It tries every width of a small phone, and either side of each place where the layout changes.
test "from 320 wide, every button of the top bar is whole, and nothing scrolls sideways" {
  set_time_limit(600s)
  tab = open_in_window(each("/", "/#work="), 320, 300, has_touch: each(false, true))
  for width in List.filled_by(61, index => 320 + index) + [559, 560, 859, 860, 1179, 1180] {
    tab.resize(width, 300)
    expect tab.count(bar_buttons) == 9 and is_within(tab, bar_buttons, width, 300)
    for part in [css("html"), bar_buttons] { expect not tab.overflows_horizontally(part) }
  }
}

test "clicking and typing at random never breaks the page" {
  set_time_limit(240s)
  open_tab("/").run_random_steps(60)
}
