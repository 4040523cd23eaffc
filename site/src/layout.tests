// How the page is laid out in windows of each size. site/layout.css gives the account.
import test_tabs { BoundingBox, BrowserTab, css, open_tab }
import ./boxes {
  is_at_top, is_beside, is_inside, is_over, outline_box, scene_buttons, shows_whole, window_box,
}
import ./driver {
  choice, headline, link_to, notice, open_in_window, picture, picture_overlay, row, selected,
  subject,
}
import ./entry { Patch }
import ./samples { top_level }
import ./step { Step }

with test_tabs

// Where the outline, the picture and Safe merges are, in a window of this width.
fn main_parts(tab: BrowserTab, width: Int) -> (BoundingBox, BoundingBox, BoundingBox) {
  tab.resize(width, 900)
  (outline_box(tab), tab.bounding_box(picture), tab.bounding_box(css(".suggestions")))
}

test "from 1180 wide, the outline, the picture and Safe merges stand side by side" {
  (outline, shown, merges) = main_parts(open_tab("/"), 1180)
  expect is_beside(outline, shown) and is_beside(shown, merges)
}

test "from 860 to 1179 wide, the outline is left of the picture, and Safe merges is under that" {
  (outline, shown, merges) = main_parts(open_tab("/"), each(860, 1179))
  expect is_beside(outline, shown) and is_over(shown, merges)
}

test "under 860 wide, one column has the picture, then the outline, and then Safe merges" {
  (outline, shown, merges) = main_parts(open_tab("/"), 859)
  expect is_over(shown, outline) and is_over(outline, merges)
}

test "the page fits a phone and a tablet" {
  tab = open_tab("/")
  for width in [360, 900, 1180] {
    tab.resize(width, 800)
    expect not tab.overflows_horizontally(css("html"))
  }
}

// The top bar, a notice and the verdict can stay in place while the rest scrolls under them.
fn is_in_view(tab: BrowserTab, box: BoundingBox, window: BoundingBox) -> Bool {
  covers = tab.bounding_boxes(css(".top-bar, .alert, .banner"))
  is_inside(box, window) and not covers.any(cover => cover.overlaps(box))
}

fn rows_in_view(tab: BrowserTab, window: BoundingBox) -> Int {
  outline = outline_box(tab)
  tab.bounding_boxes(css("[role=treeitem]"))
    .count(box => is_inside(box, outline) and is_in_view(tab, box, window))
}

fn expect_three_rows(tab: BrowserTab, window: BoundingBox) {
  for _ in 0..30 {
    if rows_in_view(tab, window) >= 3 { return }
    tab.scroll_by(css(".legend"), 0.0, 20.0)
  }

  expect rows_in_view(tab, window) >= 3
}

fn pixel_row(tab: BrowserTab, y: Int) -> BoundingBox {
  whole = tab.bounding_box(picture_overlay)
  BoundingBox { ..whole, y: whole.y + F64(y) * whole.height / 64.0, height: whole.height / 64.0 }
}

// It aims for the lower part of the window, between where the verdict and the notice can stay.
fn scroll_to_pixel_row(tab: BrowserTab, y: Int, window: BoundingBox) {
  // A long verdict takes the first turns of the wheel itself.
  for _ in 0..30 {
    if is_in_view(tab, pixel_row(tab, y), window) { return }
    tab.hover(css(".banner"))
    tab.scroll_by(css(".banner"), 0.0, pixel_row(tab, y).y - (window.height - 110.0))
  }

  expect is_in_view(tab, pixel_row(tab, y), window)
}

test "on a large phone held sideways, the rows, the settings and the picture can all be reached" {
  set_time_limit(240s)
  (width, height) = each((892, 312), (932, 340))
  tab = open_in_window("/", width, height, has_touch: true)
  window = window_box(width, height)
  expect_three_rows(tab, window)
  for name in ["Vignette", "Dusk"] {
    tab.tap(row(name))
    expect selected(tab) == name
  }

  tab.tap("Hide Sea")
  expect subject(tab) == "Last step: Hide Sea"
  tab.tap("Opacity")
  expect subject(tab) == "Last step: Set Dusk to 50% opacity"
  for (x, y) in [(0, 0), (95, 63)] {
    scroll_to_pixel_row(tab, y, window)
    tab.finger_down(picture_overlay, F64(x) + 0.5, F64(y) + 0.5)
    tab.finger_up()
    expect tab.has_text(css(".summary"), "Pixel ({x}, {y})")
  }
}

const long_name = "Wide Wall With Warm Waves Of Water"

// The page at its most crowded, with a notice, a selection, and a verdict that names 20 long names.
fn open_crowded() -> BrowserTab {
  lowest = top_level(0, 1)
  dot = Step.build(
    top_level(0, 0),
    :add(Patch { color: 0x808080, x: 0, y: 0, width: 1, height: 1 }),
  )

  var steps: List<Step> = [dot, :set(lowest, :blend(:multiply)), dot]
  steps += [:build(lowest, :rename(long_name)), :set(lowest, :visible(false))]
  steps += List.filled(19, Step.build(lowest, :duplicate))
  steps = List.filled(200 - steps.size, Step.start_here) + steps
  tab = open_in_window(link_to(steps, scene: :blank), has_touch: true)
  for target in [
    row("Layer 1"),
    "Take in fewer layers",
    choice("Group Layer 1 privately"),
    "Apply anyway",
  ] {
    tab.click(target)
  }

  expect headline(tab).starts_with("Only while hidden") and tab.count(notice) == 1
  tab
}

// These sizes are on either side of each place where the layout changes.
test "any window from 320 by 300 can show three rows, and reach every row, setting and pixel" {
  set_time_limit(600s)
  (tab, top, bottom) = if each(false, true) {
    (open_crowded(), "Group 1", long_name)
  } else {
    (open_in_window("/#damaged", has_touch: true), "Vignette", "Dusk")
  }

  for width in [320, 559, 859, 860, 1179, 1180] {
    for height in [300, 479, 480, 599, 600] {
      tab.resize(width, height)
      window = window_box(width, height)
      for name in [bottom, top] { tab.hover(row(name)) }
      expect_three_rows(tab, window)
      for setting in ["Private", "Mask", "Opacity"] { tab.hover(setting) }
      for y in [0, 63] { scroll_to_pixel_row(tab, y, window) }
      expect not tab.overflows_horizontally(css("html"))
    }
  }
}

test "a small phone shows all four scene buttons whole, and a tap on Blank shifts nothing" {
  set_time_limit(120s)
  width = each(320, 344, 357)
  tab = open_in_window("/", width, 700, has_touch: true)
  expect tab.count(scene_buttons) == 4 and shows_whole(tab, scene_buttons, window_box(width, 700))
  expect not tab.overflows_horizontally(css("html"))
  tab.tap("Blank")
  expect is_at_top(tab) and shows_whole(tab, css(".top-bar"), window_box(width, 700))
  expect tab.is_visible("There are no layers. Add one to begin.")
}

const bar_buttons = css(".top-bar button")

// It tries every width of a small phone, and either side of each place where the layout changes.
test "from 320 wide, every button of the top bar is whole, and nothing scrolls sideways" {
  set_time_limit(600s)
  tab = open_in_window(each("/", "/#work="), 320, 300, has_touch: each(false, true))
  for width in List.filled_by(61, index => 320 + index) + [559, 560, 859, 860, 1179, 1180] {
    tab.resize(width, 300)
    expect tab.count(bar_buttons) == 9 and shows_whole(tab, bar_buttons, window_box(width, 300))
    for part in [css("html"), bar_buttons] { expect not tab.overflows_horizontally(part) }
  }
}
