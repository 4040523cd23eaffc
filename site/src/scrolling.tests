// Where the page is scrolled to when it opens, when other work comes and when the selection moves.
import test_tabs { BoundingBox, BrowserTab, css, wait }
import ./boxes { is_at_top, is_inside, outline_box, scene_buttons, shows_whole, window_box }
import ./driver { headline, link_to, notice, open_in_window, picture, row, selected, subject }

with test_tabs

test "a narrow window opens on the title, the scenes, the verdict and the whole picture" {
  set_time_limit(120s)
  (width, height, has_touch) = each((390, 844, true), (768, 1024, true), (800, 900, false))
  tab = open_in_window("/", width, height, has_touch)
  expect is_at_top(tab) and tab.count(scene_buttons) == 4
  expect headline(tab) == "Not safe: 919 of 6,144 pixels differ" and selected(tab) == "Light"
  for part in [css("h1"), scene_buttons, css(".banner"), picture] {
    expect shows_whole(tab, part, window_box(width, height))
  }
}

test "a phone that's held sideways opens at the top too" {
  expect is_at_top(open_in_window("/", 844, 390, has_touch: true))
}

test "on a phone, another scene, Repaint, a reload and a damaged link all leave the top in view" {
  set_time_limit(120s)
  tab = open_in_window("/", 390, 844, has_touch: true)
  tab.tap("Lemons")
  expect is_at_top(tab)
  expect subject(tab) == "Preview: Merge Vase into Shadows" and selected(tab) == "Vase"
  for button in ["Aquarium", "Repaint"] {
    tab.tap(button)
    expect is_at_top(tab)
  }

  tab.reload()
  expect is_at_top(tab)
  damaged = open_in_window("/#work=", 390, 844, has_touch: true)
  expect is_at_top(damaged) and shows_whole(damaged, notice, window_box(390, 844))
}

// The list scrolls by whole pixels, so the row's last fraction of one may be cut off.
fn is_selected_row_in_list(tab: BrowserTab) -> Bool {
  box = tab.bounding_box(css("[role=treeitem][aria-selected=true]"))
  is_inside(BoundingBox { ..box, height: (box.y + box.height).floor() - box.y }, outline_box(tab))
}

test "a suggestion brings its row into view in the outline" {
  tab = open_in_window("/", 1440, 600)
  expect not tab.bounding_box(row("Stars")).overlaps(outline_box(tab))
  tab.click(css(".choice-title", text: "Merge Stars into Dusk"))
  expect selected(tab) == "Stars" and is_selected_row_in_list(tab) and is_at_top(tab)
}

// It looks again later, in case something scrolls once the page has settled.
fn expect_fresh_start(tab: BrowserTab) {
  for pause in [0s, 1s] {
    wait(pause)
    expect is_at_top(tab) and (selected(tab) == "" or is_selected_row_in_list(tab))
  }
}

fn scroll_to_end(tab: BrowserTab) {
  tab.hover(css(".steps h2"))
  tab.scroll_by(css(".steps h2"), 0.0, 1000.0)
  wait(1s)
}

// There's a window here for each layout, tall and short.
test "in any window, other work starts at the top, however it comes and wherever the page was" {
  set_time_limit(600s)
  (width, has_touch) = each((320, true), (859, false), (860, true), (1180, false))
  tab = open_in_window("/", width, each(300, 900), has_touch)
  expect_fresh_start(tab)
  for button in ["Lemons", "Repaint", "Blank", "Aquarium"] {
    tab.click(button)
    expect_fresh_start(tab)
  }

  for address in [link_to([:start_here]), "/#work=", link_to([], scene: :lemons)] {
    scroll_to_end(tab)
    tab.visit(address)
    expect_fresh_start(tab)
    scroll_to_end(tab)
    tab.reload()
    expect_fresh_start(tab)
  }

  // A form that closes gives the focus back to its button, which is far down a narrow page.
  tab.click("Add layer")
  tab.back()
  expect_fresh_start(tab)
  scroll_to_end(tab)
  tab.forward()
  expect_fresh_start(tab)
}

test "a page that comes back shorter than it was left starts at the top too" {
  set_time_limit(120s)
  tab = open_in_window(link_to([:start_here]), 390, 844, has_touch: true)

  // No link holds the selection, whose settings and steps to try make the page longer.
  tab.tap(row("Sea"))
  scroll_to_end(tab)
  if each(false, true) {
    tab.reload()
  } else {
    tab.visit("/#work=")
    tab.back()
  }

  expect_fresh_start(tab)
}

test "on a phone, a step leaves the page where it is, and the page follows the keys in the outline" {
  tab = open_in_window("/", 390, 844, has_touch: true)
  tab.hover("Hide Sea")
  eye = tab.bounding_box("Hide Sea")
  tab.tap("Hide Sea")
  expect not is_at_top(tab) and tab.bounding_box("Show Sea").overlaps(eye)
  for (key, name) in [("home", "Vignette"), ("end", "Dusk")] {
    tab.press_in(css("[role=tree]"), key)
    expect shows_whole(tab, row(name), window_box(390, 844))
  }
}
