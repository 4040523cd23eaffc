import test_tabs { BrowserTab, TestColor, css, open_tab }
import ./driver {
  add_layer, banner_as_badge, drag_row, headline, merge_down, open_in_window, row, row_names,
  selected, subject,
}
import ./merge { can_merge, merge }
import ./scene { Scene }

with test_tabs

test "the layers are listed from the top down, with their settings" {
  tab = open_tab("/")
  expect row_names(tab)[..6] == ["Vignette", "Storm", "Light", "Halo", "Beam", "Lighthouse"]
  expect tab.texts(css(".layer-settings"))[..6]
    == ["Multiply · 60% · masked", "Pass through", "Pass through", "Add", "Add · 70%", "Private"]
}

test "showing a group brings back only the layers that were visible in it" {
  tab = open_tab("/")
  tab.click("Hide Beam")
  tab.click("Hide Light")
  expect tab.texts(css(".unseen .layer-name")) == ["Storm", "Light", "Halo", "Beam"]
  tab.click("Show Light")
  expect tab.texts(css(".unseen .layer-name")) == ["Storm", "Beam"]
  expect tab.is_visible("Hide Halo") and tab.is_visible("Show Beam")
}

test "a row is dragged to just above another, inside a group" {
  tab = open_tab("/")
  drag_row(tab, "Boat", "Beam", 0.1)
  expect row_names(tab)[2..7] == ["Light", "Halo", "Boat", "Beam", "Lighthouse"]
  expect subject(tab) == "Last step: Move Boat above Beam"
  expect headline(tab) == "Safe: all 6,144 pixels match"
  tab.click("Hide Light")
  expect tab.texts(css(".unseen .layer-name")).has("Boat")
}

test "a drag that's canceled changes nothing" {
  tab = open_tab("/")
  names = row_names(tab)
  tab.hover(row("Boat"))
  tab.pointer_down()
  tab.point_at(row("Beam"), 5.0, 0.0)
  tab.press("escape")
  tab.pointer_up()
  expect row_names(tab) == names and tab.is_disabled("Undo")
}

test "the keys move a row too" {
  tab = open_tab("/")
  tab.click(row("Boat"))
  tab.press("alt+shift+down")
  expect row_names(tab)[8..11] == ["Gulls", "Rocks", "Boat"]
}

test "a row that's dropped into a hidden group leaves the picture" {
  tab = open_tab("/")
  drag_row(tab, "Gulls", "Storm", 0.5)

  // There are three gulls of five pixels each.
  expect headline(tab) == "Not safe: 15 of 6,144 pixels differ"
  expect tab.texts(css(".unseen .layer-name")).has("Gulls")
}

// The badges for one group's layers from the top down, found by counting pixels directly.
fn counted_badges(layers: [Layer], path: [Size], siblings: [Layer]) -> List<Text> {
  var badges = List<Text>()
  for position, layer in reverse siblings {
    pair = Run { path: path.list(), from: max(position - 1, 0), to: position + 1 }
    if position > 0 and can_merge(layers, pair) {
      (before, after) = (render(layers), render(merge(layers, pair)))
      count = List.filled_by(before.size, i => before[i] == after[i]).count(same => not same)
      badges.push(if count == 0 { "Safe" } else { count.with_commas() })
    }

    badges.append(counted_badges(layers, path + [position], layer.children()))
  }

  badges
}

test "every badge in every scene gives the number of pixels that its merge changes" {
  set_time_limit(120s)
  tab = open_tab("/")
  for scene in Scene.all {
    tab.click(css(".top-bar button", text: scene.label))
    layers = scene.layers(1)
    expect tab.texts(css(".merge-down")) == counted_badges(layers, [], layers)
  }
}

test "each badge previews the merge of its own row, with the verdict that it shows" {
  set_time_limit(120s)
  tab = open_tab("/")
  pairs = [
    ("Light", "Lighthouse"),
    ("Halo", "Beam"),
    ("Lighthouse", "Gulls"),
    ("Tower shade", "Tower"),
    ("Gulls", "Boat"),
    ("Sun", "Stars"),
  ]
  for (upper, lower) in pairs {
    badge = css("[role=treeitem]:has([aria-label='Hide {upper}']) .merge-down")
    shown = tab.texts(badge).join("")
    tab.click(badge)
    expect subject(tab) == "Preview: Merge {upper} into {lower}"
    expect shown == banner_as_badge(tab)
  }
}

test "a thumbnail shows its layer's own paint, even while that's hidden and faded" {
  tab = open_tab("/")
  tab.click("Hide Tower shade")
  thumbnail = css("[role=treeitem]:has([aria-label='Show Tower shade']) canvas")
  expect tab.color_at(thumbnail, 77.5 * 36.0 / 96.0, 31.5 * 24.0 / 64.0)
    == TestColor { r: 0x84, g: 0x78, b: 0xc0, a: 255 }
  expect tab.color_at(thumbnail, 2.0, 2.0).a == 0
}

// Each new group also takes in the layer that's beneath it, while there is one.
fn nest(tab: BrowserTab, times: Int) {
  for _ in 0..times {
    tab.press("ctrl+g")
    tab.press("ctrl+enter")
  }
}

test "a name that's 20 groups deep is clear of its buttons, and a click on it only selects it" {
  set_time_limit(400s)
  tab = open_tab("/")
  tab.resize(1440, 900)
  tab.click(row("Gulls"))
  nest(tab, 20)
  for width in [1440, 390] {
    tab.resize(width, 900)
    tab.click(row("Group 20"))
    name = tab.bounding_box(row("Gulls"))
    expect not name.overlaps(tab.bounding_box(merge_down("Gulls")))
    expect not name.overlaps(tab.bounding_box("Hide Gulls"))
    tab.click(row("Gulls"))
    expect selected(tab) == "Gulls"
    expect subject(tab) == "Last step: Group Group 19 privately"
  }
}

// Every name is whole, and lies between the outline's edge and the first of its row's buttons.
fn expect_room_for_names(tab: BrowserTab) {
  for width in [320, 390, 900, 1440] {
    tab.resize(width, 1400)
    outline = tab.bounding_box(css("[role=tree]"))
    names = tab.bounding_boxes(css(".layer-name"))
    buttons = tab.bounding_boxes(css(".tree-buttons"))
    expect names.size == buttons.size and not tab.overflows_horizontally(css(".layer-name"))
    for index, name in names {
      expect outline.x <= name.x and name.x + name.width <= buttons[index].x
      expect buttons[index].x + buttons[index].width <= outline.x + outline.width
    }
  }
}

test "every name has room, in every scene and at each depth, for a mouse or a finger" {
  set_time_limit(400s)
  tab = open_in_window("/", has_touch: each(false, true))
  for scene in Scene.all.reversed() {
    tab.click(css(".top-bar button", text: scene.label))
    if scene == :blank {
      for _ in 0..2 { add_layer(tab, "#3366cc") }
    }

    expect_room_for_names(tab)
  }

  // With these hidden there are few badges to work out, so that each step is quick.
  for name in ["Sky", "Glitter", "Rocks", "Gulls", "Light"] { tab.click("Hide {name}") }
  tab.click(row("Tower shade"))
  for _ in 0..24 {
    nest(tab, 1)
    expect tab.is_visible(merge_down("Tower shade"))
    expect_room_for_names(tab)
  }
}
