import test_tabs { BrowserTab, css, open_tab }
import ./driver { drawn_color, headline, open_in_window, picture, row, subject }

with test_tabs

test "a blend and a mask change the selected layer, and the fields follow Undo" {
  tab = open_tab("/")
  tab.click("Hide Vignette")
  tab.click(row("Tower shade"))
  tab.type("Blend", "Darken")
  expect subject(tab) == "Last step: Set Tower shade to Darken"

  // That's 70% of the way from the tower's #fbeee0 to the shade's #8478c0.
  expect drawn_color(tab, picture, 77, 31) == "#a79bca"

  // The shade is in rows 19 to 44, and the stripes shut out the 13 odd ones.
  tab.type("Mask", "Stripes")
  expect headline(tab) == "39 of 6,144 pixels differ"
  tab.click("Undo")
  tab.click("Undo")
  expect tab.value("Blend") == "multiply" and tab.value("Mask") == "unmasked"
}

test "dragging the opacity shows each value, and is one step" {
  tab = open_tab("/")
  tab.click(row("Tower shade"))
  width = tab.bounding_box("Opacity").width
  tab.point_at("Opacity", width * 0.7, 5.0)
  tab.pointer_down()
  tab.point_at("Opacity", width / 2.0, 5.0)
  expect subject(tab) == "Preview: Set Tower shade to 50% opacity" and tab.is_disabled("Undo")
  tab.point_at("Opacity", 0.0, 5.0)
  tab.pointer_up()
  expect subject(tab) == "Last step: Set Tower shade to 0% opacity"
  tab.click("Undo")
  expect tab.value("Opacity") == "70" and tab.is_disabled("Undo")
}

test "a drag that ends where it began leaves no preview and no step" {
  tab = open_tab("/")
  tab.click(row("Tower"))
  width = tab.bounding_box("Opacity").width
  tab.point_at("Opacity", width - 3.0, 5.0)
  tab.pointer_down()
  tab.point_at("Opacity", width / 2.0, 5.0)
  tab.point_at("Opacity", width, 5.0)
  tab.pointer_up()
  expect subject(tab) == "Nothing has been done yet"
  expect tab.value("Opacity") == "100" and tab.is_disabled("Undo")
}

test "a group that's made private stops lighting the sky, and gets a blend of its own" {
  tab = open_tab("/")
  tab.click(row("Light"))
  expect tab.is_disabled("Blend")
  tab.click("Private")
  expect subject(tab) == "Last step: Make Light private" and tab.is_enabled("Blend")
  expect drawn_color(tab, picture, 60, 15) != drawn_color(tab, css(".side-before"), 60, 15)
}

// Puts a finger on the selected group's opacity, and slides it from 100% to 50%.
fn start_sliding() -> BrowserTab {
  tab = open_in_window("/", has_touch: true)
  width = tab.bounding_box("Opacity").width
  tab.finger_down("Opacity", width - 5.0, 8.0)
  tab.finger_move("Opacity", width / 2.0, 8.0)
  expect subject(tab) == "Preview: Set Light to 50% opacity"
  tab
}

test "a touch that the device cancels puts the opacity back" {
  tab = start_sliding()
  tab.cancel_touch()
  expect tab.value("Opacity") == "100" and subject(tab) == "Nothing has been done yet"
}

type Ending = lift | cancel | stray | escape | undo

test "however a slide ends, the slider shows the opacity that the layer has" {
  set_time_limit(120s)
  for ending in Ending.all {
    tab = start_sliding()
    match ending {
      :lift | :cancel => {}
      :stray => tab.finger_move(picture, 20.0, 20.0)
      :escape => tab.press("escape")
      :undo => tab.press("ctrl+z")
    }

    if ending == :cancel { tab.cancel_touch() } else { tab.finger_up() }
    shown = tab.value("Opacity")
    expect tab.texts(css("[role=treeitem]:has([aria-label='Hide Light']) .layer-settings"))
      == [if shown == "100" { "Pass through" } else { "Pass through · {shown}%" }]
    expect not subject(tab).starts_with("Preview")
  }
}
