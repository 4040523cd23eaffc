import test_tabs { BrowserTab, css, open_tab }
import ./driver { choice, picture_overlay, row }

with test_tabs

fn told(tab: BrowserTab) -> Text { tab.texts(css(".summary")).join("") }

fn click_pixel(tab: BrowserTab, x: F64, y: F64) {
  tab.point_at(picture_overlay, x + 0.5, y + 0.5)
  tab.pointer_down()
  tab.pointer_up()
}

test "a clicked pixel is explained layer by layer, before and after" {
  tab = open_tab("/")
  tab.click("Hide Sky")
  tab.click("Hide Vignette")
  tab.click(row("Tower shade"))
  tab.click("Take in fewer layers")
  tab.click(choice("Group Tower shade privately"))
  click_pixel(tab, 77.0, 31.0)
  expect told(tab) == "Pixel (77, 31) goes from #a696b9 to #a79bca: red +1, green +5, blue +17."
  expect tab.texts(css("[aria-label=Before].recipe li")) == [
    "Lighthouse Private, Normal #a696b9",
    "Tower shade Multiply, 70% opacity #a696b9",
    "Tower Normal #fbeee0",
    "Paper #ffffff",
  ]
  expect tab.texts(css("[aria-label=After].recipe li.differs")) == [
    "Lighthouse Private, Normal #a79bca",
    "Group 1 Private, Normal, 70% paint #a79bca",
    "Tower shade Multiply, 70% opacity #8478c0 70%",
  ]
  expect tab.attribute(css(".marker"), "transform") == "translate(77 31)"
}

test "the changed pixels can be stepped through, and the inspector goes back to the worst" {
  tab = open_tab("/")
  tab.click("Hide Tower shade")
  worst = told(tab)
  click_pixel(tab, 0.0, 0.0)
  expect told(tab).starts_with("Pixel (0, 0) stays")
  tab.click("Next changed")
  expect (tab.value("x"), tab.value("y")) == ("75", "19")
  tab.click("Next changed")
  expect (tab.value("x"), tab.value("y")) == ("76", "19")
  tab.click("Most changed")
  expect told(tab) == worst
}

test "a pixel can be typed, and one that's off the picture or blank is ignored" {
  tab = open_tab("/")
  tab.type("x", "95")
  tab.type("y", "63")
  tab.press("enter")
  expect told(tab).starts_with("Pixel (95, 63)")
  tab.type("x", "")
  tab.type("y", "64")
  tab.press("enter")
  expect told(tab).starts_with("Pixel (95, 63)")
}

test "a click finds its pixel when the picture is zoomed in, and a drag only pans" {
  tab = open_tab("/")
  tab.click("Zoom in")
  click_pixel(tab, 40.0, 30.0)
  expect told(tab).starts_with("Pixel (40, 30)")
  tab.point_at(picture_overlay, 50.0, 30.0)
  tab.pointer_down()
  tab.point_at(picture_overlay, 60.0, 35.0)
  tab.pointer_up()
  expect told(tab).starts_with("Pixel (40, 30)")
}

test "a line's swatches are the paint that its layer brought, and the color that it left" {
  tab = open_tab("/")
  click_pixel(tab, 77.0, 31.0)
  shade = "[aria-label=Before].recipe li:nth-child(3)"
  expect tab.texts(css("{shade} strong")) == ["Tower shade"]
  expect tab.attribute(css("{shade} .swatch:first-child span"), "style")
    == "background-color: rgb(132, 120, 192);"
  expect tab.attribute(css("{shade} .swatch:last-child span"), "style")
    == "background-color: rgb(166, 150, 185);"
}
