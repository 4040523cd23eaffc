import test_tabs { css, open_tab, role }
import ./driver { drawn_color, headline, picture }

with test_tabs

test "the three pictures show the last step's before, after and difference" {
  tab = open_tab("/")
  tab.click("Hide Vignette")
  tab.click("Hide Tower shade")

  // The shade covers 3 pixels in each of the tower's 26 rows.
  expect headline(tab) == "78 of 6,144 pixels differ"

  // At this pixel, it multiplied the tower's #fbeee0 by #8478c0 at 70%.
  expect drawn_color(tab, css(".side-before"), 77, 31) == "#a696b9"
  expect drawn_color(tab, css(".side-after"), 77, 31) == "#fbeee0"
  expect drawn_color(tab, picture, 77, 31) == "#fbeee0"
  expect tab.attribute(css("path.border"), "d") is some(path) and path.starts_with("M75 19h1")
  tab.click(role(:tab, "Before"))
  expect drawn_color(tab, picture, 77, 31) == "#a696b9"

  // The tower's lit side hasn't changed, so the difference has it in gray.
  tab.click(role(:tab, "Difference"))
  expect drawn_color(tab, picture, 77, 31) == "#eca2c1"
  expect drawn_color(tab, picture, 71, 31) == "#575757"
}

test "the outline can be turned off, to see the pixels under it" {
  tab = open_tab("/")
  expect tab.count(css("path.border")) == 1
  tab.click("Outline the pixels that differ")
  expect tab.count(css("path.border")) == 0
}
