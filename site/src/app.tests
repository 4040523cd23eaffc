import test_tabs { TestColor, open_tab, role }
import ./raster { pixel_at }

test "the canvas shows the rendered picture" with test_tabs {
  tab = open_tab("/")
  box = tab.bounding_box(role(:img, "The picture"))
  color = Picture(Scene.lighthouse.layers(1)).colors[pixel_at(74, 26)]
  expect tab.color_at(role(:img, "The picture"), 74.5 * box.width / 96.0, 26.5 * box.height / 64.0)
    == TestColor { r: color.red, g: color.green, b: color.blue, a: 255 }
}
