// How the page is laid out in windows of each size.
import test_tabs { BoundingBox, BrowserTab, css, open_tab }
import ./driver { picture }

with test_tabs

fn is_left_of(box: BoundingBox, other: BoundingBox) -> Bool { box.x + box.width <= other.x }

fn is_above(box: BoundingBox, other: BoundingBox) -> Bool { box.y + box.height <= other.y }

fn is_over(box: BoundingBox, other: BoundingBox) -> Bool {
  is_above(box, other) and not is_left_of(box, other) and not is_left_of(other, box)
}

fn is_beside(left: BoundingBox, right: BoundingBox) -> Bool {
  is_left_of(left, right) and not is_above(left, right) and not is_above(right, left)
}

// Where the outline, the picture and Safe merges are, in a window of this width.
fn main_parts(tab: BrowserTab, width: Int) -> (BoundingBox, BoundingBox, BoundingBox) {
  tab.resize(width, 900)
  (
    tab.bounding_box(css(".outline")),
    tab.bounding_box(picture),
    tab.bounding_box(css(".suggestions")),
  )
}

test "from 1180 wide, the outline, the picture and Safe merges stand side by side" {
  (outline, shown, merges) = main_parts(open_tab("/"), 1180)
  expect is_beside(outline, shown) and is_beside(shown, merges)
}

test "from 860 to 1179 wide, the outline is left of the picture, and Safe merges is under that" {
  (outline, shown, merges) = main_parts(open_tab("/"), each(860, 1179))
  expect is_beside(outline, shown) and is_over(shown, merges)
}

test "under 860 wide, one column has the picture, then the outline, and then Safe merges" {
  (outline, shown, merges) = main_parts(open_tab("/"), 859)
  expect is_over(shown, outline) and is_over(outline, merges)
}
