// Where things are on the screen, for the tests of layout and scrolling.
import test_tabs { BoundingBox, BrowserTab, css }

pub const scene_buttons = css(".top-bar .segmented button")

pub fn window_box(width: Int, height: Int) -> BoundingBox {
  BoundingBox { x: 0.0, y: 0.0, width: F64(width), height: F64(height) }
}

pub fn outline_box(tab: BrowserTab) -> BoundingBox { tab.bounding_box(css(".outline")) }

pub fn is_inside(box: BoundingBox, frame: BoundingBox) -> Bool {
  frame.x <= box.x
    and frame.y <= box.y
    and box.x + box.width <= frame.x + frame.width
    and box.y + box.height <= frame.y + frame.height
}

// Whether the target matches something, and all that it matches is inside the frame.
pub fn shows_whole(tab: BrowserTab, target: Str, frame: BoundingBox) -> Bool {
  boxes = tab.bounding_boxes(target)
  not boxes.is_empty() and boxes.all(box => is_inside(box, frame))
}

pub fn is_at_top(tab: BrowserTab) -> Bool { tab.bounding_box(css(".top-bar")).y == 0.0 }

fn is_left_of(box: BoundingBox, other: BoundingBox) -> Bool { box.x + box.width <= other.x }

fn is_above(box: BoundingBox, other: BoundingBox) -> Bool { box.y + box.height <= other.y }

pub fn is_over(box: BoundingBox, other: BoundingBox) -> Bool {
  is_above(box, other) and not is_left_of(box, other) and not is_left_of(other, box)
}

pub fn is_beside(left: BoundingBox, right: BoundingBox) -> Bool {
  is_left_of(left, right) and not is_above(left, right) and not is_above(right, left)
}
