// A clear sheet with a few brushes, which the scenes are painted with. Positions are in pixels, and
// anything that falls off the edge is left out.
import ../color { Blend, Color, clear, rgb }
import ../layer { Grouping, Layer, Percent }
import ../mask { Mask }
import ../raster { Raster, height, pixel_at, pixel_count, width }

pub type Sheet { colors: Raster }

fn Sheet.put(edit self, x: Int, y: Int, color: Color) {
  if not (0 <= x < width and 0 <= y < height) { return }
  @colors[pixel_at(x, y)] = color.over(@colors[pixel_at(x, y)], :normal)
}

pub fn Sheet.dot(edit self, x: Int, y: Int, code: u32) { @put(x, y, rgb(code)) }

// Paints every pixel for which `is_inside` is true.
pub fn Sheet.fill(edit self, code: u32, is_inside: fn(Int, Int) -> Bool) {
  for y in 0..height {
    for x in 0..width {
      if is_inside(x, y) { @dot(x, y, code) }
    }
  }
}

pub fn Sheet.box(edit self, left: Int, top: Int, across: Int, down: Int, code: u32) {
  for y in top..top + down {
    for x in left..left + across { @dot(x, y, code) }
  }
}

pub data Oval { x: Int, y: Int, across: Int, down: Int }

// `across` and `down` are its two radii.
pub fn oval(x: Int, y: Int, across: Int, down: Int) -> Oval { Oval { x, y, across, down } }

pub fn circle(x: Int, y: Int, radius: Int) -> Oval { oval(x, y, radius, radius) }

// This is 0 in the middle of the oval, and 1 at its edge.
fn Oval.reach(self, x: Int, y: Int) -> F64 {
  across = F64(x - @x) / (F64(@across) + 0.4)
  down = F64(y - @y) / (F64(@down) + 0.4)
  (across * across + down * down).sqrt()
}

pub fn Oval.has(self, x: Int, y: Int) -> Bool { @reach(x, y) <= 1.0 }

pub fn Sheet.blob(edit self, shape: Oval, code: u32) {
  for y in shape.y - shape.down..=shape.y + shape.down {
    for x in shape.x - shape.across..=shape.x + shape.across {
      if shape.has(x, y) { @dot(x, y, code) }
    }
  }
}

// A soft spot, which is solid in the middle and fades to nothing at the oval's edge.
pub fn Sheet.glow(edit self, shape: Oval, code: u32) {
  for y in shape.y - shape.down..=shape.y + shape.down {
    for x in shape.x - shape.across..=shape.x + shape.across {
      nearness = max(1.0 - shape.reach(x, y), 0.0)
      @put(x, y, rgb(code).faded(u8((255.0 * nearness).to_int_clamped(0, 255))))
    }
  }
}

// Fills the rows from `top` up to `bottom`, going evenly through two or more colors.
pub fn Sheet.gradient(edit self, top: Int, bottom: Int, codes: [u32]) {
  for y in top..bottom {
    along = 256 * (codes.size - 1) * (y - top) / (bottom - top)
    color = rgb(codes[along / 256]).toward(rgb(codes[along / 256 + 1]), u8(along % 256))
    for x in 0..width { @put(x, y, color) }
  }
}

// Fills a convex shape, whose corners are given clockwise.
pub fn Sheet.polygon(edit self, corners: [(Int, Int)], code: u32) {
  @fill(code, (x, y) => is_within(corners, x, y))
}

fn is_within(corners: [(Int, Int)], x: Int, y: Int) -> Bool {
  for index, (from_x, from_y) in corners {
    (to_x, to_y) = corners[(index + 1) % corners.size]
    if (to_x - from_x) * (y - from_y) < (to_y - from_y) * (x - from_x) { return false }
  }

  true
}

// A layer of paint. It gets its id when its scene is complete.
pub fn paint(
  name: Str,
  draw: fn(edit Sheet),
  blend: Blend = :normal,
  opacity: Percent = 100,
  mask: Mask = :unmasked,
) -> Layer {
  var sheet = Sheet { colors: List.filled(pixel_count, clear) }
  draw(edit sheet)
  Layer { id: 0, name, content: :paint(Frozen.of(sheet.colors)), blend, opacity, mask }
}

pub fn folder(name: Str, grouping: Grouping, take children: List<Layer>) -> Layer {
  Layer { id: 0, name, content: :group(grouping, children) }
}

pub fn hidden(take layer: Layer) -> Layer { Layer { ..layer, is_visible: false } }
