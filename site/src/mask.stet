// A mask lets more or less of a layer through at each pixel.
import ./raster { Pixel, column_of, height, row_of, width }

pub table Mask | label: Str {
  unmasked     | "None"
  middle       | "Middle"
  edges        | "Edges"
  fade_down    | "Fade down"
  fade_right   | "Fade right"
  stripes      | "Stripes"
}

// 0 lets nothing through, and 255 lets everything through.
pub fn Mask.level(self, pixel: Pixel) -> u8 {
  (x, y) = (column_of(pixel), row_of(pixel))
  match self {
    :unmasked => 255
    :middle => 255 - edge_level(x, y)
    :edges => edge_level(x, y)
    :fade_down => u8(255 - 255 * y / (height - 1))
    :fade_right => u8(255 - 255 * x / (width - 1))
    :stripes => if y % 2 == 0 { 255 } else { 0 }
  }
}

// This is 0 in an oval in the middle of the picture, and rises to 255 in its corners.
fn edge_level(x: Int, y: Int) -> u8 {
  across = 100 * (2 * x + 1 - width) / width
  down = 100 * (2 * y + 1 - height) / height
  u8(((across * across + down * down - 3000) / 50).clamp(0, 255))
}
