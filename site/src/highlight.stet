// Two ways to point at the pixels that a change moves.
import ./color { Color, rgb }
import ./comparison { Comparison, faint_shift }
import ./raster { Pixel, Raster, column_of, height, pixel_at, pixel_count, row_of, width }

const faint_color = rgb(0xf5c451)
const small_color = rgb(0xc2266b)
const large_color = rgb(0xffd9e8)

pub spec fn is_gray(color: Color) -> Bool { color.red == color.green and color.green == color.blue }

// A changed pixel is in color, and gets paler the more it changed. The others are a dim gray copy
// of the picture, so that there's something to find one's way by.
pub fn heat_map(comparison: Comparison) -> Raster {
  claim every pixel in 0..pixel_count { is_gray(result[pixel]) != comparison.changed.has(pixel) }

  List.filled_by(
    pixel_count,
    pixel => heat(comparison.shift(pixel), comparison.after.colors[pixel]),
  )
}

fn heat(shift: Int, color: Color) -> Color {
  require 0 <= shift <= 255
  claim is_gray(result) == (shift == 0)

  if shift > faint_shift {
    return small_color.toward(large_color, u8(min(2 * shift, 255)))
  }

  if shift > 0 { return faint_color }
  gray = u8(16 + (Int(color.red) + color.green + color.blue) / 10)
  Color { red: gray, green: gray, blue: gray }
}

// An SVG path along every edge that has a changed pixel on just one side.
pub fn border(comparison: Comparison) -> Text {
  var path = ""
  for pixel in comparison.changed {
    (x, y) = (column_of(pixel), row_of(pixel))
    if not is_changed(comparison, x, y - 1) { path.add("M{x} {y}h1") }
    if not is_changed(comparison, x, y + 1) { path.add("M{x} {y + 1}h1") }
    if not is_changed(comparison, x - 1, y) { path.add("M{x} {y}v1") }
    if not is_changed(comparison, x + 1, y) { path.add("M{x + 1} {y}v1") }
  }

  path
}

fn is_changed(comparison: Comparison, x: Int, y: Int) -> Bool {
  0 <= x < width and 0 <= y < height and comparison.shift(pixel_at(x, y)) > 0
}
