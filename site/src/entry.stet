// What a person types to add or rename a layer. The types hold only what's allowed, so a link can't
// bring in anything that the page would refuse.
import unicode
import ./color { clear, rgb }
import ./raster { Column, Raster, Row, column_of, pixel_count, row_of }

pub const max_name_size = 40

pub type Name = Text where 1 <= it.char_count() <= max_name_size and unicode.trim(it) == it

// A rectangle of one color, which is written as 0xRRGGBB.
pub data Patch { color: u32, x: Column, y: Row, width: Int, height: Int }
  where color <= 0xffffff and 1 <= width <= raster.width - x and 1 <= height <= raster.height - y

pub data BadEntry { reason: Text }

pub fn read_name(typed: Str) -> Name {
  name = unicode.trim(typed)
  if name.is_empty() {
    fail BadEntry { reason: "A name needs a character that isn't a space." }
  }

  Name.of(name) else fail BadEntry {
    reason: "A name can have up to {max_name_size} characters, and this has {name.char_count()}.",
  }
}

pub fn read_patch(color: Str, x: Str, y: Str, width: Str, height: Str) -> Patch {
  code = read_color(color.trim())
    else fail BadEntry { reason: "The color has to be # and six hex digits, such as #3366cc." }

  (left, across) = read_span("x", x, "width", width, raster.width)
  (top, down) = read_span("y", y, "height", height, raster.height)
  Patch { color: code, x: left, y: top, width: across, height: down }
}

fn read_color(typed: Str) -> u32? {
  digits = try typed.strip_prefix("#")
  if digits.size != 6 { return none }
  u32.of(try digits.parse_digits(16))
}

// Reads where a rectangle starts, and how long it is, in a direction that has `room` pixels.
fn read_span(start_label: Str, start: Str, size_label: Str, size: Str, room: Int) -> (Int, Int) {
  (from, length) = (read_number(start_label, start), read_number(size_label, size))
  if length < 1 {
    fail BadEntry {
      reason: "The rectangle can't be empty, so its {size_label} has to be 1 or more.",
    }
  }

  if from < 0 or length > room - from {
    fail BadEntry {
      reason: "The rectangle has to be inside the picture, where {start_label} goes from 0 to {room - 1}.",
    }
  }

  (from, length)
}

fn read_number(label: Str, typed: Str) -> Int {
  typed.trim().to_int() else fail BadEntry { reason: "The {label} has to be a whole number." }
}

pub fn Patch.paint(self) -> Raster {
  claim every pixel in 0..pixel_count {
    result[pixel]
      == if @x <= pixel % 96 < @x + @width and @y <= pixel / 96 < @y + @height {
        rgb(@color)
      } else {
        clear
      }
  }

  ink = rgb(@color)
  List.filled_by(pixel_count, pixel => {
    is_inside = 0 <= column_of(pixel) - @x < @width and 0 <= row_of(pixel) - @y < @height
    if is_inside { ink } else { clear }
  })
}
