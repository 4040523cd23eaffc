import ./raster { pixel_at }

fn name_or_reason(typed: Str) -> Text {
  read_name(typed) catch e { e.reason }
}

test "a name is trimmed, and has 1 to 40 characters however many bytes those take" {
  expect name_or_reason(" \u{a0}a  b\u{3000}\t") == "a  b"
  expect name_or_reason(" {"😀".repeat(40)} ") == "😀".repeat(40)
  expect name_or_reason(each("", "   ", "\u{a0}")) == "A name needs a character that isn't a space."
  expect name_or_reason("é".repeat(41)) == "A name can have up to 40 characters, and this has 41."
}

fn reason(color: Str, x: Str, y: Str, width: Str, height: Str) -> Text {
  _ = read_patch(color, x, y, width, height) catch e { return e.reason }
  "accepted"
}

test "a color is # and six hex digits" {
  expect read_patch(" #33A6cc ", "1", "2", "3", " 4")
    == Patch { color: 0x33a6cc, x: 1, y: 2, width: 3, height: 4 }
  bad = each("", "#12345", "#1234567", "123456", "#12345g", "#+12345", "#123", "#1234é")
  expect reason(bad, "0", "0", "1", "1").starts_with("The color has to be")
}

test "a rectangle isn't empty, and is inside the picture" {
  expect reason("#000000", "95", "63", "1", "1") == "accepted"
  expect reason("#000000", "0", "0", "96", "64") == "accepted"
  expect reason("#000000", "0", "0", "0", "1").ends_with("its width has to be 1 or more.")
  expect reason("#000000", "5", "5", "1", "-1").ends_with("its height has to be 1 or more.")
  expect reason("#000000", "90", "0", "7", "1").ends_with("where x goes from 0 to 95.")
  expect reason("#000000", "-1", "0", "7", "1").ends_with("where x goes from 0 to 95.")
  expect reason("#000000", "0", "64", "1", "1").ends_with("where y goes from 0 to 63.")
  expect reason("#000000", "0", each("", "1.5", "a"), "1", "1") == "The y has to be a whole number."
}

test "any numbers are accepted just when they make a rectangle in the picture" (
  x: Int,
  width: Int,
) {
  fits = x >= 0 and width > 0 and i128(x) + width <= 96
  expect (reason("#000000", "{x}", "0", "{width}", "1") == "accepted") == fits
}

test "a patch paints its rectangle and nothing else" {
  colors = Patch { color: 0xff8800, x: 94, y: 1, width: 2, height: 3 }.paint()
  expect colors.count(color => color != clear) == 6
  expect colors[pixel_at(94, 1)].hex() == "#ff8800" and colors[pixel_at(95, 3)].alpha == 255
}
