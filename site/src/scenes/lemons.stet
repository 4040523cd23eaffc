// A still life, with groups inside groups. Its checked cloth is two layers of Multiply.
import random { Rng }
import ../layer { Layer }
import ../raster { height, width }
import ./sheet { Oval, Sheet, circle, folder, hidden, oval, paint }

const table_top = 42

pub fn layers(edit rng: Rng) -> List<Layer> {
  check = rng.between(5, 8)
  fruit = [(50, 37), (69, 37), (60, 38), (59, 31), (84, 55)].map(
    ((x, y)) => oval(x + rng.between(-1, 1), y + rng.between(-1, 0), 6, 4)
  )
  [
    paint("Wall", sheet => sheet.gradient(0, table_top, [0x2f7f86, 0x6db5a6])),
    paint("Sunlight", sheet => window_light(edit sheet), blend: :overlay, mask: :fade_down),
    folder("Tablecloth", :private, [
      paint("Linen", sheet => sheet.gradient(table_top, height, [0xe6d8c4, 0xfff8ec])),
      paint("Weft", sheet => weft(edit sheet), blend: :multiply, opacity: 45),
      paint("Warp", sheet => warp(edit sheet, check), blend: :multiply, opacity: 45),
    ]),
    folder("Still life", :pass_through, [
      paint("Shadows", sheet => shadows(edit sheet, fruit[4]), blend: :multiply, opacity: 70),
      folder("Vase", :pass_through, [
        paint("Flowers", sheet => flowers(edit sheet, edit rng)),
        paint(
          "Water",
          sheet => sheet.fill(0x3c8fd0, (x, y) => y > 39 and is_in_vase(x, y)),
          opacity: 40,
        ),
        paint("Glass", sheet => glass(edit sheet), opacity: 45),
      ]),
      folder("Fruit", :private, [
        paint("Lemons", sheet => lemons(edit sheet, fruit)),
        paint("Bowl", sheet => bowl(edit sheet)),
      ]),
    ]),
    hidden(
      paint("Evening", sheet => sheet.gradient(0, height, [0x5a4a9c, 0xffa060]), blend: :multiply)
    ),
  ]
}

fn window_light(edit sheet: Sheet) {
  for (x, y) in [(48, 3), (64, 3), (54, 17), (70, 17)] {
    sheet.polygon([(x, y), (x + 13, y), (x + 18, y + 11), (x + 5, y + 11)], 0xfff0b0)
  }
}

fn weft(edit sheet: Sheet) {
  for (top, depth) in [(43, 2), (47, 3), (53, 3), (60, 4)] {
    sheet.box(0, top, width, depth, 0xe04a50)
  }
}

// The stripes spread out toward the viewer.
fn warp(edit sheet: Sheet, check: Int) {
  sheet.fill(
    0xe04a50,
    (x, y) => y >= table_top and ((x - 48) * 50).floor_div((y + 8) * check).floor_mod(2) == 0,
  )
}

fn shadows(edit sheet: Sheet, stray: Oval) {
  sheet.blob(oval(64, 52, 17, 3), 0x7078b0)
  sheet.blob(oval(27, 52, 11, 2), 0x7078b0)
  sheet.blob(oval(stray.x + 3, stray.y + 4, 7, 1), 0x7078b0)
}

fn flowers(edit sheet: Sheet, edit rng: Rng) {
  for (lean, petals) in [(-12, 0xffffff), (12, 0xff8fa8), (-5, 0xff6f59), (4, 0xffffff)] {
    (x, top) = (22 + lean, rng.between(6, 11) + lean.abs())
    for y in top..50 {
      sheet.dot(x - lean * (y - top) / max(35 - top, y - top), y, 0x1d5c38)
    }

    for (across, down) in [(-2, -2), (2, -2), (-3, 1), (3, 1), (0, 3)] {
      sheet.blob(circle(x + across, top + down, 1), u32(petals))
    }

    sheet.blob(circle(x, top, 1), 0xffc531)
  }
}

fn is_in_vase(x: Int, y: Int) -> Bool {
  (oval(22, 44, 8, 9).has(x, y) and y <= 52) or ((x - 22).abs() <= 3 and 29 <= y <= 37)
}

fn glass(edit sheet: Sheet) {
  sheet.fill(0xd8f4ff, (x, y) => is_in_vase(x, y))
  sheet.box(18, 29, 9, 1, 0xffffff)
  sheet.box(17, 40, 2, 7, 0xffffff)
}

fn lemons(edit sheet: Sheet, fruit: [Oval]) {
  for lemon in fruit {
    sheet.blob(oval(lemon.x, lemon.y, 7, 1), 0xd99a12)
    sheet.blob(lemon, 0xd99a12)
    sheet.blob(oval(lemon.x - 1, lemon.y - 1, 5, 3), 0xffd633)
    sheet.box(lemon.x - 3, lemon.y - 3, 3, 1, 0xfff6b8)
  }
}

fn bowl(edit sheet: Sheet) {
  body = oval(60, 40, 18, 11)
  sheet.box(53, 51, 15, 2, 0x16306b)
  sheet.fill(0x1c3d86, (x, y) => y >= 40 and body.has(x, y))
  sheet.fill(0x2f5cb8, (x, y) => y >= 40 and body.has(x, y) and body.has(x + 5, y + 1))
  sheet.fill(0xf4f0e6, (x, y) => body.has(x, y) and (y == 40 or (y == 44 and x % 3 == 0)))
}
