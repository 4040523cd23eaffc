// An underwater scene of translucent layers, where some merges are off by rounding alone.
import random { Rng }
import ../layer { Layer }
import ../raster { height, width }
import ./sheet { Sheet, circle, folder, hidden, oval, paint }

pub fn layers(edit rng: Rng) -> List<Layer> {
  jellies = [(66, 17, 9), (84, 31, 6)].map(
    ((x, y, size)) => (x + rng.between(-3, 3), y + rng.between(-3, 3), size)
  )
  school = [(14, 22), (30, 17), (25, 30), (42, 27), (39, 39)].map(
    ((x, y)) => (x + rng.between(-2, 2), y + rng.between(-2, 2))
  )
  jellyfish = folder("Jellyfish", :private, [
    paint("Tentacles", sheet => tentacles(edit sheet, jellies), opacity: 70),
    paint("Bells", sheet => bells(edit sheet, jellies), opacity: 85),
  ])
  [
    paint("Water", sheet => sheet.gradient(0, height, [0x1a9ec0, 0x0d5596, 0x0a1f52])),
    paint("Far kelp", sheet => kelp(edit sheet, edit rng, 11, 42, 0x06304e), opacity: 45),
    paint("Haze", sheet => sheet.glow(oval(48, 52, 70, 22), 0x3fb8c8), opacity: 40),
    folder("Seabed", :pass_through, [
      paint("Sand", sheet => sand(edit sheet)),
      paint("Kelp", sheet => kelp(edit sheet, edit rng, 6, 24, 0x1fae78)),
      paint("Coral", sheet => coral(edit sheet, edit rng)),
    ]),
    paint("Fish", sheet => fish(edit sheet, school)),
    Layer { ..jellyfish, blend: :screen },
    Layer { ..surface(edit rng), mask: :fade_down },
    hidden(night(edit rng)),
  ]
}

fn sway(along: Int, phase: Int, reach: F64) -> Int {
  (reach * (F64(along) / 3.0 + F64(phase)).sin()).round().to_int_clamped(-9, 9)
}

fn kelp(edit sheet: Sheet, edit rng: Rng, count: Int, tallest: Int, code: u32) {
  for strand in 0..count {
    x = strand * width / count + rng.below(7)
    for y in 59 - rng.between(tallest / 2, tallest)..59 {
      sheet.box(x + sway(y, x, 1.4), y, 2, 1, code)
    }
  }
}

fn sand(edit sheet: Sheet) {
  sheet.fill(0xc9b27c, (x, y) => y >= 57 + sway(x / 3, 0, 1.6))
  sheet.fill(0x94825e, (x, y) => y >= 61 + sway(x / 4, 2, 1.2))
}

fn coral(edit sheet: Sheet, edit rng: Rng) {
  for (x, code) in [(12, 0xff6b81), (58, 0xb06cf0), (80, 0xff8f5a)] {
    sheet.blob(oval(x, 59, 5, 1), u32(code))
    for branch in -2..=2 {
      length = rng.between(5, 9) - branch.abs()
      for up in 0..length {
        sheet.box(x + branch * (2 + up / 4), 58 - up, 1, 1, u32(code))
      }
    }
  }
}

fn fish(edit sheet: Sheet, school: [(Int, Int)]) {
  for (x, y) in school {
    sheet.polygon([(x - 7, y - 2), (x - 4, y), (x - 7, y + 2)], 0xe8590c)
    sheet.blob(oval(x, y, 4, 2), 0xff8a1f)
    sheet.box(x - 2, y - 2, 1, 5, 0xfff4e6)
    sheet.box(x + 1, y - 2, 1, 5, 0xfff4e6)
    sheet.dot(x + 3, y - 1, 0x1a1030)
  }
}

fn tentacles(edit sheet: Sheet, jellies: [(Int, Int, Int)]) {
  for (x, y, size) in jellies {
    for arm in x - size + 2..x + size by 3 {
      for down in 0..size * 2 + arm % 5 {
        sheet.dot(arm + sway(down, arm / 6, 1.3), y + down, 0xe070d0)
      }
    }
  }
}

fn bells(edit sheet: Sheet, jellies: [(Int, Int, Int)]) {
  for (x, y, size) in jellies {
    sheet.glow(circle(x, y - 2, size * 2), 0xa030a0)
    sheet.fill(0xf060b0, (across, down) => down <= y and circle(x, y, size).has(across, down))
    sheet.blob(oval(x - size / 3, y - size * 2 / 3, size / 3, 1), 0xffd0ec)
    sheet.box(x - size, y, size * 2 + 1, 1, 0xffb0e0)
  }
}

fn surface(edit rng: Rng) -> Layer {
  folder("Surface", :pass_through, [
    paint("Rays", sheet => rays(edit sheet), blend: :screen, opacity: 40),
    paint("Bubbles", sheet => specks(edit sheet, edit rng, 22, 0xd8f6ff), opacity: 80),
  ])
}

fn rays(edit sheet: Sheet) {
  for (x, across) in [(2, 5), (18, 8), (40, 3)] {
    sheet.polygon([(x, 0), (x + across, 0), (x + 24 + across * 2, 56), (x + 20, 56)], 0xb0f0e0)
  }
}

fn specks(edit sheet: Sheet, edit rng: Rng, count: Int, code: u32) {
  for _ in 0..count { sheet.dot(rng.below(width), rng.below(54), code) }
}

fn night(edit rng: Rng) -> Layer {
  folder("Night", :pass_through, [
    paint("Dark", sheet => sheet.gradient(0, height, [0x40409c, 0x6060b0]), blend: :multiply),
    paint("Plankton", sheet => specks(edit sheet, edit rng, 70, 0x30d0a0), blend: :add),
  ])
}
