// A lighthouse at dusk. Its beam and its shadows depend on what's beneath them.
import random { Rng }
import ../layer { Layer }
import ../raster { height, width }
import ./sheet { Sheet, circle, folder, hidden, oval, paint }

const horizon = 41

pub fn layers(edit rng: Rng) -> List<Layer> {
  sun_x = rng.between(16, 38)
  boat_x = if sun_x < 28 { rng.between(40, 46) } else { rng.between(10, 16) }
  beam_y = rng.between(8, 22)
  [
    sky(edit rng, sun_x),
    paint("Sea", sheet => sheet.gradient(horizon, height, [0xb4587a, 0x3d3f86, 0x141c47])),
    paint(
      "Glitter",
      sheet => sheet.glow(oval(sun_x, 42, 11, 22), 0xffb347),
      blend: :add,
      mask: :stripes,
    ),
    paint("Shadows", sheet => shadows(edit sheet, boat_x), blend: :multiply, opacity: 80),
    paint("Rocks", sheet => rocks(edit sheet)),
    paint("Boat", sheet => boat(edit sheet, boat_x)),
    paint("Gulls", sheet => gulls(edit sheet, edit rng)),
    folder("Lighthouse", :private, [
      paint("Tower", sheet => tower(edit sheet)),
      paint("Tower shade", sheet => tower_shade(edit sheet), blend: :multiply, opacity: 70),
    ]),
    folder("Light", :pass_through, [
      paint("Beam", sheet => beam(edit sheet, beam_y), blend: :add, opacity: 70),
      paint("Halo", sheet => sheet.glow(circle(74, 15, 10), 0xc8a050), blend: :add),
    ]),
    hidden(storm(edit rng)),
    paint(
      "Vignette",
      sheet => sheet.box(0, 0, width, height, 0x50408c),
      blend: :multiply,
      opacity: 60,
      mask: :edges,
    ),
  ]
}

fn sky(edit rng: Rng, sun_x: Int) -> Layer {
  folder("Sky", :pass_through, [
    paint("Dusk", sheet => sheet.gradient(0, horizon, [0x17174a, 0x4a2c7a, 0xc4507c, 0xffa45c])),
    paint("Stars", sheet => stars(edit sheet, edit rng), mask: :fade_down),
    paint("Sun", sheet => sun(edit sheet, sun_x), blend: :screen),
    paint("Clouds", sheet => clouds(edit sheet, edit rng), opacity: 55),
  ])
}

fn stars(edit sheet: Sheet, edit rng: Rng) {
  for _ in 0..34 { sheet.dot(rng.below(width), rng.below(20), 0xe8e4ff) }
}

fn sun(edit sheet: Sheet, x: Int) {
  sheet.glow(oval(x, 38, 30, 17), 0xff8a3c)
  sheet.blob(circle(x, 38, 7), 0xffe9a8)
}

fn clouds(edit sheet: Sheet, edit rng: Rng) {
  for band in 0..4 {
    (x, y) = (band * 26 + rng.between(0, 14), rng.between(22, 35))
    sheet.blob(oval(x, y, rng.between(8, 13), 1), 0xffb0a0)
    sheet.blob(oval(x + 3, y - 1, rng.between(4, 6), 2), 0xffb0a0)
    sheet.box(x - 7, y + 2, 17, 1, 0x7a3a78)
  }
}

fn shadows(edit sheet: Sheet, boat_x: Int) {
  sheet.blob(oval(77, 55, 23, 5), 0x6c68b0)
  sheet.blob(oval(boat_x, 55, 8, 1), 0x6c68b0)
}

fn rocks(edit sheet: Sheet) {
  for (x, top, spread) in [(75, 43, 14), (88, 46, 11), (63, 48, 7)] {
    sheet.polygon([(x - 6, top), (x + 5, top), (x + spread, 54), (x - spread, 54)], 0x2a2140)
    sheet.polygon([(x - 6, top), (x - 2, top), (x - spread + 3, 54), (x - spread, 54)], 0x6b4462)
  }
}

fn boat(edit sheet: Sheet, x: Int) {
  sheet.polygon([(x - 7, 52), (x + 7, 52), (x + 5, 54), (x - 5, 54)], 0x5a2233)
  sheet.box(x, 38, 1, 14, 0x2a2140)
  sheet.polygon([(x + 1, 39), (x + 7, 50), (x + 1, 50)], 0xfff0dc)
  sheet.polygon([(x - 1, 42), (x - 1, 50), (x - 6, 50)], 0xf2b9a4)
}

fn gulls(edit sheet: Sheet, edit rng: Rng) {
  for gull in 0..3 {
    (x, y) = (42 + gull * 7, rng.between(25, 33))
    for (across, up) in [(-2, 1), (-1, 1), (0, 0), (1, 1), (2, 1)] {
      sheet.dot(x + across, y - up, 0x241a3c)
    }
  }
}

fn is_in_tower(x: Int, y: Int) -> Bool { 19 <= y <= 44 and (x - 74).abs() <= 3 + (y - 15) / 11 }

fn tower(edit sheet: Sheet) {
  sheet.fill(0xfbeee0, (x, y) => is_in_tower(x, y))
  sheet.fill(0xd8404a, (x, y) => is_in_tower(x, y) and (y - 19) / 5 % 2 == 1)
  sheet.box(73, 41, 3, 4, 0x2a2140)
  sheet.box(74, 30, 1, 2, 0x2a2140)
  sheet.box(69, 18, 11, 1, 0x2a2140)
  sheet.box(71, 13, 7, 5, 0x2a2140)
  sheet.box(72, 13, 5, 4, 0xffd873)
  sheet.polygon([(74, 8), (79, 12), (69, 12)], 0xb02c44)
}

fn tower_shade(edit sheet: Sheet) {
  sheet.fill(0x8478c0, (x, y) => is_in_tower(x, y) and not is_in_tower(x + 3, y))
}

fn beam(edit sheet: Sheet, end_y: Int) {
  sheet.polygon([(0, end_y - 9), (71, 14), (71, 16), (0, end_y + 9)], 0x4a3c14)
  sheet.polygon([(0, end_y - 4), (71, 14), (71, 16), (0, end_y + 4)], 0x7d6420)
}

// The lightning is hidden too, so showing the storm doesn't show it.
fn storm(edit rng: Rng) -> Layer {
  folder("Storm", :pass_through, [
    paint("Gloom", sheet => sheet.gradient(0, height, [0x4a5a80, 0x9fb4cc]), blend: :multiply),
    hidden(paint("Lightning", sheet => lightning(edit sheet, edit rng), blend: :screen)),
    paint("Rain", sheet => rain(edit sheet, edit rng), opacity: 40),
  ])
}

fn lightning(edit sheet: Sheet, edit rng: Rng) {
  var x = 52
  sheet.glow(oval(x, 8, 22, 26), 0x6a78c8)
  for y in 0..horizon {
    x += rng.between(-1, 1)
    sheet.dot(x, y, 0xffffff)
  }
}

fn rain(edit sheet: Sheet, edit rng: Rng) {
  for _ in 0..90 {
    (x, y) = (rng.below(width), rng.below(height))
    for step in 0..4 { sheet.dot(x - step / 2, y + step, 0xcfe0ff) }
  }
}
