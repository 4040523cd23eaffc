import ./layer { Grouping }
import ./mask { Mask }
import ./raster { pixel_at }
import ./samples { gray, group, hidden, orange, slate, wash }

fn first_color(layers: [Layer]) -> Text { composite(layers, 0, paper).hex() }

test "no layers leave the paper white" { expect render([]).all(color => color == white) }

test "later layers cover earlier ones, as far as their opacity goes" {
  expect first_color([wash(1, orange), wash(2, slate)]) == "#3264c8"
  expect first_color([wash(1, orange), wash(2, slate, opacity: 20)]) == "#aa6428"
}

test "Multiply reaches out of a pass-through group, and not out of a private one" {
  shade = wash(2, gray, blend: :multiply)
  expect first_color([wash(1, orange), group(3, :pass_through, [shade])]) == "#643200"
  expect first_color([wash(1, orange), group(3, :private, [shade])]) == "#808080"
}

test "only a private group uses its own blend" {
  private = Layer { ..group(3, :private, [wash(2, gray)]), blend: :multiply }
  passing = Layer { ..group(3, :pass_through, [wash(2, gray)]), blend: :multiply }
  expect first_color([wash(1, orange), private]) == "#643200"
  expect first_color([wash(1, orange), passing]) == "#808080"
}

test "a group's opacity fades its layers together, so a covered one stays covered" {
  for grouping in Grouping.all {
    faded = Layer { ..group(4, grouping, [wash(2, gray), wash(3, slate)]), opacity: 20 }
    expect first_color([wash(1, orange), faded]) == "#aa6428"
  }
}

test "a hidden group adds nothing, though its layers are visible" {
  expect first_color([wash(1, orange), hidden(group(3, :private, [wash(2, slate)]))]) == "#c86400"
}

test "a mask decides where a layer or a group shows" {
  layer = Layer { ..wash(1, slate), mask: :stripes }
  passing = Layer { ..group(2, :pass_through, [wash(1, slate)]), mask: :stripes }
  for picture in [render([layer]), render([passing])] {
    expect picture[pixel_at(5, 0)] == slate and picture[pixel_at(5, 1)] == white
  }
}

test "each mask is open and shut where its name says" {
  corners = [pixel_at(0, 0), pixel_at(95, 0), pixel_at(0, 63)]
  expect corners.map(pixel => Mask.fade_down.level(pixel)) == [255, 255, 0]
  expect corners.map(pixel => Mask.fade_right.level(pixel)) == [255, 0, 255]
  expect corners.map(pixel => Mask.edges.level(pixel)) == [255, 255, 255]
  expect corners.map(pixel => Mask.middle.level(pixel)) == [0, 0, 0]
  expect Mask.middle.level(pixel_at(48, 32)) == 255 and Mask.edges.level(pixel_at(48, 32)) == 0
}
