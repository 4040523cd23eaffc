import ./raster { pixel_at }
import ./samples { gray, group, hidden, orange, slate, wash }

fn told(layers: [Layer], pixel: Pixel = 0) -> List<Text> {
  explain(layers, pixel).map(part => "{part.depth} {part.name}: {part.how} = {part.outcome.hex()}")
}

test "layers that are hidden, or clear at the pixel, aren't mentioned" {
  elsewhere = group(4, :pass_through, [wash(3, gray, from: 1)])
  expect told([hidden(group(2, :private, [wash(1, gray)])), elsewhere]).is_empty()
}

test "a layer in a private group starts from clear, and one in a pass-through group doesn't" {
  shade = wash(2, gray, blend: :multiply)
  expect told([wash(1, orange), group(3, :private, [shade])]) == [
    "0 Layer 1: Normal = #c86400",
    "1 Layer 2: Multiply = #808080",
    "0 Group 3: Private, Normal = #808080",
  ]
  expect told([wash(1, orange), group(3, :pass_through, [shade])])[1..]
    == ["1 Layer 2: Multiply = #643200", "0 Group 3: Pass through = #643200"]
}

test "a pass-through group in a private one starts from that group's sheet, and not the picture" {
  shades = [hidden(wash(3, slate)), wash(4, gray, blend: :multiply)]
  sheet = Layer {
    ..group(6, :private, [wash(2, orange), group(5, :pass_through, shades)]),
    opacity: 0,
  }

  expect told([wash(1, slate), sheet]) == [
    "0 Layer 1: Normal = #3264c8",
    "1 Layer 2: Normal = #c86400",
    "2 Layer 4: Multiply = #643200",
    "1 Group 5: Pass through = #643200",
    "0 Group 6: Private, Normal, 0% opacity = #3264c8",
  ]
}

test "thin paint, opacity and a mask are each given" {
  thin = Layer { ..wash(1, slate.faded(51), opacity: 50), mask: :fade_right }
  expect explain([thin], pixel_at(19, 0))[0].how == "Normal, 20% paint, 50% opacity, 80% mask"
  expect told([thin], pixel_at(95, 0))
    == ["0 Layer 1: Normal, 20% paint, 50% opacity, masked out = #ffffff"]
}

test "a trace of something isn't rounded to nothing" {
  expect [0, 1, 128, 254, 255].map(level => percent(u8(level))) == [0, 1, 50, 99, 100]
}

test "a shift names only the channels that moved" {
  expect shift_text(orange, slate) == "red −150, blue +200"
}
