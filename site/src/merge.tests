import ./color { Color }
import ./comparison { Comparison, Picture }
import ./layer { Percent }
import ./mask { Mask }
import ./samples { gray, group, nested, orange, run_of, shape, slate, top_level, wash }

fn merging(layers: [Layer], from: Size, to: Size) -> Comparison {
  run = top_level(from, to)
  if not can_merge(layers, run) { panic("these can be merged") }
  Comparison(Picture(layers.list()), Picture(merge(layers, run)))
}

test "the merged layer takes the lowest one's place and name" {
  merged = merging(nested(), 1, 3)
  expect shape(merged.after.layers) == "1 6" and merged.after.layers[1].name == "Group 6"
  expect merged.verdict() == :safe
}

test "a shadow that's merged down stops multiplying where it overhangs" {
  shadow = wash(3, gray, to: 15, blend: :multiply)
  merged = merging([wash(1, orange), wash(2, slate, to: 10), shadow], 1, 3)
  expect merged.changed == [10, 11, 12, 13, 14]
  expect merged.before.colors[10].hex() == "#643200" and merged.after.colors[10] == gray
}

test "a pass-through group of Multiply layers becomes a Multiply layer" {
  shadows = [wash(2, gray, to: 5, blend: :multiply), wash(3, slate, from: 5, blend: :multiply)]
  merged = merging([wash(1, orange), group(4, :pass_through, shadows)], 1, 2)
  expect merged.after.layers[1].blend == :multiply and merged.verdict() == :safe
}

test "two translucent layers can differ by rounding alone" {
  halves = merging([wash(1, orange), wash(2, slate, opacity: 50), wash(3, gray, opacity: 50)], 1, 3)
  expect halves.verdict() == :faint
  expect halves.before.colors[0].red == 127 and halves.after.colors[0].red == 126

  // At this opacity, the two orders happen to round alike.
  thin = merging([wash(1, orange), wash(2, slate, opacity: 30), wash(3, gray, opacity: 30)], 1, 3)
  expect thin.verdict() == :safe
}

test "a private group always flattens safely, unless it's at 0%" (
  top: Color,
  inner: Blend,
  blend: Blend,
  opacity: Percent,
  mask: Mask,
) {
  set_time_limit(120s)
  inside = [wash(2, slate, to: 200, opacity: 60), wash(3, top, from: 100, to: 300, blend: inner)]
  folder = Layer { ..group(4, :private, inside), blend, opacity, mask }
  layers = [wash(1, orange, to: 250), folder]
  if opacity == 0 {
    expect not can_merge(layers, run_of(layers, 4))
  } else {
    expect merging(layers, 1, 2).verdict() == :safe
  }
}

test "hidden paint can't be merged, however it's hidden" {
  (is_visible, opacity): (Bool, Percent) = each((false, 100), (true, 0), (false, 0))
  layers = [
    group(3, :private, [wash(1, gray), Layer { ..wash(2, gray), is_visible, opacity }]),
    Layer { ..group(6, :private, [wash(4, gray), wash(5, gray)]), is_visible, opacity },
  ]
  expect [1, 2, 3, 4, 6].map(id => can_merge(layers, run_of(layers, id)))
    == [true, false, false, false, false]
}

test "the faintest paint can be merged" {
  expect merging([wash(1, orange), wash(2, slate, opacity: 1)], 0, 2).verdict() == :safe
}
