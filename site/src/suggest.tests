import ./arrange
import ./layer { Grouping, Layer }
import ./merge_all { merge_round }
import ./render { render }
import ./samples {
  Sketch, Stroke, gray, group, hidden, nested, orange, run_of, shape, sketched, slate, wash,
}

// The layers of each suggestion.
pub fn suggested(take layers: List<Layer>) -> List<Text> {
  suggest(Picture(layers))
    .map(suggestion => shape(suggestion.run.members(suggestion.before.layers)))
}

test "nothing is suggested for no layers, one layer or an empty group" {
  expect suggested([]).is_empty() and suggested([wash(1, gray)]).is_empty()
  expect suggested([group(1, :private, [])]).is_empty()
}

test "a run stops at the layer that would change the picture" {
  backdrop = group(9, :private, [group(8, :private, [wash(1, orange)])])
  shadow = wash(4, gray, to: 99, blend: :multiply)
  layers = [backdrop, wash(2, slate, to: 5), wash(3, gray, from: 9, to: 12), shadow]
  expect suggested(layers) == ["2 3", "8[1]"]
}

test "only an innermost group is suggested whole" {
  expect suggested(nested()) == ["5[3 4]"]
  expect suggest(Picture(nested()))[0].saving() == 2
}

test "a hidden layer isn't merged, or jumped over" {
  expect suggested([wash(1, orange), hidden(wash(2, gray)), wash(3, slate)]).is_empty()
  expect suggested([hidden(group(3, :private, [wash(1, gray), wash(2, slate)]))]).is_empty()
}

test "a merge that's only covered up isn't suggested, and a run stops short of it" {
  backdrop = group(9, :private, [group(8, :private, [wash(1, orange)])])
  shadow = wash(4, gray, to: 99, blend: :multiply)
  lid = group(7, :private, [group(6, :private, [wash(5, slate)])])
  layers = [backdrop, wash(2, slate, to: 5), wash(3, gray, from: 9, to: 12), shadow, lid]
  expect suggested(layers) == ["6[5]", "2 3", "8[1]"]
}

test "suggestions shrink the stack by what they say, and never share a layer" (sketch: Sketch) {
  set_time_limit(120s)
  picture = Picture(sketched(sketch))
  count = all_layers(picture.layers).size
  var merged = Set<Int>()
  for suggestion in suggest(picture) {
    expect suggestion.saving() > 0
    expect all_layers(suggestion.after.layers).size == count - suggestion.saving()
    for layer in all_layers(suggestion.run.members(picture.layers)) {
      expect not merged.has(layer.id)
      merged.add(layer.id)
    }
  }

  // Merging them all reaches no layer that wasn't listed.
  left = all_layers(merge_round(picture, :current).layers).map(layer => layer.id)
  expect all_layers(picture.layers).all(layer => left.has(layer.id) or merged.has(layer.id))
}

fn hiding(layers: [Layer], rows: [Layer]) -> List<Layer> {
  var left = layers.list()
  for row in rows {
    left = arrange.set(left, run_of(left, row.id), :visible(false))
  }

  left
}

test "after a suggested merge, hiding every row above it brings no surprise" (
  strokes: (Stroke, Stroke),
  grouping: Grouping,
) {
  set_time_limit(120s)

  // The lid makes every merge beneath it safe.
  coats = [(2, strokes.0), (3, strokes.1)].map(
    ((id, it)) => wash(id, it.color, it.from, Int(it.from) + 99, it.blend, it.opacity)
  )
  layers = [wash(1, orange), group(4, grouping, coats), wash(5, slate)]
  rows = all_layers(layers)
  for suggestion in suggest(Picture(layers)) {
    top = all_layers(suggestion.run.members(layers)).last()?.id
    above = rows[(rows.find_where(row => row.id == top) else panic("it's a row")) + 1..]
    expect render(hiding(suggestion.after.layers, above)) == render(hiding(layers, above))
  }
}
