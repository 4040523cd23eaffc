import ./layer { all_layers }
import ./samples { gray, nested, shape, top_level, wash }

test "every layer is found by its id, at any depth" {
  layers = nested()
  expect all_layers(layers).map(layer => layer.id) == [1, 6, 2, 5, 3, 4, 7]
  for layer in all_layers(layers) {
    run = find(layers, layer.id) else panic("it's there")
    expect run.members(layers) == [layer]
  }

  expect find(layers, 99) is none
}

test "a run knows the groups that hold it" {
  expect find(nested(), 4) is some(run) and run.ancestors(nested()).map(it => it.id) == [6, 5]
  expect find(nested(), 7) is some(top) and top.ancestors(nested()).is_empty()
}

test "a run can be replaced, removed, or empty to insert" {
  layers = nested()
  new = [wash(8, gray)]
  expect shape(Run { path: [1, 1], from: 0, to: 2 }.replace(layers, new)) == "1 6[2 5[8]] 7"
  expect shape(Run { path: [1], from: 1, to: 2 }.replace(layers, [])) == "1 6[2] 7"
  expect shape(top_level(0, 0).replace(layers, new)) == "8 1 6[2 5[3 4]] 7"
}
