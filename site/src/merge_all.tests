import ./color { rgb }
import ./render { render }
import ./samples {
  Sketch, gray, group, hidden, nested, orange, rivals, shape, sketched, slate, wash,
}
import ./suggest { suggested }

test "merging all keeps a hidden group, and a hidden layer between two runs" {
  storm = hidden(group(5, :private, [wash(3, gray), hidden(wash(4, slate))]))
  inside = [wash(6, gray, to: 9), wash(7, slate, to: 5), hidden(wash(8, gray))]
  shown = group(11, :pass_through, inside + [wash(9, gray, to: 3), wash(10, slate, to: 1)])
  tidied = merge_round(Picture([wash(1, orange), wash(2, gray, to: 20), storm, shown]), :current)
  expect shape(tidied.layers) == "1 5[3 4] 11[6 8 9]"
  expect tidied.layers[1] == storm and tidied.layers[2].children()[1] == inside[2]
}

test "of two merges that are only safe apart, just one is made" {
  picture = Picture(rivals())
  expect suggest(picture).size == 2
  tidied = merge_round(picture, :current)
  expect shape(tidied.layers) == "5 4[3 1[10 11] 2]" and tidied.colors == picture.colors
}

// The layers after Merge all, its rounds, and the layers of each merge that it left out.
fn finished(take layers: List<Layer>) -> (Text, Int, List<Text>) {
  picture = Picture(layers)
  (tidied, rounds) = merge_all(picture, :current)
  omitted =
    left_out(picture, tidied.layers, :current).map(it => shape(it.run.members(picture.layers)))
  (shape(tidied.layers), rounds, omitted)
}

test "rounds go on for as long as one merge leads to another" {
  expect finished([]) == ("", 0, []) and finished([wash(1, gray)]) == ("1", 0, [])
  expect finished(nested()) == ("1", 3, [])
  expect finished(rivals()) == ("5 4[3 1[10 11] 2]", 1, ["1[10 11]"])
}

const trace = rgb(0x080808)

// As in `rivals`, these are drawn over a dim wash, and only what's lighter than the gray shows. The
// wash can have one trace added to it unseen, but not two.
fn in_shade(layers: [Layer]) -> List<Layer> {
  floor = [wash(3, rgb(0x787878)), hidden(wash(6, gray))]
  [wash(5, gray), Layer { ..group(4, :private, floor + layers), blend: :lighten }]
}

// A trace that's laid down plainly, but is added once these are merged.
fn pair(id: Int) -> List<Layer> { [wash(id, trace, to: 0, blend: :add), wash(id + 1, trace)] }

test "a merge isn't left out if a later round merges some of its layers" {
  rival = group(2, :pass_through, pair(20))

  // Its lower two are merged, and its top one is still there.
  three = in_shade([group(1, :pass_through, pair(10) + [wash(12, trace)]), rival])
  expect suggested(three) == ["2[20 21]", "1[10 11 12]"]
  expect finished(three) == ("5 4[3 6 1[10 12] 2]", 2, [])

  // Both of its layers are still there, but the upper one has taken in the one above.
  two = in_shade(pair(10) + [rival])
  expect suggested(two) == ["2[20 21]", "10 11"]
  expect finished(two) == ("5 4[3 6 10 11]", 2, [])
}

test "a merge that comes up in a later round, and is left out of it, isn't named" {
  deep = [10, 20].map(id => {
    [tint, ink] = pair(id) else panic("it's a pair")
    group(id / 10, :pass_through, [tint, group(id + 2, :private, [ink])])
  })

  expect suggested(merge_round(Picture(in_shade(deep)), :current).layers)
    == ["2[20 22]", "1[10 12]"]
  expect finished(in_shade(deep)) == ("5 4[3 6 1[10 12] 2]", 2, [])
}

// A slow model of Merge all, which keeps a list of every layer that any round merges.
fn finished_slowly(layers: [Layer]) -> (Text, Int, List<Text>) {
  start = Picture(layers.list())
  var picture = copy start, rounds = 0, merged = List<Int>()
  while not suggest(picture).is_empty() {
    rounds += 1
    for suggestion in suggest(copy picture) {
      made = try_merge(picture, suggestion.run, :current) else continue
      merged += all_layers(suggestion.run.members(picture.layers)).map(layer => layer.id)
      picture = made.after
    }
  }

  expect render(picture.layers) == render(layers)
  omitted = suggest(start)
    .map(suggestion => suggestion.run.members(layers).list())
    .filter(members => not all_layers(members).any(layer => merged.has(layer.id)))
  (shape(picture.layers), rounds, omitted.map(members => shape(members)))
}

test "Merge all does what a slow model does" (sketch: Sketch) {
  set_time_limit(120s)
  expect finished(sketched(sketch)) == finished_slowly(sketched(sketch))
}

// Drawn layers seldom make rivals, so these are the ways to wrap a pair of them.
fn wrappings(id: Int) -> List<List<Layer>> {
  folder = group(id + 3, :pass_through, pair(id))
  extra = wash(id + 2, trace)
  [
    pair(id),
    [folder],
    [group(id + 3, :pass_through, pair(id) + [extra])],
    [group(id + 4, :pass_through, [folder])],
    [group(id + 3, :private, [extra])] + pair(id),
    [folder, hidden(extra)],
  ]
}

test "Merge all leaves out what a slow model does" {
  set_time_limit(120s)
  var omissions = 0
  for lower in wrappings(10) {
    for upper in wrappings(20) {
      done = finished(in_shade(lower + upper))
      expect done == finished_slowly(in_shade(lower + upper))
      omissions += done.2.size
    }
  }

  expect omissions > 0
}
