import ./arrange
import ./color { Blend, Color, rgb }
import ./layer { Grouping, Percent }
import ./render { render }
import ./samples { gray, group, hidden, nested, orange, rivals, run_of, shape, slate, wash }

fn suggested(take layers: List<Layer>) -> List<Text> {
  suggest(Picture(layers))
    .map(suggestion => shape(suggestion.run.members(suggestion.before.layers)))
}

test "nothing is suggested for no layers, one layer or an empty group" {
  expect suggested([]).is_empty() and suggested([wash(1, gray)]).is_empty()
  expect suggested([group(1, :private, [])]).is_empty()
}

test "a run stops at the layer that would change the picture" {
  backdrop = group(9, :private, [group(8, :private, [wash(1, orange)])])
  shadow = wash(4, gray, to: 99, blend: :multiply)
  layers = [backdrop, wash(2, slate, to: 5), wash(3, gray, from: 9, to: 12), shadow]
  expect suggested(layers) == ["2 3", "8[1]"]
}

test "only an innermost group is suggested whole" {
  expect suggested(nested()) == ["5[3 4]"]
  expect suggest(Picture(nested()))[0].saving() == 2
}

test "a hidden layer isn't merged, or jumped over" {
  expect suggested([wash(1, orange), hidden(wash(2, gray)), wash(3, slate)]).is_empty()
  expect suggested([hidden(group(3, :private, [wash(1, gray), wash(2, slate)]))]).is_empty()
}

test "merging all keeps a hidden group, and a hidden layer between two runs" {
  storm = hidden(group(5, :private, [wash(3, gray), hidden(wash(4, slate))]))
  inside = [wash(6, gray, to: 9), wash(7, slate, to: 5), hidden(wash(8, gray))]
  shown = group(11, :pass_through, inside + [wash(9, gray, to: 3), wash(10, slate, to: 1)])
  tidied = merge_suggested(
    Picture([wash(1, orange), wash(2, gray, to: 20), storm, shown]),
    :with_last_look,
  )
  expect shape(tidied.layers) == "1 5[3 4] 11[6 8 9]"
  expect tidied.layers[1] == storm and tidied.layers[2].children()[1] == inside[2]
}

test "a merge that's only covered up isn't suggested, and a run stops short of it" {
  backdrop = group(9, :private, [group(8, :private, [wash(1, orange)])])
  shadow = wash(4, gray, to: 99, blend: :multiply)
  lid = group(7, :private, [group(6, :private, [wash(5, slate)])])
  layers = [backdrop, wash(2, slate, to: 5), wash(3, gray, from: 9, to: 12), shadow, lid]
  expect suggested(layers) == ["6[5]", "2 3", "8[1]"]
}

test "of two merges that are only safe apart, just one is made" {
  picture = Picture(rivals())
  expect suggest(picture).size == 2
  tidied = merge_suggested(picture, :with_last_look)
  expect shape(tidied.layers) == "5 4[3 1[10 11] 2]" and tidied.colors == picture.colors
}

// The layers after Merge all, its rounds, and the layers of each merge that it left out.
fn finished(take layers: List<Layer>) -> (Text, Int, List<Text>) {
  picture = Picture(layers)
  (tidied, rounds) = merge_all(picture, :with_last_look)
  omitted = left_out(picture, tidied.layers, :with_last_look)
    .map(it => shape(it.run.members(picture.layers)))
  (shape(tidied.layers), rounds, omitted)
}

test "rounds go on for as long as one merge leads to another" {
  expect finished([]) == ("", 0, []) and finished([wash(1, gray)]) == ("1", 0, [])
  expect finished(nested()) == ("1", 3, [])
  expect finished(rivals()) == ("5 4[3 1[10 11] 2]", 1, ["1[10 11]"])
}

const trace = rgb(0x080808)

// As in `rivals`, these are drawn over a dim wash, and only what's lighter than the gray shows. The
// wash can have one trace added to it unseen, but not two.
fn in_shade(layers: [Layer]) -> List<Layer> {
  floor = [wash(3, rgb(0x787878)), hidden(wash(6, gray))]
  [wash(5, gray), Layer { ..group(4, :private, floor + layers), blend: :lighten }]
}

// A trace that's laid down plainly, but is added once these are merged.
fn pair(id: Int) -> List<Layer> { [wash(id, trace, to: 0, blend: :add), wash(id + 1, trace)] }

test "a merge isn't left out if a later round merges some of its layers" {
  rival = group(2, :pass_through, pair(20))

  // Its lower two are merged, and its top one is still there.
  three = in_shade([group(1, :pass_through, pair(10) + [wash(12, trace)]), rival])
  expect suggested(three) == ["2[20 21]", "1[10 11 12]"]
  expect finished(three) == ("5 4[3 6 1[10 12] 2]", 2, [])

  // Both of its layers are still there, but the upper one has taken in the one above.
  two = in_shade(pair(10) + [rival])
  expect suggested(two) == ["2[20 21]", "10 11"]
  expect finished(two) == ("5 4[3 6 10 11]", 2, [])
}

test "a merge that comes up in a later round, and is left out of it, isn't named" {
  deep = [10, 20].map(id => {
    [tint, ink] = pair(id) else panic("it's a pair")
    group(id / 10, :pass_through, [tint, group(id + 2, :private, [ink])])
  })

  expect suggested(merge_suggested(Picture(in_shade(deep)), :with_last_look).layers)
    == ["2[20 22]", "1[10 12]"]
  expect finished(in_shade(deep)) == ("5 4[3 6 1[10 12] 2]", 2, [])
}

data Stroke { color: Color, from: u8, blend: Blend, opacity: Percent, is_hidden: Bool }
type Step = paint(Stroke) | gather(count: u8, grouping: Grouping)

// Each step adds a layer, or puts the top few in a group.
fn build(steps: [Step]) -> List<Layer> {
  var layers: List<Layer> = [wash(0, orange)]
  for index, step in steps {
    match step {
      :paint(it) => {
        layer = wash(index + 1, it.color, it.from, Int(it.from) + 99, it.blend, it.opacity)
        layers.push(Layer { ..layer, is_visible: not it.is_hidden })
      }
      :gather(count, grouping) => {
        from = max(layers.size - count % 4, 0)
        layers = layers[..from] + [group(index + 1, grouping, layers[from..].list())]
      }
    }
  }

  layers
}

type Steps = List<Step> where it.size <= 8

test "suggestions shrink the stack by what they say, and never share a layer" (steps: Steps) {
  set_time_limit(120s)
  picture = Picture(build(steps))
  count = all_layers(picture.layers).size
  var merged = Set<Int>()
  for suggestion in suggest(picture) {
    expect suggestion.saving() > 0
    expect all_layers(suggestion.after.layers).size == count - suggestion.saving()
    for layer in all_layers(suggestion.run.members(picture.layers)) {
      expect not merged.has(layer.id)
      merged.add(layer.id)
    }
  }

  // Merging them all reaches no layer that wasn't listed.
  left = all_layers(merge_suggested(picture, :with_last_look).layers).map(layer => layer.id)
  expect all_layers(picture.layers).all(layer => left.has(layer.id) or merged.has(layer.id))
}

// Merge all as the ticket words it, keeping a list of every layer that any round merges.
fn finished_slowly(layers: [Layer]) -> (Text, Int, List<Text>) {
  start = Picture(layers.list())
  var picture = copy start, rounds = 0, merged = List<Int>()
  while not suggest(picture).is_empty() {
    rounds += 1
    for suggestion in suggest(copy picture) {
      made = try_merge(picture, suggestion.run, :with_last_look) else continue
      merged += all_layers(suggestion.run.members(picture.layers)).map(layer => layer.id)
      picture = made.after
    }
  }

  expect render(picture.layers) == render(layers)
  omitted = suggest(start)
    .map(suggestion => suggestion.run.members(layers).list())
    .filter(members => not all_layers(members).any(layer => merged.has(layer.id)))
  (shape(picture.layers), rounds, omitted.map(members => shape(members)))
}

test "Merge all does what a slow model does" (steps: Steps) {
  set_time_limit(120s)
  expect finished(build(steps)) == finished_slowly(build(steps))
}

// Drawn layers seldom make rivals, so these are the ways to wrap a pair of them.
fn wrappings(id: Int) -> List<List<Layer>> {
  folder = group(id + 3, :pass_through, pair(id))
  extra = wash(id + 2, trace)
  [
    pair(id),
    [folder],
    [group(id + 3, :pass_through, pair(id) + [extra])],
    [group(id + 4, :pass_through, [folder])],
    [group(id + 3, :private, [extra])] + pair(id),
    [folder, hidden(extra)],
  ]
}

test "Merge all leaves out what a slow model does" {
  set_time_limit(120s)
  var omissions = 0
  for lower in wrappings(10) {
    for upper in wrappings(20) {
      done = finished(in_shade(lower + upper))
      expect done == finished_slowly(in_shade(lower + upper))
      omissions += done.2.size
    }
  }

  expect omissions > 0
}

fn hiding(layers: [Layer], rows: [Layer]) -> List<Layer> {
  var left = layers.list()
  for row in rows {
    left = arrange.set(left, run_of(left, row.id), :visible(false))
  }

  left
}

test "after a suggested merge, hiding every row above it brings no surprise" (
  strokes: (Stroke, Stroke),
  grouping: Grouping,
) {
  set_time_limit(120s)

  // The lid makes every merge beneath it safe.
  coats = [(2, strokes.0), (3, strokes.1)].map(
    ((id, it)) => wash(id, it.color, it.from, Int(it.from) + 99, it.blend, it.opacity)
  )
  layers = [wash(1, orange), group(4, grouping, coats), wash(5, slate)]
  rows = all_layers(layers)
  for suggestion in suggest(Picture(layers)) {
    top = all_layers(suggestion.run.members(layers)).last()?.id
    above = rows[(rows.find_where(row => row.id == top) else panic("it's a row")) + 1..]
    expect render(hiding(suggestion.after.layers, above)) == render(hiding(layers, above))
  }
}
