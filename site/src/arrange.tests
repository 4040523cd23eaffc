import ./render { render }
import ./samples { nested, run_of, shape, top_level }

fn shown(layers: [Layer], id: Int, is_visible: Bool) -> List<Layer> {
  set(layers, run_of(layers, id), :visible(is_visible))
}

test "showing a group again leaves its hidden layer hidden, and the others visible" {
  start = shown(nested(), 4, false)
  hidden = shown(start, 6, false)
  expect render(hidden) == render([start[0], start[2]])
  expect render(hidden) != render(start)
  expect shown(hidden, 6, true) == start
}

test "a layer that's hidden while its group is hidden stays so afterward" {
  layers = shown(shown(shown(nested(), 6, false), 2, false), 6, true)
  expect all_layers(layers).filter(layer => not layer.is_visible).map(layer => layer.id) == [2]
}

test "ungrouping takes back a grouping" (grouping: Grouping) {
  grouped = group(nested(), Run { path: [1], from: 0, to: 2 }, grouping)
  expect shape(grouped) == "1 6[8[2 5[3 4]]] 7"
  expect ungroup(grouped, run_of(grouped, 8)) == nested()
}

test "new groups get names of their own" {
  bottom = top_level(0, 1)
  twice = group(group(nested(), bottom, :private), bottom, :private)
  expect [twice[0].name, twice[0].children()[0].name] == ["Group 2", "Group 1"]
}

fn moved(id: Int, into: Int?, above: Int?) -> Text? { shape(try move(nested(), id, into, above)) }

test "a layer moves in and out of groups, with all that it holds" {
  expect moved(1, none, 7) == "6[2 5[3 4]] 7 1"
  expect moved(1, 5, 3) == "6[2 5[3 1 4]] 7"
  expect moved(7, 6, none) == "1 6[7 2 5[3 4]]"
  expect moved(5, none, none) == "5[3 4] 1 6[2] 7"
}

test "a move to a place that isn't there is refused" {
  expect moved(6, 5, none) is none and moved(6, 6, none) is none
  expect moved(1, 7, none) is none and moved(1, none, 3) is none and moved(99, none, none) is none
}

// The group that holds each layer of `nested()`.
table parent(id: Int) -> Int? {
  2 or 5 => 6
  3 or 4 => 5
  else   => none
}

fn is_within(id: Int?, outer: Int) -> Bool {
  id is some(inner) and (inner == outer or is_within(parent(inner), outer))
}

test "every move to a place that's there is allowed, and no other" {
  choices: List<Int?> = [none, 1, 2, 3, 4, 5, 6, 7]
  layers = nested()
  for id in 1..=7 {
    for into in choices {
      for above in choices {
        is_open = into is none | some(5 | 6) and not is_within(into, id)
        has_floor = if above is some(lower) { lower != id and parent(lower) == into } else { true }
        expect (move(layers, id, into, above) is not none) == (is_open and has_floor)
      }
    }
  }
}

type Id = Int where 1 <= it <= 7

test "no move loses or repeats a layer" (id: Id, into: Id?, above: Id?) {
  layers = move(nested(), id, into.map(it => Int(it)), above.map(it => Int(it))) else return
  expect all_layers(layers).map(layer => layer.id).sorted() == [1, 2, 3, 4, 5, 6, 7]
}

fn hidden_ids(layers: [Layer]) -> List<Int> {
  all_layers(layers).filter(layer => not layer.is_visible).map(layer => layer.id)
}

test "a layer keeps its own visibility as it leaves or enters a hidden group" {
  layers = shown(shown(nested(), 4, false), 5, false)
  expect hidden_ids(ungroup(layers, run_of(layers, 5))) == [4]
  expect move(layers, 3, none, none) is some(out) and hidden_ids(out) == [5, 4]
  expect move(layers, 4, none, none) is some(still_off) and hidden_ids(still_off) == [4, 5]
  expect move(layers, 7, 5, 4) is some(inside) and hidden_ids(inside) == [5, 4]
}
