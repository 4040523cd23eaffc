// A run is some neighboring layers of one group. Every step replaces a run with other layers, so
// this is the only code that has to find its way around the tree.
import ./layer { Layer, emptied, has_distinct_ids, inventory, rows_with_id }
import ./render { look_alike }

part proofs/run

// `path` has the position of each group on the way down, and is empty for the top level. The run
// is that group's layers from position `from` up to, but not including, `to`.
pub data Run { path: List<Size>, from: Size, to: Size } where from <= to

pub fn Run.size(self) -> Int { @to - @from }

// The layers of the group that a path leads to.
pub spec fn level(layers: [Layer], path: [Size]) -> [Layer] {
  decreases path.size

  if path.is_empty() { return layers }
  if path[0] >= layers.size { return [] }
  level(layers[path[0]].children(), path[1..])
}

// The layers of a run, or none at all if there's no such run.
pub spec fn layers_in(layers: [Layer], run: Run) -> [Layer] {
  siblings = level(layers, run.path)
  if run.to <= siblings.size { siblings[run.from..run.to] } else { [] }
}

// Whether one run is wholly lower in the outline than another, so that they share no layer.
pub spec fn is_beneath(lower: Run, upper: Run) -> Bool {
  any depth in 0..=min(lower.path.size, upper.path.size) {
    lower.path[..depth] == upper.path[..depth] and end_at(lower, depth) <= start_at(upper, depth)
  }
}

// Where a run, or the group that holds it, starts and ends among the layers at one depth.
pub spec fn start_at(run: Run, depth: Int) -> Int { run.path.get(depth) else run.from }

pub spec fn end_at(run: Run, depth: Int) -> Int {
  if run.path.get(depth) is some(position) { position + 1 } else { run.to }
}

// Whether `after` is `before` with a run swapped for `replacement`, and nothing else changed.
pub spec fn is_swap(
  before: [Layer],
  after: [Layer],
  path: [Size],
  from: Size,
  to: Size,
  replacement: [Layer],
) -> Bool {
  decreases path.size

  if path.is_empty() {
    return from <= to <= before.size and after == before[..from] + replacement + before[to..]
  }

  at = path[0]
  at < before.size
    and after.size == before.size
    and every i in 0..before.size { i == at or after[i] == before[i] }
    and is_same_group(before[at], after[at])
    and is_swap(before[at].children(), after[at].children(), path[1..], from, to, replacement)
}

// Whether these are one group with the same settings, whatever it holds.
pub spec fn is_same_group(one: Layer, other: Layer) -> Bool {
  one.is_group()
    and other.is_group()
    and one.passes_through() == other.passes_through()
    and Layer { ..one, content: other.content } == other
}

pub fn level_at(layers: [Layer], path: [Size]) -> [Layer] {
  claim result == level(layers, path)

  if path.is_empty() { layers } else { level_at(layers[path[0]].children(), path[1..]) }
}

// Whether the path goes only through groups, and the last of them reaches as far as the run does.
pub fn has_place(layers: [Layer], path: [Size], to: Size) -> Bool {
  claim if result { to <= level(layers, path).size }
  claim if 0 < to <= level(layers, path).size { result }

  if path.is_empty() { return to <= layers.size }
  folder = layers.get(path[0]) else return false
  folder.is_group() and has_place(folder.children(), path[1..], to)
}

pub fn Run.members(self, layers: [Layer]) -> [Layer] { level_at(layers, @path)[@from..@to] }

// The groups that hold the run, from the outermost in.
pub fn Run.ancestors(self, layers: [Layer]) -> List<Layer> {
  List.filled_by(@path.size, depth => level_at(layers, @path[..depth])[@path[depth]])
}

pub fn Run.replace(self, layers: [Layer], replacement: [Layer]) -> List<Layer> {
  claim is_swap(layers, result, @path, @from, @to, replacement)

  swapped(layers, @path, @from, @to, replacement)
}

fn swapped(
  layers: [Layer],
  path: [Size],
  from: Size,
  to: Size,
  replacement: [Layer],
) -> List<Layer> {
  claim is_swap(layers, result, path, from, to, replacement)

  if path.is_empty() {
    if from > to { panic("a run doesn't end before it begins") }
    return layers[..from] + replacement + layers[to..]
  }

  :group(grouping, inside) = layers[path[0]].content else panic("a path only goes through groups")
  var changed = layers.list()
  changed[path[0]].content = :group(grouping, swapped(inside, path[1..], from, to, replacement))
  changed
}

// Whether a run has just one layer, which has this id.
pub spec fn is_place_of(id: Int, layers: [Layer], run: Run) -> Bool {
  layers_in(layers, run) is [layer] and layer.id == id
}

// The run that has just the layer with this id.
pub fn find(layers: [Layer], id: Int) -> Run? {
  claim if result is some(run) { is_place_of(id, layers, run) }
  claim if result is none {
    every layer in inventory(layers) { layer.id != id }
  }

  for position, layer in layers {
    if layer.id == id { return Run { path: [], from: position, to: position + 1 } }
    if find(layer.children(), id) is some(run) { return Run { ..run, path: [position] + run.path } }
  }

  none
}

// Looking a row up by its id finds that row, so its eye and its badge can't act on another.
pub proof fn id_has_one_place(layers: [Layer], id: Int, run: Run) {
  require is_place_of(id, layers, run)
  claim every other: Run {
    if has_distinct_ids(layers) and is_place_of(id, layers, other) { other == run }
  } by {
    places_are_same(layers, id, run, other)
  }
}

pub fn layer_with_id(layers: [Layer], id: Int) -> Layer {
  run = find(layers, id) else panic("an id comes from these layers")
  run.members(layers)[0]
}

// Deleting hidden layers or groups, at any depth and whatever they hold, changes no pixel.
pub proof fn hidden_layers_add_nothing(before: [Layer], after: [Layer], run: Run) {
  require is_swap(before, after, run.path, run.from, run.to, [])
  require run.to <= level(before, run.path).size
  require every layer in level(before, run.path)[run.from..run.to] { not layer.is_visible }
  claim look_alike(before, after)

  hidden_is_empty(level(before, run.path)[run.from..run.to])
  swap_keeps_picture(before, after, run, [])
}
