// A step can match today only because some layers are switched off. So it's compared again with
// them switched on, in two looks:
// - The second look switches on the step's own layers, all they hold and the groups round them.
// - The last look switches on those, and every layer that's lower in the outline too.
import ./comparison { Comparison, Picture }
import ./layer { Layer, all_layers, emptied, rows_with_id }
import ./render { look_alike }
import ./run { Run, find, is_place_of, layers_in, level }
import ./step { Step }

part proofs/looks

// The step's second look and its last. Each is only taken if all has matched so far.
pub fn looks_at(step: Step, today: Comparison) -> (Comparison?, Comparison?) {
  if today.verdict() != :safe { return (none, none) }
  (taken, put) = places(step, today) else return (none, none)

  // A merge takes in nothing that's switched off, so a second look would show nothing new.
  if step is :merge(_) { return (none, last_look(today, taken, put)) }

  second = second_look(today, taken, put)
  if second.verdict() != :safe { return (second, none) }
  (second, last_look(today, taken, put))
}

// Where a step takes its layers from, and where it puts them. It's none if the step gets no look.
fn places(step: Step, today: Comparison) -> (Run, Run)? {
  claim if result is some((taken, put)) { takes_and_puts(step, today, taken, put) }

  match step {
    :merge(run) | :group(run, _) | :ungroup(run) => (run, run)
    :move(id, _, _) => (
      find(today.before.layers, id) else panic("it was there to be moved"),
      find(today.after.layers, id) else panic("a move loses no layer"),
    )
    :merge_all(_) | :set(_, _) | :build(_, _) | :start_here => none
  }
}

// Only a move puts its layers anywhere but the place that it took them from.
spec fn takes_and_puts(step: Step, today: Comparison, taken: Run, put: Run) -> Bool {
  match step {
    :merge(run) | :group(run, _) | :ungroup(run) => taken == run and put == run
    :move(id, _, _) =>
      is_place_of(id, today.before.layers, taken) and is_place_of(id, today.after.layers, put)
    :merge_all(_) | :set(_, _) | :build(_, _) | :start_here => false
  }
}

pub spec fn is_second_look_at(step: Step, today: Comparison, second: Comparison) -> Bool {
  any taken: Run, put: Run {
    takes_and_puts(step, today, taken, put) and is_second_look(today, taken, put, second)
  }
}

pub spec fn is_last_look_at(step: Step, today: Comparison, last: Comparison) -> Bool {
  (before, after) = (today.before.layers, today.after.layers)
  any taken: Run, put: Run {
    takes_and_puts(step, today, taken, put)
      and is_last_look(before, after, taken, put, last.before.layers, last.after.layers)
  }
}

pub spec fn passes_last_look_at(step: Step, today: Comparison) -> Bool {
  any taken: Run, put: Run {
    takes_and_puts(step, today, taken, put)
      and passes_last_look(today.before.layers, today.after.layers, taken, put)
  }
}

// Whether a path goes through the group that has this id.
spec fn goes_through(id: Int, layers: [Layer], path: [Size]) -> Bool {
  any depth in 0..path.size { level(layers, path[..depth]).get(path[depth])?.id == id }
}

// The layers that a step takes, all that they hold, and every group that's round them on either
// side.
spec fn is_involved(id: Int, before: [Layer], after: [Layer], taken: Run, put: Run) -> Bool {
  rows_with_id(layers_in(before, taken), id) > 0
    or goes_through(id, before, taken.path)
    or goes_through(id, after, put.path)
}

fn involved_ids(today: Comparison, taken: Run, put: Run) -> List<Int> {
  claim every id: Int {
    result.has(id) == is_involved(id, today.before.layers, today.after.layers, taken, put)
  }

  (before, after) = (today.before.layers, today.after.layers)
  involved = all_layers(taken.members(before)) + taken.ancestors(before) + put.ancestors(after)
  involved.map(layer => layer.id)
}

// Whether `shown` is `layers` with these ids switched on, and nothing else changed.
spec fn is_switched_on(layers: [Layer], shown: [Layer], ids: [Int]) -> Bool {
  shown.size == layers.size and every i in 0..layers.size {
    emptied(shown[i])
        == Layer { ..emptied(layers[i]), is_visible: layers[i].is_visible or ids.has(layers[i].id) }
      and match layers[i].content {
        :paint(_) => true
        :group(_, inside) => is_switched_on(inside, shown[i].children(), ids)
      }
  }
}

fn switched_on(layers: [Layer], ids: [Int]) -> List<Layer> {
  claim is_switched_on(layers, result, ids)

  var shown = List<Layer>()
  for layer in layers {
    var next = Layer { ..layer, is_visible: layer.is_visible or ids.has(layer.id) }
    if layer.content is :group(grouping, inside) {
      next.content = :group(grouping, switched_on(inside, ids))
    }

    shown.push(next)
  }

  shown
}

// Whether `second` is the second look at a step that takes the run `taken`, and leaves those layers
// in the group that holds `put`. The same layers are switched on in both of its pictures.
spec fn is_second_look(today: Comparison, taken: Run, put: Run, second: Comparison) -> Bool {
  any ids: List<Int> {
    is_switched_on(today.before.layers, second.before.layers, ids)
      and is_switched_on(today.after.layers, second.after.layers, ids)
      and every id: Int {
        ids.has(id) == is_involved(id, today.before.layers, today.after.layers, taken, put)
      }
  }
}

fn second_look(today: Comparison, taken: Run, put: Run) -> Comparison {
  claim is_second_look(today, taken, put, result)

  as_if_shown(today, involved_ids(today, taken, put))
}

fn as_if_shown(today: Comparison, ids: [Int]) -> Comparison {
  claim is_switched_on(today.before.layers, result.before.layers, ids)
  claim is_switched_on(today.after.layers, result.after.layers, ids)

  (before, after) = (switched_on(today.before.layers, ids), switched_on(today.after.layers, ids))

  // Most steps involve nothing that's switched off, so there's nothing new to draw.
  if before == today.before.layers and after == today.after.layers { return today }
  Comparison(Picture(before), Picture(after))
}

// Whether a layer is lower in the outline than position `from` of the group at `path`. It may be
// beneath that place, beneath a group round it, or inside a layer that is.
spec fn is_lower(id: Int, layers: [Layer], path: [Size], from: Size) -> Bool {
  decreases path.size

  if path.is_empty() {
    return from <= layers.size and rows_with_id(layers[..from], id) > 0
  }

  at = path[0]
  at < layers.size
    and (rows_with_id(layers[..at], id) > 0 or is_lower(id, layers[at].children(), path[1..], from))
}

fn lower_ids(layers: [Layer], path: [Size], from: Size) -> List<Int> {
  claim every id: Int { result.has(id) == is_lower(id, layers, path, from) }

  beneath = all_layers(layers[..path.first() else from]).map(layer => layer.id)
  if path.is_empty() { return beneath }
  beneath + lower_ids(layers[path[0]].children(), path[1..], from)
}

// Whether `was` and `now` are the two sides of the last look at a step. That switches on what a
// second look does, and every layer that's lower than the step's layers on either side.
spec fn is_last_look(
  before: [Layer],
  after: [Layer],
  taken: Run,
  put: Run,
  was: [Layer],
  now: [Layer],
) -> Bool {
  any ids: List<Int> {
    is_switched_on(before, was, ids) and is_switched_on(after, now, ids) and every id: Int {
      ids.has(id)
        == (is_involved(id, before, after, taken, put)
          or is_lower(id, before, taken.path, taken.from)
          or is_lower(id, after, put.path, put.from))
    }
  }
}

// Whether a step leaves the picture alone, with its layers and those beneath them switched on.
pub spec fn passes_last_look(before: [Layer], after: [Layer], taken: Run, put: Run) -> Bool {
  any was: List<Layer> {
    any now: List<Layer> {
      is_last_look(before, after, taken, put, was, now) and look_alike(was, now)
    }
  }
}

pub fn last_look(today: Comparison, taken: Run, put: Run) -> Comparison {
  claim is_last_look(
    today.before.layers, today.after.layers, taken, put, result.before.layers, result.after.layers,
  )
  claim (result.verdict() == :safe)
    == passes_last_look(today.before.layers, today.after.layers, taken, put)

  lower = lower_ids(today.before.layers, taken.path, taken.from)
    + lower_ids(today.after.layers, put.path, put.from)
  last = as_if_shown(today, involved_ids(today, taken, put) + lower)
  proof last_look_decides(today, taken, put, last)
  last
}

// The names of the layers that a look switched on, in the outline's order.
pub fn switched_names(real: [Layer], shown: [Layer]) -> List<Text> {
  var names = List<Text>()
  for position, layer in reverse real {
    if layer.is_visible != shown[position].is_visible { names.push(layer.name) }
    names += switched_names(layer.children(), shown[position].children())
  }

  names
}
