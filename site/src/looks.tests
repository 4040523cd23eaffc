import ./arrange
import ./change { try_step }
import ./color { Blend, white }
import ./layer { Grouping }
import ./offered_steps { steps_for }
import ./render { render }
import ./samples {
  first, gray, group, hidden, orange, run_of, shadow, slate, top_level, tried_on_orange, wash,
}

fn told(layers: [Layer], take step: Step) -> Text {
  change = tried_on_orange(layers, step)
  "{change.verdict().name} {change.evidence().changed.size} [{change.switched_on().join(", ")}]"
}

test "a hidden shadow is shut in by a private group, and let out by ungrouping" {
  expect told([hidden(shadow(2, to: 10))], :group(first, :private))
    == "only_while_hidden 10 [Layer 2]"
  expect told([hidden(shadow(2, to: 10))], :group(first, :pass_through)) == "safe 0 []"
  expect told([group(3, :private, [hidden(shadow(2, to: 10))])], :ungroup(first))
    == "only_while_hidden 10 [Layer 2]"
}

test "a group that's round a moved layer on one side is switched on for both" {
  // Each group has other paint, which would be counted if it showed on one side alone.
  layers = [
    hidden(group(4, :pass_through, [wash(2, gray, from: 50), wash(3, slate, to: 10)])),
    hidden(group(6, :pass_through, [wash(5, gray, from: 7, to: 20)])),
  ]
  expect told(layers, :move(3, 6, none)) == "safe 0 []"
  expect told(layers, :move(3, 6, 5)) == "only_while_hidden 3 [Group 6, Group 4]"
}

test "a difference that's only rounding still isn't safe" {
  halves = [wash(2, slate, opacity: 50), hidden(wash(3, gray, opacity: 50))]
  change = tried_on_orange(halves, :group(Run { ..first, to: 3 }, :private))
  expect change.verdict() == :only_while_hidden and change.evidence().verdict() == :faint
}

test "a step that changes today's picture keeps its verdict" {
  layers = [shadow(2, to: 10), hidden(wash(3, gray, blend: :multiply))]
  expect told(layers, :group(Run { ..first, to: 3 }, :private)) == "changed 10 []"
}

test "a setting gets no second look" {
  folder = hidden(group(3, :pass_through, [shadow(2, to: 10)]))
  expect told([folder], :set(first, :grouping(:private))) == "safe 0 []"
}

test "opacity, masks and the switches of higher layers stay as they are" {
  expect told([hidden(Layer { ..shadow(2, to: 10), opacity: 0 })], :group(first, :private))
    == "safe 0 []"

  // The top layer would cover the difference.
  expect told([hidden(shadow(2, to: 10)), wash(3, slate), hidden(wash(4, gray))], :move(3, none, 1))
    == "only_while_hidden 10 [Layer 2]"

  // The stripes shut out the second row of pixels.
  striped = Layer { ..wash(2, gray, from: 90, to: 99, blend: :multiply), mask: :stripes }
  expect told([hidden(striped)], :group(first, :private)) == "only_while_hidden 6 [Layer 2]"
}

test "a last look switches on every lower layer, at any depth, and all at once" {
  // The shadow has nothing to fall on in its group, until the gray is shown.
  floor = [hidden(group(3, :private, [hidden(wash(2, slate))])), wash(4, white, from: 10)]
  shaded = group(7, :private, [hidden(wash(5, gray, to: 4)), shadow(6, to: 10)])
  grouping = Step.group(Run { path: [3], from: 1, to: 2 }, :private)
  expect told(floor + [shaded], grouping) == "only_while_hidden 4 [Layer 5, Group 3, Layer 2]"

  // With only the slate shown, this would change 10 pixels, but the white covers it.
  blanket = [wash(2, white), hidden(wash(3, slate)), hidden(wash(4, white)), shadow(5, to: 10)]
  expect told(blanket, :group(top_level(4, 5), :private)) == "safe 0 []"
}

test "a step that fails its second look keeps that look's names and count" {
  layers = [hidden(wash(2, white, to: 4)), hidden(shadow(3, to: 10))]
  expect told(layers, :group(top_level(2, 3), :private)) == "only_while_hidden 10 [Layer 3]"
}

test "a merge that fails its last look has no count of covered pixels" {
  // The lid covers what the merge does to the orange, but not to the hidden wash beside that.
  layers = [
    wash(2, white, from: 5),
    hidden(wash(3, slate, from: 5)),
    wash(4, slate, to: 0),
    shadow(5, to: 10),
    wash(6, slate, to: 5),
  ]
  merging = Step.merge(top_level(3, 5))
  expect told(layers, merging) == "only_while_hidden 5 [Layer 3]"
  expect tried_on_orange(layers, merging).covered_count() == 0
}

type Start = Int where 0 <= it <= 9
data Piece { from: Start, blend: Blend, is_visible: Bool, grouping: Grouping }
type Pieces = (Piece, Piece, Piece, Piece, Piece, Piece, Piece)
type Id = Int where 2 <= it <= 8

// Its shape is "1 2 6[3 5[4]] 8[7]".
fn assemble(pieces: Pieces) -> List<Layer> {
  inner = folder(5, pieces.3, [coat(4, pieces.2)])
  outer = folder(6, pieces.4, [coat(3, pieces.1), inner])
  [wash(1, orange), coat(2, pieces.0), outer, folder(8, pieces.6, [coat(7, pieces.5)])]
}

fn coat(id: Int, piece: Piece) -> Layer {
  color = if id % 2 == 0 { gray } else { slate }
  Layer { ..wash(id, color, piece.from, piece.from + 5, piece.blend), is_visible: piece.is_visible }
}

fn folder(id: Int, piece: Piece, take inside: List<Layer>) -> Layer {
  Layer { ..group(id, piece.grouping, inside), blend: piece.blend, is_visible: piece.is_visible }
}

// The ids of the layers that are, or hold, any of these.
fn holders(layers: [Layer], ids: [Int]) -> List<Int> {
  all_layers(layers).filter(it => all_layers([it]).any(row => ids.has(row.id))).map(it => it.id)
}

// Clicks the eye of each that's there.
fn by_hand(layers: [Layer], ids: [Int]) -> List<Layer> {
  var shown = layers.list()
  for layer in all_layers(layers).filter(it => ids.has(it.id)) {
    shown = arrange.set(shown, run_of(shown, layer.id), :visible(true))
  }

  shown
}

// The ids of the rows, as the outline lists them from the top down.
fn listed(layers: [Layer]) -> List<Int> {
  layers.reversed().flat_map(layer => [layer.id] + listed(layer.children()))
}

// The ids of the rows that come after all of these.
fn listed_after(layers: [Layer], ids: [Int]) -> List<Int> {
  rows = listed(layers)
  rows[(rows.find_last_where(id => ids.has(id)) else panic("one of them is there")) + 1..].list()
}

test "a step is safe just when showing its layers, and then those beneath, brings no surprise" (
  pieces: Pieces,
  id: Id,
  target: Id,
) {
  set_time_limit(240s)
  layers = assemble(pieces)
  moves: List<Step> = [:move(id, none, none), :move(id, none, target), :move(id, target, none)]
  for step in steps_for(layers, run_of(layers, id), 1) + moves {
    members = match step {
      :merge(run) | :group(run, _) | :ungroup(run) => run.members(layers).list()
      else => run_of(layers, id).members(layers).list()
    }

    change = try_step(Picture(layers), step) else continue
    after = change.comparison.after.layers
    if render(layers) != render(after) {
      expect change.verdict() is :faint | :changed and change.evidence() == change.comparison
      continue
    }

    taken = all_layers(members).map(it => it.id)
    own = holders(layers, taken) + holders(after, taken)
    lower = listed_after(layers, taken) + listed_after(after, taken)
    looks: List<List<Int>> = [own, own + lower]
    ids = looks.first_where(it => render(by_hand(layers, it)) != render(by_hand(after, it))) else {
      expect change.verdict() == :safe and change.evidence() == change.comparison
      continue
    }

    expect change.verdict() == :only_while_hidden and change.covered_count() == 0
    expect change.evidence().before.colors == Frozen.of(render(by_hand(layers, ids)))
      and change.evidence().after.colors == Frozen.of(render(by_hand(after, ids)))
    expect change.switched_on().sorted()
      == all_layers(layers)
        .filter(it => ids.has(it.id) and not it.is_visible)
        .map(it => it.name)
        .sorted()
  }
}
