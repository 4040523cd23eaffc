import ./change { try_step }
import ./comparison { Picture }
import ./samples { gray, group, hidden, nested, run_of, shape, wash }
import ./step { Step }

const dot = Patch { color: 0x3366cc, x: 1, y: 0, width: 1, height: 1 }

fn edited(layers: [Layer], id: Int, wanted: Edit) -> List<Layer> {
  build(layers, run_of(layers, id), wanted)
}

fn added(layers: [Layer], above: Int?) -> List<Layer> {
  build(layers, place_to_add(layers, above.map(id => run_of(layers, id))), :add(dot))
}

test "a layer is added just above the selected one, in its group, or else on top" {
  expect shape(added(nested(), 3)) == "1 6[2 5[3 8 4]] 7"
  expect shape(added(nested(), 5)) == "1 6[2 5[3 4] 8] 7"
  expect shape(added(nested(), none)) == "1 6[2 5[3 4]] 7 8" and shape(added([], none)) == "1"
}

test "an added layer is plain, and has the lowest free name" {
  content = layer.Content.paint(Frozen.of(dot.paint()))
  expect added(nested(), none).last() == Layer { id: 8, name: "Layer 5", content }
}

test "a duplicate has new ids, and keeps the names, settings and switches inside it" {
  inner = hidden(Layer { ..wash(1, gray), blend: :screen, mask: :edges })
  folder = hidden(Layer { ..group(2, :private, [inner]), opacity: 40 })
  twin = Layer { ..folder, id: 4, name: "Group 2 copy" }
  expect edited([folder, wash(3, gray)], 2, :duplicate) == [
    folder,
    Layer { ..twin, content: :group(:private, [Layer { ..inner, id: 5 }]) },
    wash(3, gray),
  ]
}

test "a duplicate's name is cut to 40 characters" {
  long = Layer { ..wash(1, gray), name: "é".repeat(37) }
  expect edited([long], 1, :duplicate)[1].name == "{long.name} co"
}

test "an edit leaves a layer's namesake alone" {
  layers = edited(nested(), 3, :rename("Layer 7"))
  expect shape(edited(layers, 3, :delete)) == "1 6[2 5[4]] 7"
  expect shape(edited(layers, 7, :delete)) == "1 6[2 5[3 4]]"
  expect edited(layers, 3, :rename("Layer 3")) == nested()
}

test "deleting takes all that a layer holds, even if it's the last" {
  expect shape(edited(nested(), 6, :delete)) == "1 7"
  expect edited([group(2, :private, [wash(1, gray)])], 2, :delete).is_empty()
}

fn is_taken(count: Int, id: Int, wanted: Edit) -> Bool {
  others = List.filled_by(count - 2, index => hidden(wash(index + 3, gray)))
  layers = [group(2, :private, [wash(1, gray)])] + others
  run = if wanted is :add(_) { place_to_add(layers, none) } else { run_of(layers, id) }
  try_step(Picture(layers), :build(run, wanted)) is not none
}

test "an edit can make the hundredth layer, counting those in groups, but no more" {
  expect is_taken(99, 1, :add(dot)) and not is_taken(100, 1, :add(dot))
  expect is_taken(99, 1, :duplicate) and not is_taken(100, 1, :duplicate)
  expect is_taken(98, 2, :duplicate) and not is_taken(99, 2, :duplicate)
  expect is_taken(102, 1, :delete) and is_taken(102, 1, :rename("Still fine"))
}

test "each edit has a title" {
  run = run_of(nested(), 6)
  expect Step.build(place_to_add(nested(), run), :add(dot)).title(nested()) == "Add Layer 5"
  expect [Edit.duplicate, :rename("Sky"), :delete].map(it => Step.build(run, it).title(nested()))
    == ["Duplicate Group 6", "Rename Group 6 to Sky", "Delete Group 6"]
}
