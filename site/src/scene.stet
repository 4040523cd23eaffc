// The generated pictures. The same scene and variation always give the same layers.
import random
import ./layer { Layer, emptied, has_distinct_ids, inventory, rows_with_id }
import ./scenes/aquarium
import ./scenes/lemons
import ./scenes/lighthouse

// `example` names a layer that spoils the picture if it's merged down, which is shown first.
pub table Scene | label: Str   | example: Str? {
  lighthouse    | "Lighthouse" | "Light"
  lemons        | "Lemons"     | "Vase"
  aquarium      | "Aquarium"   | "Jellyfish"
  blank         | "Blank"      | none
}

pub fn Scene.has_variations(self) -> Bool { self != :blank }

pub fn Scene.layers(self, variation: Int) -> List<Layer> {
  claim has_distinct_ids(result)

  var rng = random.new(variation), last_id = 0
  var layers = match self {
    :lighthouse => lighthouse.layers(edit rng)
    :lemons => lemons.layers(edit rng)
    :aquarium => aquarium.layers(edit rng)
    :blank => []
  }

  number(edit layers, edit last_id)
  layers
}

// Whether the layers have each id from just after `from` up to `to` once, and no other.
spec fn is_numbered(layers: [Layer], from: Int, to: Int) -> Bool {
  from <= to and every id: Int {
    rows_with_id(layers, id) == if from < id <= to { 1 } else { 0 }
  }
}

fn number(edit layers: List<Layer>, edit last_id: Int) {
  claim is_numbered(layers, old last_id, last_id)

  for done, edit layer in layers {
    invariant is_numbered(layers[..done], old last_id, last_id)

    spec previous_id = last_id
    last_id += 1
    layer.id = last_id
    if edit layer.content is :group(_, inside) { number(edit inside, edit last_id) }
    prove inventory([layer]) == [emptied(layer)] + inventory(layer.children())
    prove is_numbered([layer], previous_id, last_id)
  }
}
