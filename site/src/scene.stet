// The generated pictures. The same scene and variation always give the same layers.
import random
import ./layer { Layer }
import ./scenes/aquarium
import ./scenes/lemons
import ./scenes/lighthouse

// `example` names a layer that spoils the picture if it's merged down, which is shown first.
pub table Scene | label: Str   | example: Str {
  lighthouse    | "Lighthouse" | "Light"
  lemons        | "Lemons"     | "Vase"
  aquarium      | "Aquarium"   | "Jellyfish"
}

pub fn Scene.layers(self, variation: Int) -> List<Layer> {
  var rng = random.new(variation), last_id = 0
  var layers = match self {
    :lighthouse => lighthouse.layers(edit rng)
    :lemons => lemons.layers(edit rng)
    :aquarium => aquarium.layers(edit rng)
  }

  number(edit layers, edit last_id)
  layers
}

fn number(edit layers: List<Layer>, edit last_id: Int) {
  for edit layer in layers {
    last_id += 1
    layer.id = last_id
    if edit layer.content is :group(_, inside) { number(edit inside, edit last_id) }
  }
}
