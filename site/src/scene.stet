// The generated pictures. The same scene and variation always give the same layers.
import random
import ./layer { Layer, has_distinct_ids, number }
import ./scenes/aquarium
import ./scenes/lemons
import ./scenes/lighthouse

// `example` names a layer that spoils the picture if it's merged down, which is shown first.
pub table Scene | label: Str   | example: Str? {
  lighthouse    | "Lighthouse" | "Light"
  lemons        | "Lemons"     | "Vase"
  aquarium      | "Aquarium"   | "Jellyfish"
  blank         | "Blank"      | none
}

// Variations are counted from 1, and Blank has no others.
pub fn Scene.has_variation(self, variation: Int) -> Bool {
  variation == 1 or (variation > 1 and self != :blank)
}

// A link can name any variation, even the last that an Int holds.
pub fn Scene.variation_after(self, variation: Int) -> Int? {
  next = try variation.checked_add(1)
  if @has_variation(next) { next } else { none }
}

pub fn Scene.layers(self, variation: Int) -> List<Layer> {
  claim has_distinct_ids(result)

  var rng = random.new(variation), last_id = 0
  var layers = match self {
    :lighthouse => lighthouse.layers(edit rng)
    :lemons => lemons.layers(edit rng)
    :aquarium => aquarium.layers(edit rng)
    :blank => []
  }

  number(edit layers, edit last_id)
  layers
}
