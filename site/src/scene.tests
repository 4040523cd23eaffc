import ./comparison { Picture }
import ./layer { all_layers }
import ./suggest { suggest }

test "a scene's layers have their own ids and names, and some merge safely" (
  scene: Scene,
  variation: u16,
) {
  set_time_limit(120s)
  layers = all_layers(scene.layers(variation))
  expect Set.of(layers.map(layer => layer.id)).size == layers.size
  expect Set.of(layers.map(layer => layer.name)).size == layers.size
  expect suggest(Picture(scene.layers(variation))).is_empty() == (scene == :blank)
}

test "a variation is the same each time, and differs from the next" {
  for scene in Scene.all {
    expect scene.layers(1) == scene.layers(1)
    expect (Picture(scene.layers(1)).colors == Picture(scene.layers(2)).colors) == (scene == :blank)
  }
}
