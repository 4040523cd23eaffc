import ./acts { Acts, step_for }
import ./cause { cause }
import ./comparison { Comparison }
import ./layer { all_layers }
import ./merge_all { Edition }
import ./samples { run_of, top_level }
import ./suggest { suggest }

test "a session remembers its original, and the picture before its last step" {
  start = Session(:lighthouse, 1)
  bottom = top_level(0, 1)
  hidden = start.after(:set(bottom, :visible(false))) else panic("it was visible")
  shown = hidden.after(:set(bottom, :visible(true))) else panic("it was hidden")
  expect hidden.original() == start.picture and hidden.picture != start.picture
  expect shown.picture == start.picture
  expect shown.last_change()?.comparison.before == hidden.picture
}

test "every layer of every scene can be switched, and then switched back" {
  set_time_limit(120s)
  for scene in Scene.all {
    start = Session(scene, 1)
    for layer in all_layers(start.picture.layers) {
      run = run_of(start.picture.layers, layer.id)
      flipped = start.after(:set(run, :visible(not layer.is_visible))) else panic("it differs")
      expect flipped.after(:set(run, :visible(not layer.is_visible))) is none
      expect flipped.after(:set(run, :visible(layer.is_visible)))?.picture == start.picture
    }
  }
}

fn Session.hiding(self, name: Str) -> Session {
  layer = all_layers(@picture.layers).first_where(it => it.name == name) else panic("no {name}")
  @after(:set(run_of(@picture.layers, layer.id), :visible(false))) else panic("it was visible")
}

test "the original is the picture at the latest Start from here" {
  first = Session(:lighthouse, 1).hiding("Sea").after(:start_here) else panic("it's never refused")
  second = first.hiding("Boat").after(:start_here) else panic("it's never refused")
  expect first.hiding("Boat").original() == first.picture and first.picture != first.painted
  expect second.hiding("Sun").original() == second.picture and second.picture != first.picture
}

fn Session.taking(self, take step: Step) -> Session { @after(step) else panic("it was refused") }

test "the first step to go wrong is tidying that isn't Safe, after the latest Start from here" {
  light = top_level(8, 9)
  fine = Session(:lighthouse, 1)
    .hiding("Sea")
    .taking(:set(light, :grouping(:private)))
    .taking(:build(light, :duplicate))
    .taking(:group(light, :pass_through))
  expect fine.first_to_go_wrong() is none

  sky = fine.picture.layers[0].id
  wrong = fine.taking(:move(sky, none, fine.picture.layers[4].id)).taking(:move(sky, none, none))
  expect wrong.first_to_go_wrong() == 4
  expect wrong.taking(:start_here).first_to_go_wrong() is none
  expect wrong.taking(:start_here).taking(wrong.changes[4].step).first_to_go_wrong() == 7
}

test "after Merge all, hiding the sea gives just what it would have without the merges" {
  start = Session(:lighthouse, 1)
  tidied = start.after(Step.merge_all(each(Edition.all))) else panic("there are suggestions")
  expect tidied.hiding("Sea").picture.colors == start.hiding("Sea").picture.colors
}

test "hiding any one layer, making a merge that's suggested above it and showing it changes nothing" {
  set_time_limit(240s)
  start = Session(each(Scene.lighthouse, Scene.lemons, Scene.aquarium), 1)
  rows = all_layers(start.picture.layers)
  for height, layer in rows {
    if not layer.is_visible { continue }
    hidden = start.hiding(layer.name)
    for suggestion in suggest(hidden.picture) {
      lowest = suggestion.run.members(hidden.picture.layers)[0]
      if not rows[height..].any(row => row.id == lowest.id) { continue }

      merged = hidden.taking(:merge(suggestion.run))
      shown = merged.taking(:set(run_of(merged.picture.layers, layer.id), :visible(true)))
      expect Comparison(start.picture, shown.picture).changed.size == 0
    }
  }
}

test "after any drag, Merge all changes no pixel, and leaves nothing to suggest" {
  set_time_limit(120s)
  start = Session(each(Scene.lighthouse, Scene.lemons, Scene.aquarium), 1)
  for moved in start.picture.layers {
    for lower in start.picture.layers {
      dragged = start.after(:move(moved.id, none, lower.id)) else continue
      tidied = dragged.taking(:merge_all(:current)).picture
      expect tidied.colors == dragged.picture.colors and suggest(tidied).is_empty()
    }
  }
}

fn suggested(scene: Scene) -> List<Text> {
  picture = Session(scene, 1).picture
  suggest(picture).map(suggestion => Step.merge(suggestion.run).title(picture.layers))
}

test "nothing that's suggested for the lemons or the aquarium is only covered up" {
  expect suggested(:lemons) == [
    "Flatten Fruit",
    "Merge Water into Flowers",
    "Flatten Tablecloth",
    "Merge Sunlight into Wall",
  ]
  expect suggested(:aquarium)
    == ["Flatten Jellyfish", "Flatten Seabed", "Merge Haze and Far kelp into Water"]
}

test "any steps keep the ids apart, lose no hidden paint but by Delete, and can be put into words" (
  scene: Scene,
  acts: Acts,
) {
  set_time_limit(240s)
  var session = Session(scene, 1)
  for act in acts {
    before = all_layers(session.picture.layers)
    step = step_for(session.picture.layers, act)
    deleted = if step is :build(run, :delete) {
      all_layers(run.members(session.picture.layers))
    } else {
      []
    }

    session = session.after(step) else continue
    after = all_layers(session.picture.layers)
    expect Set.of(after.map(layer => layer.id)).size == after.size
    for layer in before.filter(it => (not it.is_visible or it.opacity == 0) and not it.is_group()) {
      expect after.any(it => it.id == layer.id and it.content == layer.content)
        != deleted.has(layer)
    }

    expect session.last_change() is some(change) and change.title() != "" and cause(change) != ""
  }
}
