// Things that a person might do, for tests that draw them at random.
import ./arrange { Setting }
import ./build { place_to_add }
import ./entry { Patch }
import ./layer { Layer, all_layers }
import ./merge_all { Edition }
import ./offered_steps { steps_for }
import ./run
import ./samples { run_of }
import ./step { Step }

// Each number picks one of the layers or steps that there are at the time.
pub type Act =
  | tidy(layer: u8, reach: u8, choice: u8)
  | set(u8, Setting)
  | move(u8, into: u8?)
  | merge_all(Edition)
  | add(above: u8?, shade: u8)
  | duplicate(u8)
  | rename(u8, namesake: u8)
  | delete(u8)
  | start_here

pub type Acts = List<Act> where it.size <= 10

pub fn step_for(layers: [Layer], act: Act) -> Step {
  if layers.is_empty() { return :build(place_to_add(layers, none), :add(patch(128))) }

  match act {
    :tidy(layer, reach, choice) => {
      steps = steps_for(layers, place(layers, layer), reach % 4)
      steps[choice % steps.size]
    }
    :set(layer, setting) => :set(place(layers, layer), setting)
    :move(layer, into) => :move(pick(layers, layer).id, into.map(it => pick(layers, it).id), none)
    :merge_all(edition) => :merge_all(edition)
    :add(above, shade) =>
      :build(place_to_add(layers, above.map(it => place(layers, it))), :add(patch(shade)))
    :duplicate(layer) => :build(place(layers, layer), :duplicate)
    :rename(layer, namesake) =>
      :build(place(layers, layer), :rename(pick(layers, namesake).name.trim()))
    :delete(layer) => :build(place(layers, layer), :delete)
    :start_here => :start_here
  }
}

fn pick(layers: [Layer], number: u8) -> Layer {
  rows = all_layers(layers)
  rows[number % rows.size]
}

fn place(layers: [Layer], number: u8) -> run.Run { run_of(layers, pick(layers, number).id) }

fn patch(shade: u8) -> Patch {
  Patch { color: 0x8000c0 + 256 * u32(shade), x: shade % 48, y: 0, width: 48, height: 64 }
}
