// A scene and what has been done to it. Undo keeps earlier copies of this.
import ./change { Change, Step, try_step }
import ./comparison { Picture }
import ./layer { Layer, has_distinct_ids }
import ./render { look_alike }
import ./run {
  Run, hidden_layers_add_nothing, is_swap, layers_in, swap_again, swap_for_itself, swap_puts_layer,
}
import ./scene { Scene }

pub type Session {
  pub readonly scene: Scene,
  pub readonly variation: Int,
  pub readonly original: Picture,
  pub readonly picture: Picture,
  pub readonly last_change: Change?,
}
  // The last change's verdict is always about the picture that's there now.
  claim @picture == if @last_change is some(change) { change.comparison.after } else { @original }
  // "Since the start" always compares with the scene as it was painted.
  claim @original.layers == @scene.layers(@variation)
  claim has_distinct_ids(@picture.layers)

pub fn Session.new(scene: Scene, variation: Int) -> Session {
  claim result.scene == scene and result.variation == variation and result.last_change is none

  picture = Picture(scene.layers(variation))
  Session { scene, variation, original: picture, picture, last_change: none }
}

// Returns the session after a step, or none if the step does nothing.
pub fn Session.after(self, take step: Step) -> Session? {
  // The verdict is the one that a badge or a preview of this step gave.
  claim if result is some(next) { next.last_change == try_step(@picture, step) }
  claim (result is none) == (try_step(@picture, step) is none)

  // It's about this step, and starts from the picture that was there.
  claim if result is some(next) {
    next.last_change is some(change)
      and change.step == step
      and change.comparison.before == @picture
  }

  claim if result is some(next) {
    next.original == @original and next.scene == @scene and next.variation == @variation
  }

  change = try try_step(@picture, step)
  Session { ..self, picture: change.comparison.after, last_change: change }
}

// The step that a layer's eye takes is never refused, and changes that layer's own switch and
// nothing else. So each layer in a group keeps its own, whatever was done while the group was
// hidden.
pub proof fn eye_flips_one_switch(session: Session, run: Run, layer: Layer) {
  require layers_in(session.picture.layers, run) == [layer]

  spec flipped = Layer { ..layer, is_visible: not layer.is_visible }
  claim if session.after(:set(run, :visible(not layer.is_visible))) returns taken {
    taken is some(next)
      and is_swap(session.picture.layers, next.picture.layers, run.path, run.from, run.to, [
        flipped,
      ])
  }

  if is_swap(session.picture.layers, session.picture.layers, run.path, run.from, run.to, [
    flipped,
  ]) {
    swap_puts_layer(
      session.picture.layers, session.picture.layers, run.path, run.from, run.to, flipped,
    )
  }
}

// Hiding a layer or a group, and then showing it, gives back the very same layers.
pub proof fn showing_undoes_hiding(start: Session, run: Run, layer: Layer) {
  require layers_in(start.picture.layers, run) == [layer] and layer.is_visible
  claim if start.after(:set(run, :visible(false))) returns some(hidden) {
    if hidden.after(:set(run, :visible(true))) returns taken {
      taken is some(shown) and shown.picture.layers == start.picture.layers
    }
  }

  off = Layer { ..layer, is_visible: false }
  swap_again(start.picture.layers, run, off, [layer])
  if start.after(:set(run, :visible(false))) returns some(hidden) {
    eye_flips_one_switch(start, run, layer)
    eye_flips_one_switch(hidden, run, off)
  }

  prove every after: List<Layer> {
    if is_swap(start.picture.layers, after, run.path, run.from, run.to, [layer]) {
      after == start.picture.layers
    }
  } by {
    swap_for_itself(start.picture.layers, after, run.path, run.from, run.to, [layer])
  }
}

// Hiding a layer or a group gives the picture that deleting it would.
pub proof fn hiding_looks_like_deleting(start: Session, run: Run, layer: Layer, without: [Layer]) {
  require layers_in(start.picture.layers, run) == [layer] and layer.is_visible
  require is_swap(start.picture.layers, without, run.path, run.from, run.to, [])
  claim if start.after(:set(run, :visible(false))) returns some(hidden) {
    look_alike(hidden.picture.layers, without)
  }

  off = Layer { ..layer, is_visible: false }
  swap_again(start.picture.layers, run, off, [])
  prove every middle: List<Layer> {
    if is_swap(start.picture.layers, middle, run.path, run.from, run.to, [off]) {
      look_alike(middle, without)
    }
  } by {
    hidden_layers_add_nothing(middle, without, run)
  }
}
