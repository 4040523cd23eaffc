// A scene and what has been done to it. Undo keeps earlier copies of this.
import ./change { Change, try_step }
import ./comparison { Picture }
import ./layer { Layer, has_distinct_ids }
import ./render { look_alike }
import ./run {
  Run, hidden_layers_add_nothing, is_swap, layers_in, swap_again, swap_for_itself, swap_puts_layer,
}
import ./scene { Scene }
import ./step { Step }

// The changes are frozen, so that Undo's copies share them.
pub type Session {
  pub readonly scene: Scene,
  pub readonly variation: Int,
  pub readonly painted: Picture,
  pub readonly changes: List<Frozen<Change>>,
  pub readonly picture: Picture,
}
  claim @scene.has_variation(@variation) and @painted.layers == @scene.layers(@variation)
  // Each change starts from the picture that the one before it left, and the last one's verdict is
  // about the picture that's there now.
  claim every i in 0..@changes.size {
    @changes[i].comparison.before == picture_after(@painted, @changes[..i])
  }
  // Each has the outcome and the verdict that its step gives, and the page could have asked for it.
  claim every change in @changes { is_genuine(change.value) }
  claim @picture == picture_after(@painted, @changes)
  // The ids are distinct now, and were at every earlier step.
  claim has_distinct_ids(@picture.layers)
  claim every change in @changes { has_distinct_ids(change.comparison.before.layers) }

pub spec fn is_genuine(change: Change) -> Bool {
  before = change.comparison.before
  (if change.step.fits(before.layers) returns fits { fits })
    and if try_step(before, change.step) returns tried { tried == change }
}

fn picture_after(painted: Picture, changes: [Frozen<Change>]) -> read Picture {
  if changes.last() is some(change) { change.comparison.after } else { painted }
}

pub fn Session.new(scene: Scene, variation: Int) -> Session {
  require scene.has_variation(variation)
  claim result.scene == scene and result.variation == variation and result.changes.is_empty()

  picture = Picture(scene.layers(variation))
  Session { scene, variation, painted: picture, changes: [], picture }
}

pub fn Session.last_change(self) -> Change? { @changes.last()?.value }

// Returns the session after a step, or none if the step is refused or does nothing.
pub fn Session.after(self, take step: Step) -> Session? {
  // The verdict is the one that a badge or a preview of this step gave.
  claim if result is some(next) { next.last_change() == try_step(@picture, step) }
  claim (result is none) == (not step.fits(@picture.layers) or try_step(@picture, step) is none)

  // A step that was once taken from this picture can be taken again.
  claim every taken: Change {
    if is_genuine(taken) and taken.step == step and taken.comparison.before == @picture {
      result is not none
    }
  }

  // A layer's eye is refused only if it would do nothing.
  claim if step is :set(run, :visible(is_visible))
      and layers_in(@picture.layers, run) is [layer]
      and result is none {
    is_swap(@picture.layers, @picture.layers, run.path, run.from, run.to, [
      Layer { ..layer, is_visible },
    ])
  }

  // It's about this step, and starts from the picture that was there.
  claim if result is some(next) {
    next.last_change() is some(change)
      and change.step == step
      and change.comparison.before == @picture
  }

  // The earlier steps stay just as they were when they were taken.
  claim if result is some(next) {
    next.changes.size == @changes.size + 1 and next.changes[..@changes.size] == @changes
  }

  claim if result is some(next) { next.scene == @scene and next.variation == @variation }

  if not step.fits(@picture.layers) { return none }
  change = Frozen.of(try try_step(@picture, step))
  Session { ..copy self, changes: (copy @changes) + [change], picture: change.comparison.after }
}

// The session as it was after its first `count` steps.
pub fn Session.back_to(self, count: Size) -> Session {
  require count <= @changes.size
  claim result.changes == @changes[..count]
    and result.scene == @scene
    and result.variation == @variation

  Session {
    ..self,
    changes: @changes[..count],
    picture: picture_after(@painted, @changes[..count]),
  }
}

// How many steps there are up to and including the latest Start from here.
pub fn Session.start(self) -> Size {
  claim result <= @changes.size and (result == 0 or @changes[result - 1].step == :start_here)
  claim every i in result..@changes.size { @changes[i].step != :start_here }

  @changes.find_last_where(change => change.step == :start_here).map(index => index + 1) else 0
}

// What Since the start compares with.
pub fn Session.original(self) -> read Picture {
  claim result == if @start() == 0 { @painted } else { @changes[@start() - 1].comparison.before }

  picture_after(@painted, @changes[..@start()])
}

// The position of the first tidying step that wasn't Safe, after the latest Start from here.
pub fn Session.first_to_go_wrong(self) -> Size? {
  claim if result is some(index) {
    @start() <= index < @changes.size and went_wrong(@changes[index].value)
  }

  claim every i in @start()..(result else @changes.size) { not went_wrong(@changes[i].value) }

  start = @start()
  start
    + try @changes[start..].find_where(change => change.is_tidying() and change.verdict() != :safe)
}

spec fn went_wrong(change: Change) -> Bool {
  change.step is :merge(_) | :merge_all(_) | :group(_, _) | :ungroup(_) | :move(_, _, _)
    and change.verdict() != :safe
}

// The step that a layer's eye takes is never refused, and changes that layer's own switch and
// nothing else. So each layer in a group keeps its own, whatever was done while the group was
// hidden.
pub proof fn eye_flips_one_switch(session: Session, run: Run, layer: Layer) {
  require layers_in(session.picture.layers, run) == [layer]

  spec flipped = Layer { ..layer, is_visible: not layer.is_visible }
  claim if session.after(:set(run, :visible(not layer.is_visible))) returns taken {
    taken is some(next)
      and is_swap(session.picture.layers, next.picture.layers, run.path, run.from, run.to, [
        flipped,
      ])
  }

  if is_swap(session.picture.layers, session.picture.layers, run.path, run.from, run.to, [
    flipped,
  ]) {
    swap_puts_layer(
      session.picture.layers, session.picture.layers, run.path, run.from, run.to, flipped,
    )
  }
}

// Hiding a layer or a group, and then showing it, gives back the very same layers.
pub proof fn showing_undoes_hiding(start: Session, run: Run, layer: Layer) {
  require layers_in(start.picture.layers, run) == [layer] and layer.is_visible
  claim if start.after(:set(run, :visible(false))) returns some(hidden) {
    if hidden.after(:set(run, :visible(true))) returns taken {
      taken is some(shown) and shown.picture.layers == start.picture.layers
    }
  }

  off = Layer { ..layer, is_visible: false }
  swap_again(start.picture.layers, run, off, [layer])
  if start.after(:set(run, :visible(false))) returns some(hidden) {
    eye_flips_one_switch(start, run, layer)
    eye_flips_one_switch(hidden, run, off)
  }

  prove every after: List<Layer> {
    if is_swap(start.picture.layers, after, run.path, run.from, run.to, [layer]) {
      after == start.picture.layers
    }
  } by {
    swap_for_itself(start.picture.layers, after, run.path, run.from, run.to, [layer])
  }
}

// Hiding a layer or a group gives the picture that deleting it would.
pub proof fn hiding_looks_like_deleting(start: Session, run: Run, layer: Layer, without: [Layer]) {
  require layers_in(start.picture.layers, run) == [layer] and layer.is_visible
  require is_swap(start.picture.layers, without, run.path, run.from, run.to, [])
  claim if start.after(:set(run, :visible(false))) returns some(hidden) {
    look_alike(hidden.picture.layers, without)
  }

  off = Layer { ..layer, is_visible: false }
  swap_again(start.picture.layers, run, off, [])
  prove every middle: List<Layer> {
    if is_swap(start.picture.layers, middle, run.path, run.from, run.to, [off]) {
      look_alike(middle, without)
    }
  } by {
    hidden_layers_add_nothing(middle, without, run)
  }
}
