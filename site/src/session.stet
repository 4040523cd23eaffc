// A scene and what has been done to it. Undo keeps earlier copies of this.
import ./change { Change, Step, try_step }
import ./comparison { Picture }
import ./scene { Scene }

pub type Session {
  pub readonly scene: Scene,
  pub readonly variation: Int,
  pub readonly original: Picture,
  pub readonly picture: Picture,
  pub readonly last_change: Change?,
}
  // The last change's verdict is always about the picture that's there now.
  claim @picture == if @last_change is some(change) { change.comparison.after } else { @original }
  // "Since the start" always compares with the scene as it was painted.
  claim @original.layers == @scene.layers(@variation)

pub fn Session.new(scene: Scene, variation: Int) -> Session {
  claim result.scene == scene and result.variation == variation and result.last_change is none

  picture = Picture(scene.layers(variation))
  Session { scene, variation, original: picture, picture, last_change: none }
}

// Returns the session after a step, or none if the step does nothing.
pub fn Session.after(self, take step: Step) -> Session? {
  // The verdict is the one that a badge or a preview of this step gave.
  claim if result is some(next) { next.last_change == try_step(@picture, step) }
  claim (result is none) == (try_step(@picture, step) is none)

  // It's about this step, and starts from the picture that was there.
  claim if result is some(next) {
    next.last_change is some(change)
      and change.step == step
      and change.comparison.before == @picture
  }

  claim if result is some(next) {
    next.original == @original and next.scene == @scene and next.variation == @variation
  }

  change = try try_step(@picture, step)
  Session { ..self, picture: change.comparison.after, last_change: change }
}
