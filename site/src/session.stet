// A scene and what has been done to it. Undo keeps earlier copies of this.
import ./change { Change, Step, try_step }
import ./comparison { Picture }
import ./scene { Scene }

pub type Session {
  pub readonly scene: Scene,
  pub readonly variation: Int,
  pub readonly original: Picture,
  pub readonly picture: Picture,
  pub readonly last_change: Change?,
}
  // The last change's verdict is always about the picture that's there now.
  claim @picture == if @last_change is some(change) { change.comparison.after } else { @original }

pub fn Session.new(scene: Scene, variation: Int) -> Session {
  picture = Picture(scene.layers(variation))
  Session { scene, variation, original: picture, picture, last_change: none }
}

// Returns the session after a step, or none if the step does nothing.
pub fn Session.after(self, take step: Step) -> Session? {
  change = try try_step(@picture, step)
  Session { ..self, picture: change.comparison.after, last_change: change }
}
