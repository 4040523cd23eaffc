// The bar along the top: which picture to work on, Undo, the link and the help.
import icons { Icon }
import ./address
import ./commands
import ./scene { Scene }
import ./studio

pub view Toolbar() {
  <header class="top-bar">
    <h1><Icon name={icons.layers}/>"Layers Safe to Merge"</h1>
    <div class="segmented" role="group" aria-label="Scene">
      for scene in Scene.all {
        <button aria-pressed={scene == studio.session.scene} on.click={studio.choose_scene(scene)}>
          {scene.label}
        </button>
      }
    </div>
    if studio.next_variation is not none {
      <button
        class="ghost"
        data-tip="Start over with another variation"
        on.click={studio.repaint()}
      >
        <Icon name={icons.dices}/><span>"Repaint"</span>
      </button>
    }
    <button class="ghost end" disabled={not studio.history.can_undo()} on.click={studio.undo()}>
      <Icon name={icons.undo_2}/><span>"Undo"</span>
    </button>
    <button class="ghost" disabled={not studio.history.can_redo()} on.click={studio.redo()}>
      <Icon name={icons.redo_2}/><span>"Redo"</span>
    </button>
    <button class="ghost" disabled={address.is_full} on.click={address.copy_link()}>
      <Icon name={icons.link}/><span>"Copy link"</span>
    </button>
    <button class="ghost" on.click={commands.run(:help)}>
      <Icon name={icons.circle_question_mark}/><span>"Help"</span>
    </button>
  </header>
}
