import icons { Icon }
import widgets/tooltips
import ./inspector { Inspector }
import ./outline { Outline }
import ./settings { Settings }
import ./stage { Stage }
import ./suggestions { Progress, Suggestions }
import ./tidy { TidyOptions }
import ./verdict { Banner }
import ./studio

view Page() {
  <div class="app dark">
    <header class="top-bar">
      <h1><Icon name={icons.layers}/>"Layers Safe to Merge"</h1>
      <button class="ghost" disabled={not studio.history.can_undo()} on.click={studio.go_back()}>
        <Icon name={icons.undo_2}/>"Undo"
      </button>
      <button class="ghost" disabled={not studio.history.can_redo()} on.click={studio.go_forward()}>
        <Icon name={icons.redo_2}/>"Redo"
      </button>
    </header>
    <main class="workspace">
      <section class="layers-panel" aria-label="Layer outline"><Outline/><Settings/></section>
      <div class="middle"><Banner/><Stage/><Inspector/></div>
      <div class="advice"><Progress/><Suggestions/><TidyOptions/></div>
    </main>
    <tooltips.Tooltips/>
  </div>
}
