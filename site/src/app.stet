import widgets/tooltips
import ./inspector { Inspector }
import ./outline { Outline }
import ./settings { Settings }
import ./stage { Stage }
import ./suggestions { Progress, Suggestions }
import ./tidy { TidyOptions }
import ./toolbar { Toolbar }
import ./verdict { Banner }
import ./studio

view Page() {
  <div class="app dark">
    <Toolbar/>
    <main class="workspace">
      <section class="layers-panel" aria-label="Layer outline">
        <Outline key={(studio.session.scene, studio.session.variation)}/><Settings/>
      </section>
      <div class="middle"><Banner/><Stage/><Inspector/></div>
      <div class="advice"><Progress/><Suggestions/><TidyOptions/></div>
    </main>
    <tooltips.Tooltips/>
  </div>
}
