import widgets/shortcuts
import widgets/toasts
import widgets/tooltips
import ./address { BrowserCopier, Copier, Notice }
import ./commands
import ./help { Help }
import ./inspector { Inspector }
import ./outline { Outline }
import ./settings { Settings }
import ./stage { Stage }
import ./steps { Steps }
import ./suggestions { Progress, Suggestions }
import ./tidy { TidyOptions }
import ./toolbar { Toolbar }
import ./top { StartAtTop }
import ./verdict { Banner }
import ./studio

with Copier = BrowserCopier {}

view Page() {
  var listener = shortcuts.Listener()

  <div
    class="app dark"
    on.keydown={
      if @listener.press(event, commands.commands) is some(action) { commands.run(action) }
    }
  >
    <StartAtTop/>
    <Toolbar/>
    <Notice/>
    <main class="workspace">
      <section class="layers-panel" aria-label="Layer outline">
        <Outline key={(studio.session.scene, studio.session.variation)}/><Settings/>
      </section>
      <div class="bench">
        <div class="middle"><Banner/><Stage/><Inspector/></div>
        <div class="advice"><Progress/><Suggestions/><TidyOptions/><Steps/></div>
      </div>
    </main>
    if commands.is_help_open { <Help/> }
    <toasts.ToastList/>
    <tooltips.Tooltips/>
  </div>
}
