import widgets/shortcuts
import widgets/toasts
import widgets/tooltips
import ./address { BrowserCopier, Copier, Notice }
import ./commands
import ./help { Help }
import ./inspector { Inspector }
import ./outline { Outline }
import ./settings { Settings }
import ./since_start { SinceStart }
import ./stage { Stage }
import ./start_at_top { StartAtTop }
import ./step_list { Steps }
import ./studio
import ./suggestions { Suggestions }
import ./toolbar { Toolbar }
import ./try_a_step { TryAStep }
import ./verdict { Banner }

with Copier = BrowserCopier {}

view Page() {
  var listener = shortcuts.Listener()

  <div
    class="app dark"
    on.keydown={
      if @listener.press(event, commands.commands) is some(action) { commands.run(action) }
    }
  >
    <StartAtTop/>
    <Toolbar/>
    <Notice/>
    <main class="workspace">
      <section class="layers-panel" aria-label="Layer outline">
        <Outline key={(studio.session.scene, studio.session.variation)}/><Settings/>
      </section>
      <div class="bench">
        <div class="middle"><Banner/><Stage/><Inspector/></div>
        <div class="advice"><SinceStart/><Suggestions/><TryAStep/><Steps/></div>
      </div>
    </main>
    if commands.is_help_open { <Help/> }
    <toasts.ToastList/>
    <tooltips.Tooltips/>
  </div>
}
