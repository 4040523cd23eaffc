// Puts the page at its top whenever it takes up other work.
import ./studio

// A new key draws Opening afresh, and so runs its task again.
pub view StartAtTop() { <Opening key={studio.times_opened}/> }

// Two things scroll the page as other work is drawn, and neither can be told not to. The outline
// scrolls to its selected row, which in a narrow window moves the whole page. And after a reload,
// Back or Forward, the router returns to where the page was, and keeps trying until the page is
// long enough. So both get their way, with room to spare, until just before the first frame is
// shown.
view Opening() {
  var is_opening = true

  task return_to_top {
    _ = await Window.next_frame()
    @is_opening = false
    Window.scroll("html", 0, 0)
  }

  if @is_opening { <div class="room"></div> }
}
