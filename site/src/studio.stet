// The page's state. The views read it, and change it only through the functions here.
import extra/undo
import ./arrange { Setting }
import ./change { Step }
import ./comparison { Comparison }
import ./run { Run, find }
import ./session { Session }

pub var session = Session(:lighthouse, 1)
pub var history = undo.History<Session>.new(max_steps: 200)
pub var selected_id: Int? = none

pub live picture = @session.picture
pub live layers = @picture.layers

// What the stage shows.
pub live comparison = @session.last_change?.comparison else Comparison(@picture, @picture)

// The selected layer's place. It's none once a step or Undo has removed that layer.
pub live selection: Run? = if @selected_id is some(id) { find(@layers, id) } else { none }

pub fn select(id: Int) { @selected_id = id }

pub fn apply(step: Step) {
  next = @session.after(step) else return
  @history.record(@session)
  @session = next
}

pub fn set(id: Int, setting: Setting) {
  if find(@layers, id) is some(run) { apply(:set(run, setting)) }
}

pub fn go_back() { @history.undo(edit @session) }

pub fn go_forward() { @history.redo(edit @session) }
