// The page's state. The views read it, and change it only through the functions here.
import extra/undo { History }
import ./arrange { Setting }
import ./change { Change, try_step }
import ./comparison { Comparison }
import ./layer { Layer, all_layers }
import ./offered_steps
import ./run { Run, find }
import ./scene { Scene }
import ./session { Session }
import ./step { Step }

// What the stage compares. A preview is of a step that hasn't been taken, and a refusal is of one
// that can't be. An earlier step is given by its position in the session.
pub type Subject =
  | last_step
  | preview(Change)
  | refusal(Step, obstacle: Layer)
  | since_start
  | earlier(Size)

// Rename keeps the layer that it was opened for, and doesn't follow the selection.
pub type Form = add | rename(Run)

pub fn untouched() -> Session { Session(:lighthouse, 1) }

pub var session = untouched()

// Undo reaches every step that Steps lists.
pub var history = History<Session>.new(max_steps: Size.max_items())
pub var subject = Subject.last_step
pub var selected_id: Int? = none
pub var form: Form? = none

// How many times other work has been taken up. StartAtTop puts the page at its top whenever this
// changes. It can't go by the session, since a step changes that too.
pub var times_opened = 0

// How many layers beneath the selected one are taken in when it's merged or grouped.
pub var reach: Size = 1

// A preview never outlives its picture, so Apply does what the preview showed.
tested claim if @subject is :preview(shown) { shown.comparison.before == @session.picture }

// Nor does it outlive its selection, so Apply takes in no layer that the outline doesn't mark.
tested claim if @subject is :preview(shown) and shown.is_tidying() {
  @selection is some(selected)
    and offered_steps.steps_for(@layers, selected, @reach).has(shown.step)
}

// The same goes for a refusal, so it never names a layer that has since been shown.
tested claim if @subject is :refusal(step, obstacle) {
  @reached is some(run) and step == :merge(run) and step.obstacle(@layers) == obstacle
}

pub live picture = @session.picture
pub live layers = @picture.layers
pub live merges_down = offered_steps.merges_down(@picture)

pub live change: Change? = match @subject {
  :last_step => @session.last_change()
  :preview(change) => change
  :earlier(index) => @session.changes[index].value
  :refusal(_, _) | :since_start => none
}

pub live since_start = Comparison(@session.original(), @picture)

pub live comparison = if @subject is :refusal(_, _) {
  Comparison(@picture, @picture)
} else {
  @change?.evidence() else @since_start
}

pub live verdict = @change?.verdict() else @comparison.verdict()

// While the comparison is a second or last look, this says how, as in "with Storm switched on".
pub live supposing: Text? = match @change?.switched_on() else [] {
  [] => none
  [only] => "with {only} switched on"
  names => "with {names[..names.size - 1].join(", ")} and {names[names.size - 1]} switched on"
}

// The selected layer's place. It's none once a step or Undo has removed that layer.
pub live selection: Run? = if @selected_id is some(id) { find(@layers, id) } else { none }

pub live reached: Run? = @selection.map(run => offered_steps.reach_down(run, @reach))

pub fn select(id: Int) {
  if @selected_id == id { return }
  @selected_id = id
  set_reach(1)
}

pub fn open_form(take form: Form) { @form = form }

pub fn close_form() { @form = none }

// This is the only way to change the subject, and a form lasts no longer than the subject that it
// was opened over.
fn close_form_and_show(take subject: Subject) {
  close_form()
  @subject = subject
}

pub fn choose_scene(scene: Scene) {
  if scene != @session.scene { start_over(Session(scene, 1)) }
}

pub live next_variation = @session.scene.variation_after(@session.variation)

pub fn repaint() {
  if @next_variation is some(variation) { start_over(Session(@session.scene, variation)) }
}

// Undo brings the earlier work back, as it does after a step.
fn start_over(take fresh: Session) {
  @history.record(@session)
  take_up(fresh)
}

// Undo goes back through the steps of work from an address, and no further.
pub fn open(take opened: Session) {
  @history.clear()
  for count in 0..opened.changes.size { @history.record(opened.back_to(count)) }
  take_up(opened)
}

// All other work comes in here, whether from an address, another scene or Repaint.
fn take_up(take other: Session) {
  @session = other
  @times_opened += 1
  @selected_id = none
  show_last_step()
  if @session.changes.is_empty() { preview_example() }
}

fn preview_example() {
  name = @session.scene.example else return
  example = all_layers(@layers).first_where(layer => layer.name == name)?.id
  run = find(@layers, example else panic("a scene has its example")) else panic("it was just found")
  preview_merge(offered_steps.reach_down(run, 1))
}

// The selection follows, so that the outline shows which layers the merge takes in.
pub fn preview_merge(run: Run) {
  @selected_id = run.members(@layers).last()?.id
  @reach = run.size() - 1
  preview(:merge(run))
}

pub fn set_reach(count: Size) {
  @reach = count
  if @subject is :preview(_) | :refusal(_, _) { show_last_step() }
}

pub fn preview(step: Step) { close_form_and_show(subject_for(step)) }

// A step that would do nothing has no preview, and ends any that was showing.
fn subject_for(step: Step) -> Subject {
  if step.obstacle(@layers) is some(obstacle) { return :refusal(step, obstacle) }
  if try_step(@picture, step) is some(change) { :preview(change) } else { :last_step }
}

pub fn is_previewing(step: Step) -> Bool { @subject is :preview(change) and change.step == step }

// Returns to today from whatever is shown: a preview, a refusal, an earlier step or Since the
// start. Each change to the work ends here, so that no preview or form outlives its picture.
pub fn show_last_step() { close_form_and_show(:last_step) }

pub fn toggle_since_start() {
  close_form_and_show(if @subject == :since_start { :last_step } else { :since_start })
}

pub fn show_earlier_step(index: Size) { close_form_and_show(:earlier(index)) }

pub fn apply_preview() {
  if @subject is :preview(change) { apply(copy change.step) }
}

pub fn apply(step: Step) {
  next = @session.after(step) else return
  @history.record(@session)
  @session = next
  if @session.last_change()?.made_id() is some(id) { select(id) }
  show_last_step()
}

pub fn set(id: Int, setting: Setting) {
  if find(@layers, id) is some(run) { apply(:set(run, setting)) }
}

pub fn undo() {
  was_selected = selected_identity()
  if @history.undo(edit @session) { after_undo_or_redo(was_selected) }
}

pub fn redo() {
  was_selected = selected_identity()
  if @history.redo(edit @session) { after_undo_or_redo(was_selected) }
}

// At another point in the history, the selected id may belong to some other layer.
fn after_undo_or_redo(was_selected: LayerIdentity?) {
  if selected_identity() != was_selected { @selected_id = none }
  show_last_step()
}

// Ids repeat from one scene or variation to the next, but within one, a single step never passes an
// id to another layer. A name would be no guide, since names change and repeat.
data LayerIdentity { scene: Scene, variation: Int, id: Int }

fn selected_identity() -> LayerIdentity? {
  id = (try @selection).members(@layers)[0].id
  LayerIdentity { scene: @session.scene, variation: @session.variation, id }
}
