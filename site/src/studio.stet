// The page's state. The views read it, and change it only through the functions here.
import extra/undo
import ./arrange { Setting }
import ./change { Change, try_step }
import ./comparison { Comparison }
import ./layer { Layer, all_layers }
import ./options
import ./run { Run, find }
import ./scene { Scene }
import ./session { Session }
import ./step { Step }

// What the stage compares. A preview is of a step that hasn't been taken, and a refusal is of one
// that can't be. An earlier step is given by its position in the session.
pub type Subject =
  | last_step
  | preview(Change)
  | refusal(Step, obstacle: Layer)
  | since_start
  | earlier(Size)

// Rename keeps the layer that it was opened for, and doesn't follow the selection.
pub type Form = add | rename(Run)

pub fn untouched() -> Session { Session(:lighthouse, 1) }

pub var session = untouched()

// Undo reaches every step that Steps lists.
pub var history = undo.History<Session>.new(max_steps: Size.max_items())
pub var subject = Subject.last_step
pub var selected_id: Int? = none
pub var form: Form? = none

// How many times other work has been taken up, from an address, another scene or Repaint.
pub var openings = 0

// How many layers beneath the selected one are taken in when it's merged or grouped.
pub var reach: Size = 1

// A preview never outlives its picture, so Apply does what the preview showed.
tested claim if @subject is :preview(shown) { shown.comparison.before == @session.picture }

// Nor does it outlive its selection, so Apply takes in no layer that the outline doesn't mark.
tested claim if @subject is :preview(shown) and shown.is_tidying() {
  @selection is some(selected) and options.steps_for(@layers, selected, @reach).has(shown.step)
}

// The same goes for a refusal, so it never names a layer that has since been shown.
tested claim if @subject is :refusal(step, obstacle) {
  @reached is some(run) and step == :merge(run) and step.obstacle(@layers) == obstacle
}

pub live picture = @session.picture
pub live layers = @picture.layers
pub live merges_down = options.merges_down(@picture)

pub live change: Change? = match @subject {
  :last_step => @session.last_change()
  :preview(change) => change
  :earlier(index) => @session.changes[index].value
  :refusal(_, _) | :since_start => none
}

pub live since_start = Comparison(@session.original(), @picture)

pub live comparison = if @subject is :refusal(_, _) {
  Comparison(@picture, @picture)
} else {
  @change?.evidence() else @since_start
}

pub live verdict = @change?.verdict() else @comparison.verdict()

// While the comparison is a second or last look, this says how, as in "with Storm switched on".
pub live supposing: Text? = match @change?.switched_on() else [] {
  [] => none
  [only] => "with {only} switched on"
  names => "with {names[..names.size - 1].join(", ")} and {names[names.size - 1]} switched on"
}

// The selected layer's place. It's none once a step or Undo has removed that layer.
pub live selection: Run? = if @selected_id is some(id) { find(@layers, id) } else { none }

pub live reached: Run? = @selection.map(run => options.reach_down(run, @reach))

pub fn select(id: Int) {
  if @selected_id == id { return }
  @selected_id = id
  set_reach(1)
}

pub fn open_form(take form: Form) { @form = form }

pub fn close_form() { @form = none }

pub fn choose_scene(scene: Scene) {
  if scene != @session.scene { start(Session(scene, 1)) }
}

pub live next_variation = @session.scene.variation_after(@session.variation)

pub fn repaint() {
  if @next_variation is some(variation) { start(Session(@session.scene, variation)) }
}

// Starting over is a step like any other, so Undo brings the earlier work back.
fn start(take fresh: Session) {
  @history.record(@session)
  @session = fresh
  @openings += 1
  show_example()
}

// Takes up the work from an address, with nothing else behind it or ahead of it.
pub fn open(take opened: Session) {
  @history.clear()
  for count in 0..opened.changes.size { @history.record(opened.back_to(count)) }
  @session = opened
  @openings += 1
  show_example()
}

// A scene that has steps shows the last of those instead.
fn show_example() {
  @selected_id = none
  look_at(:last_step)
  if not @session.changes.is_empty() { return }

  name = @session.scene.example else return
  example = all_layers(@layers).first_where(layer => layer.name == name)?.id
  run = find(@layers, example else panic("a scene has its example")) else panic("it was just found")
  preview_merge(options.reach_down(run, 1))
}

// The selection follows, so that the outline shows which layers the merge takes in.
pub fn preview_merge(run: Run) {
  @selected_id = run.members(@layers).last()?.id
  @reach = run.size() - 1
  preview(:merge(run))
}

pub fn set_reach(count: Size) {
  @reach = count
  if @subject is :preview(_) | :refusal(_, _) { end_preview() }
}

// A step that would do nothing has no preview, and ends any that was showing.
pub fn preview(step: Step) {
  if step.obstacle(@layers) is some(obstacle) { return look_at(:refusal(step, obstacle)) }
  look_at(if try_step(@picture, step) is some(change) { :preview(change) } else { :last_step })
}

pub fn is_previewing(step: Step) -> Bool { @subject is :preview(change) and change.step == step }

pub fn end_preview() { look_at(:last_step) }

pub fn toggle_since_start() {
  look_at(if @subject == :since_start { :last_step } else { :since_start })
}

pub fn look_back(index: Size) { look_at(:earlier(index)) }

pub fn apply_preview() {
  if @subject is :preview(change) { apply(copy change.step) }
}

pub fn apply(step: Step) {
  next = @session.after(step) else return
  @history.record(@session)
  @session = next
  if @session.last_change()?.made_id() is some(id) { select(id) }
  look_at(:last_step)
}

pub fn set(id: Int, setting: Setting) {
  if find(@layers, id) is some(run) { apply(:set(run, setting)) }
}

pub fn go_back() {
  was = selected_layer()
  if @history.undo(edit @session) { resume(was) }
}

pub fn go_forward() {
  was = selected_layer()
  if @history.redo(edit @session) { resume(was) }
}

// At another point in the history, the selected id may belong to some other layer.
fn resume(was: (Scene, Int, Int)?) {
  if selected_layer() != was { @selected_id = none }
  look_at(:last_step)
}

// Within a scene, one step never passes an id to another layer. A name would be no guide, since
// names change and repeat.
fn selected_layer() -> (Scene, Int, Int)? {
  @selection.map(run => (@session.scene, @session.variation, run.members(@layers)[0].id))
}

// Whatever changes the work ends by calling this, so no preview or form outlives its picture.
fn look_at(take subject: Subject) {
  @subject = subject
  close_form()
}
