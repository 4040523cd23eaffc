// The buttons for build.stet's edits, which add, duplicate, rename and delete a layer, and the
// forms that two of them open.
import icons { Icon }
import widgets/dialog
import widgets/toasts
import ./build { Edit, makes_too_many, max_layers, place_to_add }
import ./entry { read_name, read_patch }
import ./raster
import ./run { Run }
import ./studio

const too_many = "That would make over {max_layers} layers, which is the limit."

pub view BuildControls() {
  live is_idle = studio.selection is none

  <div class="edits" role="group" aria-label="Edit the layers">
    <button id="add-layer" class="small" on.click={studio.open_form(:add)}>
      <Icon name={icons.plus}/>"Add layer"
    </button>
    <button class="small" disabled={@is_idle} on.click={duplicate()}>"Duplicate"</button>
    <button class="small" disabled={@is_idle} on.click={open_rename()}>"Rename"</button>
    <button class="small" disabled={@is_idle} on.click={delete()}>"Delete"</button>
  </div>
  if studio.form is some(form) {
    match form {
      :add => <AddForm on.close={studio.close_form()}/>
      :rename(run) => <RenameForm run={run} on.close={studio.close_form()}/>
    }
  }
}

fn open_rename() {
  if studio.selection is some(run) { studio.open_form(:rename(run)) }
}

fn duplicate() {
  run = studio.selection else return
  if makes_too_many(studio.layers, run, :duplicate) {
    return toasts.show("Can't duplicate. {too_many}", kind: :error, duration: 10s)
  }

  studio.apply(:build(run, :duplicate))
}

// With nothing selected the button is disabled, so the focus has to go somewhere else.
fn delete() {
  run = studio.selection else return
  studio.apply(:build(run, :delete))
  Window.focus("add-layer")
}

// The numbers are plain text fields, so that every refusal is in the page's own words.
view AddForm(on.close) {
  var color = "#3366cc", x = "0", y = "0", width = "{raster.width}", height = "{raster.height}"
  var problem = ""

  fn add() {
    patch = read_patch(@color, @x, @y, @width, @height) catch e {
      @problem = e.reason
      return
    }

    place = place_to_add(studio.layers, studio.selection)
    if makes_too_many(studio.layers, place, :add(patch)) {
      @problem = too_many
      return
    }

    studio.apply(:build(place, :add(patch)))
    on.close()
  }

  <EditDialog
    title="Add a layer"
    verb="Add"
    problem={@problem}
    on.accept={add()}
    on.close={on.close()}
  >
    <label>"Color" <input autocomplete="off" spellcheck="false" value={edit @color}/></label>
    <div class="rectangle">
      <label>"Left (x)" <input inputmode="numeric" value={edit @x}/></label>
      <label>"Top (y)" <input inputmode="numeric" value={edit @y}/></label>
      <label>"Width" <input inputmode="numeric" value={edit @width}/></label>
      <label>"Height" <input inputmode="numeric" value={edit @height}/></label>
    </div>
  </EditDialog>
}

view RenameForm(run: Run, on.close) {
  var typed: Text = run.members(studio.layers)[0].name
  var problem = ""

  fn rename() {
    name = read_name(@typed) catch e {
      @problem = e.reason
      return
    }

    studio.apply(:build(run, :rename(name)))
    on.close()
  }

  <EditDialog
    title="Rename the layer"
    verb="Save"
    problem={@problem}
    on.accept={rename()}
    on.close={on.close()}
  >
    <label>"Name" <input autocomplete="off" value={edit @typed}/></label>
  </EditDialog>
}

view EditDialog(title: Str, verb: Str, problem: Str, children: view(), on.accept, on.close) {
  <dialog.Dialog aria-label={title} on.close={on.close()}>
    <form on.submit={on.accept()}>
      <h2>{title}</h2>
      children()
      if not problem.is_empty() { <p class="alert danger" role="alert">{problem}</p> }
      <footer>
        <button type="button" class="ghost" on.click={on.close()}>"Cancel"</button>
        <button class="primary">{verb}</button>
      </footer>
    </form>
  </dialog.Dialog>
}
