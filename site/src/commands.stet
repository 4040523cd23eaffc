// The keyboard shortcuts. The keys and the help's list both come from here.
import widgets/shortcuts { Command }
import ./studio

pub type Action = undo | redo | merge | group | apply | cancel | help

pub const help_key = "?"

pub const commands: List<Command<Action>> = [
  Command { id: :merge, label: "Preview merging the selection", keys: "mod+e" },
  Command { id: :group, label: "Preview grouping it privately", keys: "mod+g" },
  Command { id: :apply, label: "Apply the preview", keys: "mod+enter" },
  Command { id: :cancel, label: "Cancel the preview, or return to today", keys: "escape" },
  Command { id: :undo, label: "Undo", keys: "mod+z" },
  Command { id: :redo, label: "Redo", keys: "mod+shift+z" },
  Command { id: :help, label: "Open this help", keys: help_key },
]

pub var is_help_open = false

pub fn close_help() { @is_help_open = false }

pub fn run(action: Action) {
  match action {
    :undo => studio.undo()
    :redo => studio.redo()
    :merge => preview_merge()
    :group => if studio.reached is some(run) { studio.preview(:group(run, :private)) }
    :apply => studio.apply_preview()
    :cancel => studio.show_last_step()
    :help => @is_help_open = true
  }
}

// One layer of paint has nothing to merge with, but one group can be flattened.
fn preview_merge() {
  run = studio.reached else return
  if run.size() > 1 or run.members(studio.layers)[0].is_group() { studio.preview(:merge(run)) }
}
