// Saves each change, and keeps the earlier versions for Undo.
part of store

const undo_steps = 100

// `description` finishes a sentence such as "Undid reopening the parcel."
data Step { description: Text = "", is_typing: Bool = false }

data Version { workspace: Workspace, made_by: Step }

var history = undo.History<Version>.new(undo_steps)
var last_step = Step {}

pub live can_undo = @history.can_undo()
pub live can_redo = @history.can_redo()

// Her address is saved at each key, so a stretch of changes that say `is_typing` is one step.
fn change<R: Owned>(
  description: Str,
  make_change: pure fn(edit Workspace) -> R fails Refusal,
  is_typing: Bool = false,
) -> R fails Refusal {
  (before, result) = @saved.change(it => {
    was = copy it
    (was, make_change(edit it))
  })

  is_still_typing = is_typing and @last_step.is_typing and @can_undo and not @can_redo
  if before != @saved.value and not is_still_typing {
    @history.record(Version { workspace: before, made_by: @last_step })
    @last_step = Step { description, is_typing }
  }

  result
}

pub fn undo_change() {
  var version = current_version()
  if not @history.undo(edit version) { return }
  toasts.show("Undid {@last_step.description}.")
  go_to(version)
}

pub fn redo_change() {
  var version = current_version()
  if not @history.redo(edit version) { return }
  toasts.show("Redid {version.made_by.description}.")
  go_to(version)
}

fn current_version() -> Version {
  @saved.read_again()
  Version { workspace: @saved.value, made_by: @last_step }
}

fn go_to(version: Version) {
  // After a failed save this tab doesn't hear of others, and `set` would erase what they've saved.
  @saved.change(it => it = version.workspace)
  @last_step = version.made_by
}
