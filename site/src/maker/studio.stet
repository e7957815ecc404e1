// The maker's work in progress.
import extra/undo
import ../rules/drawing { Drawing }
import ../rules/samples { Sample }

pub var drawing = Sample.cake.drawing()
pub var history = undo.History<Drawing>.new()

// Every change to the drawing comes through here, from something that the maker did.
pub fn redraw(changed: Drawing) {
  if changed == @drawing { return }
  @history.record(@drawing)
  @drawing = changed
}

pub fn go_back() { @history.undo(edit @drawing) }
pub fn go_forward() { @history.redo(edit @drawing) }
