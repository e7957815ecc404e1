// The steps that Undo and Redo can take. They're saved with the drawing, since they're the only way
// back to one that a sample, a blank page or a smaller grid has replaced.
import json { Json }

const max_steps = 1000

// Both lists hold drawings as text, from the oldest to the newest.
pub data History { earlier: List<Text> = [], later: List<Text> = [] }

History is Json

pub fn History.can_undo(self) -> Bool { not @earlier.is_empty() }
pub fn History.can_redo(self) -> Bool { not @later.is_empty() }

spec fn History.around(self, shown: Text) -> [Text] { @earlier + [shown] + @later }

pub fn History.change(edit self, edit shown: Text, changed: Str) {
  claim shown == changed and @later.is_empty()

  // What was shown is one step back, and a step is only forgotten once there are a thousand.
  claim @earlier.size == min(old @earlier.size + 1, 1000)
  claim (old @earlier + [old shown]).ends_with(@earlier)

  @earlier.push(replace(edit shown, changed))
  @earlier.remove_range(0, max(@earlier.size - max_steps, 0))
  @later.clear()
}

// Undo and Redo each move one step along the drawings, and lose none of them.
pub fn History.undo(edit self, edit shown: Text) {
  claim @around(shown) == (old self).around(old shown)
  claim @earlier.size == max(old @earlier.size - 1, 0)

  if @earlier.pop() is some(previous) { @later.insert(0, replace(edit shown, previous)) }
}

pub fn History.redo(edit self, edit shown: Text) {
  claim @around(shown) == (old self).around(old shown)
  claim @later.size == max(old @later.size - 1, 0)

  if @can_redo() { @earlier.push(replace(edit shown, @later.remove(0))) }
}
