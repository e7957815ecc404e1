// The usual keys for Undo and Redo, which both screens have.
import widgets/shortcuts { Command }

pub type Direction = back | forward

pub fn direction_of(event: KeyEvent) -> Direction? {
  commands = [
    Command { id: Direction.back, label: "Undo", keys: "mod+z" },
    Command { id: Direction.forward, label: "Redo", keys: "mod+shift+z" },
    Command { id: Direction.forward, label: "Redo", keys: "mod+y" },
  ]

  var listener = shortcuts.Listener()
  listener.press(event, commands)
}
