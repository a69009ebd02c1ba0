// The shortcuts that work anywhere on the page.
import widgets/shortcuts { Command }
import ./studio

type Action = undo | redo | abandon_drag

var listener = shortcuts.Listener()

live commands = [
  Command { id: Action.undo, label: "Undo", keys: "mod+z" },
  Command { id: Action.redo, label: "Redo", keys: "mod+shift+z" },
  Command { id: Action.abandon_drag, label: "Abandon the drag", keys: "escape" },
]

pub fn press(event: KeyEvent) {
  chosen = @listener.press(event, @commands) else return
  match chosen {
    :undo => studio.undo()
    :redo => studio.redo()
    :abandon_drag => studio.drop_draft()
  }
}
