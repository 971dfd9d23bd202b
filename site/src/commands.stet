// The keyboard shortcuts.
import widgets/shortcuts { Command }
import ./navigation { Overlay, Screen }
import ./state

pub type Intent = show(Screen) | open(Overlay) | undo | redo

pub const all: List<Command<Intent>> = [
  Command { id: :show(:coverage), label: "Go to Coverage", keys: "g c" },
  Command { id: :show(:board), label: "Go to the Board", keys: "g b" },
  Command { id: :show(:gaps), label: "Go to Gaps", keys: "g g" },
  Command { id: :show(:people), label: "Go to People", keys: "g p" },
  Command { id: :show(:setup), label: "Go to Setup", keys: "g s" },
  Command { id: :open(:adding), label: "Add a volunteer", keys: "n" },
  Command { id: :undo, label: "Undo", keys: "mod+z" },
  Command { id: :redo, label: "Redo", keys: "mod+shift+z" },
  Command { id: :open(:help), label: "Show this help", keys: "?" },
]

pub fn run(intent: Intent) {
  match intent {
    :show(screen) => navigation.show(screen)
    :open(overlay) => navigation.open(overlay)
    :undo => state.undo()
    :redo => state.redo()
  }
}
