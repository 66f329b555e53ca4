// The keyboard's shortcuts.
import widgets/shortcuts { Command }
import ./dialogs
import ./rules/network { Segment }
import ./scene
import ./store

pub type Shortcut = log_reading | log_repair | undo | redo | help

pub live commands: List<Command<Shortcut>> = [
  Command { id: :log_reading, label: "Log a reading", keys: "l" },
  Command { id: :log_repair, label: "Log a repair", keys: "r" },
  Command { id: :undo, label: "Undo", keys: "mod+z" },
  Command { id: :redo, label: "Redo", keys: "mod+shift+z" },
  Command { id: :help, label: "How it works", keys: "?" },
]

pub live can_log = not scene.all.is_empty()

pub fn run(shortcut: Shortcut) {
  match shortcut {
    :log_reading => if @can_log { dialogs.open(:reading(scene.selected?.point.id)) }
    :log_repair => if @can_log {
      dialogs.open(:repair(scene.selected.map(it => Segment.cable(it.point.id))))
    }
    :undo => if store.undo() { scene.select(none) }
    :redo => if store.redo() { scene.select(none) }
    :help => dialogs.open(:help)
  }
}
