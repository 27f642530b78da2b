// The page's keyboard shortcuts.
import widgets/shortcuts { Command }

pub type Shortcut = undo | redo | play_or_pause | one_throw

pub const commands: List<Command<Shortcut>> = [
  Command { id: :undo, label: "Undo", keys: "mod+z" },
  Command { id: :redo, label: "Redo", keys: "mod+shift+z" },
  Command { id: :play_or_pause, label: "Weave or pause", keys: "p" },
  Command { id: :one_throw, label: "One throw", keys: "n" },
]

// This is for a text field, whose keys the page's listener leaves alone.
pub fn shortcut_for(event: KeyEvent) -> Shortcut? {
  keys = try shortcuts.keys_of(event)
  commands.first_where(command => command.keys == keys)?.id
}
