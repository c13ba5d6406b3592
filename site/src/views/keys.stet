// The keyboard's shortcuts.
import widgets/shortcuts { Command }
import ../rules/study { Verdict }
import ../state/commands
import ../state/desk
import ../state/screens

pub type Action = give(Verdict) | postpone | undo | redo

pub table key_for(verdict: Verdict) -> shortcuts.Keys {
  :related   => "r"
  :borrowed  => "b"
  :unrelated => "u"
}

var listener = shortcuts.Listener()

const everywhere: List<Command<Action>> = [
  Command { id: :undo, label: "Undo", keys: "mod+z" },
  Command { id: :redo, label: "Redo", keys: "mod+shift+z" },
]

const while_judging: List<Command<Action>> = [
  Command { id: :give(:related), label: "Related", keys: key_for(:related) },
  Command { id: :give(:borrowed), label: "Borrowed", keys: key_for(:borrowed) },
  Command { id: :give(:unrelated), label: "Unrelated", keys: key_for(:unrelated) },
  Command { id: :postpone, label: "Later", keys: "l" },
]

pub const all: List<Command<Action>> = while_judging + everywhere

live available = if screens.showing == :judging { all } else { everywhere }

// A key that's held down would rule on pairs that nobody has read.
pub fn press(key: KeyEvent) {
  if key.repeat { return }
  match @listener.press(key, @available) else return {
    :give(verdict) => desk.give(verdict)
    :postpone => desk.postpone()
    :undo => commands.undo()
    :redo => commands.redo()
  }
}
