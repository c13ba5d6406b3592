// The keyboard's shortcuts.
import widgets/shortcuts { Command }
import ../rules/study { Verdict }
import ../state/desk
import ../state/saved

type Action = give(Verdict) | postpone | undo | redo

pub table key_for(verdict: Verdict) -> shortcuts.Keys {
  :related   => "r"
  :borrowed  => "b"
  :unrelated => "u"
}

var listener = shortcuts.Listener()

live commands: List<Command<Action>> = Verdict.all.map(verdict => Command {
  id: Action.give(verdict),
  label: verdict.label,
  keys: key_for(verdict),
})
  + [
    Command { id: Action.postpone, label: "Later", keys: "l" },
    Command { id: Action.undo, label: "Undo", keys: "mod+z" },
    Command { id: Action.redo, label: "Redo", keys: "mod+shift+z" },
  ]

// A key that's held down would rule on pairs that nobody has read.
pub fn press(key: KeyEvent) {
  if key.repeat { return }
  match @listener.press(key, @commands) else return {
    :give(verdict) => desk.give(verdict)
    :postpone => desk.postpone()
    :undo => saved.undo()
    :redo => saved.redo()
  }
}
