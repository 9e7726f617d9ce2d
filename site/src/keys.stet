// The keyboard's shortcuts. The help lists them from here too.
import widgets/shortcuts { Command, Listener }
import ./play
import ./share
import ./sound
import ./stage

pub type Action =
  | pull_left
  | pull_right
  | undo
  | redo
  | start_over
  | hint
  | copy_position
  | switch_view
  | switch_sound

pub const commands: List<Command<Action>> = [
  Command { id: :pull_left, label: "Pull left", keys: "left" },
  Command { id: :pull_right, label: "Pull right", keys: "right" },
  Command { id: :undo, label: "Undo", keys: "z" },
  Command { id: :redo, label: "Redo", keys: "y" },
  Command { id: :start_over, label: "Start over", keys: "s" },
  Command { id: :hint, label: "Hint", keys: "h" },
  Command { id: :copy_position, label: "Copy position", keys: "c" },
  Command { id: :switch_view, label: "View from above", keys: "v" },
  Command { id: :switch_sound, label: "Sound on or off", keys: "m" },
]

var listener = Listener()

// A key that's held down counts once, so that resting on an arrow doesn't run up the pulls.
pub fn press(event: KeyEvent) {
  action = @listener.press(event, commands) else return
  if event.repeat and action is not (:undo | :redo) { return }
  match action {
    :pull_left => play.pull(:left)
    :pull_right => play.pull(:right)
    :undo => play.undo()
    :redo => play.redo()
    :start_over => play.start_over()
    :hint => play.ask_for_hint()
    :copy_position => share.copy_position()
    :switch_view => stage.switch_view()
    :switch_sound => sound.switch()
  }
}
