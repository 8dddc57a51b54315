// The keyboard's shortcuts.
import widgets/shortcuts { Command }
import ./navigation
import ./projector
import ./session

pub type Shortcut = call_backward | call_forward | watch_again | move_on

pub const all_commands: List<Command<Shortcut>> = [
  Command { id: :call_backward, label: "Call it backward", keys: "left" },
  Command { id: :call_forward, label: "Call it forward", keys: "right" },
  Command { id: :watch_again, label: "Watch again", keys: "r" },
  Command { id: :move_on, label: "Next clip", keys: "n" },
]

var listener = shortcuts.Listener()

// A key that does nothing just now is left to the browser, so the arrows can move the scrubber.
live commands = all_commands.filter(command => applies(command.id))

fn applies(shortcut: Shortcut) -> Bool {
  game = navigation.playing?.game else return false
  match shortcut {
    :call_backward | :call_forward => session.can_call
    :watch_again => not projector.is_leading_in
    :move_on => game.answer is not none
  }
}

pub fn press(event: KeyEvent) {
  shortcut = @listener.press(event, @commands) else return
  match shortcut {
    // A key that's being held went down before this clip began.
    :call_backward | :call_forward if event.repeat => {}
    :call_backward => session.call(:backward)
    :call_forward => session.call(:forward)
    :watch_again => projector.play_from_start()
    :move_on => session.move_on()
  }
}
