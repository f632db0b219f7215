// The keyboard.
import browser
import widgets/shortcuts { Command }
import ./aiming
import ./builder
import ./game
import ./rules/gesture { Gesture }
import ./rules/steering { Direction }

pub type Order = leap | steer(Direction) | gesture(Gesture) | lift | pause

pub const dance_commands: List<Command<Order>> = [
  Command { id: :leap, label: "Leap", keys: "space" },
  Command { id: :steer(:onward), label: "Aim further on", keys: "right" },
  Command { id: :steer(:back), label: "Aim further back", keys: "left" },
  Command { id: :steer(:far), label: "Aim at the far lane", keys: "up" },
  Command { id: :steer(:near), label: "Aim at the near lane", keys: "down" },
  Command { id: :gesture(:blink), label: "Blink", keys: "a" },
  Command { id: :gesture(:peer), label: "Peer", keys: "s" },
  Command { id: :gesture(:hesitate), label: "Hesitate", keys: "d" },
  Command { id: :lift, label: "Lift", keys: "f" },
  Command { id: :pause, label: "Pause", keys: "escape" },
]

type Travel = undo | redo

const builder_commands: List<Command<Travel>> = [
  Command { id: :undo, label: "Undo", keys: "mod+z" },
  Command { id: :redo, label: "Redo", keys: "mod+shift+z" },
  Command { id: :redo, label: "Redo", keys: "mod+y" },
]

var listener = shortcuts.Listener()

pub fn press(event: KeyEvent) {
  if game.phase == :building
      and @listener.press(in_latin(event), builder_commands) is some(travel) {
    return if travel == :undo { builder.undo() } else { builder.redo() }
  }

  if game.phase != :dancing or game.is_paused { return }
  order = @listener.press(in_latin(event), dance_commands) else return

  // A key that's held down has no rhythm of its own, so it only counts once.
  if not event.repeat { obey(order) }
}

// A key that types another alphabet's letter goes by its place on a US keyboard. Some alphabets'
// vowels are marks, in Unicode's terms.
pub fn in_latin(event: KeyEvent) -> KeyEvent {
  place = event.code.strip_prefix("Key") else return event
  is_foreign = RegExp(`^(?!\p{Script=Latin})[\p{Letter}\p{Mark}]`, "u").test(event.key)
  if is_foreign { KeyEvent { ..event, key: place.lower_ascii() } } else { event }
}

pub fn obey(order: Order) {
  match order {
    :leap => game.leap_to(aiming.aim)
    :steer(direction) => aiming.steer(direction)
    :gesture(gesture) => game.make_gesture(gesture)
    :lift => game.lift()
    :pause => game.pause()
  }
}
