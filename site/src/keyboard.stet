// The keys that play the game. The help sheet lists these same commands.
import widgets/shortcuts { Command }
import ./session/hinting
import ./session/play
import ./session/selection
import ./views/orders

pub type Action =
  | enter(Int)
  | move(down: i8, east: i8)
  | turn
  | orders
  | end_trial
  | pencil
  | erase
  | hint
  | undo
  | redo

pub const listed_commands: List<Command<Action>> = [
  Command { id: :turn, label: "Turn to the cross street", keys: "t" },
  Command { id: :orders, label: "Open or close the worksheet", keys: "o" },
  Command { id: :end_trial, label: "End a trial", keys: "escape" },
  Command { id: :pencil, label: "Pencil on or off", keys: "p" },
  Command { id: :erase, label: "Erase", keys: "backspace" },
  Command { id: :hint, label: "Hint", keys: "h" },
  Command { id: :undo, label: "Undo", keys: "mod+z" },
  Command { id: :redo, label: "Redo", keys: "mod+shift+z" },
]

const other_commands: List<Command<Action>> = [
  Command { id: :move(-1, 0), label: "North", keys: "up" },
  Command { id: :move(1, 0), label: "South", keys: "down" },
  Command { id: :move(0, -1), label: "West", keys: "left" },
  Command { id: :move(0, 1), label: "East", keys: "right" },
  Command { id: :erase, label: "Erase", keys: "delete" },
  Command { id: :redo, label: "Redo", keys: "mod+y" },
]

var listener = shortcuts.Listener()

pub fn press(event: KeyEvent) {
  chosen = action_for(event) else return

  // A number in pencil, O, P and T each undo themselves, so a held key would make them flicker.
  may_repeat = chosen is :move(_, _) | :undo | :redo
  if event.repeat and not may_repeat { return }
  match chosen {
    :enter(value) => play.enter(value)
    :move(down, east) => selection.move(down, east)
    :turn => selection.turn_to(selection.cursor.cross_street())
    :orders => orders.toggle()
    :end_trial => orders.leave_trial()
    :pencil => play.toggle_pencil()
    :erase => play.erase()
    :hint => hinting.ask()
    :undo => play.step_back()
    :redo => play.step_forward()
  }
}

fn action_for(event: KeyEvent) -> Action? {
  if event.key.to_int() is some(digit) and not (event.ctrl or event.meta or event.alt) {
    return :enter(digit)
  }

  @listener.press(event, listed_commands + other_commands)
}
