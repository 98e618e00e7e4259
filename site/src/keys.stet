// The keyboard. The same list runs the keys and fills the help's sheet.
import widgets/shortcuts { Command }
import ./color { Color }
import ./game { Order }
import ./grid { Spot }

table Direction | x: Int | y: Int {
  left          | -1     | 0
  right         | 1      | 0
  up            | 0      | -1
  down          | 0      | 1
}

// Whether an order is given again and again while its key is held.
fn repeats(order: Order) -> Bool {
  order is :move_cursor(_) | :move_glance(_) | :turn(_) | :undo | :redo
}

const history_commands: List<Command<Order>> = [
  Command { id: :undo, label: "Undo", keys: "mod+z" },
  Command { id: :redo, label: "Redo", keys: "mod+shift+z" },
]

pub const commands: List<Command<Order>> = paint_commands()
  + arrow_commands()
  + [
    Command { id: :other_tile, label: "Cursor to the mixture's other tile", keys: "o" },
    Command { id: :turn(1), label: "Next glance", keys: "n" },
    Command { id: :turn(-1), label: "Previous glance", keys: "p" },
    Command { id: :copy_notes, label: "Paint in my notes", keys: "c" },
    Command { id: :lift, label: "Lift the glance off", keys: "l" },
    Command { id: :suppose, label: "Suppose that the glance belongs here", keys: "s" },
    Command { id: :read_on, label: "Read on, in a trial", keys: "r" },
    Command { id: :keep, label: "Keep the trial", keys: "k" },
    Command { id: :drop, label: "Drop the trial", keys: "d" },
    Command { id: :rule_out, label: "Rule out the trial's place", keys: "x" },
    Command { id: :toggle_mark, label: "Mark or unmark the glance's place", keys: "b" },
    Command { id: :clear_marks, label: "Clear the glance's marks", keys: "m" },
    Command { id: :hint, label: "Ask for a hint, or follow it", keys: "h" },
  ]
  + history_commands

fn paint_commands() -> List<Command<Order>> {
  paints = Color.all.map(color => Command {
    id: Order.paint(color),
    label: "Paint {color.name}",
    keys: "{Int(color) + 1}",
  })

  paints + [Command { id: :paint(none), label: "Erase", keys: "backspace" }]
}

fn arrow_commands() -> List<Command<Order>> {
  cursor = Direction.all.map(way => Command {
    id: Order.move_cursor(Spot { x: way.x, y: way.y }),
    label: "Cursor {way.name}",
    keys: "{way.name}",
  })

  glance = Direction.all.map(way => Command {
    id: Order.move_glance(Spot { x: way.x, y: way.y }),
    label: "Move the glance {way.name}",
    keys: "shift+{way.name}",
  })

  cursor + glance
}

var listener = shortcuts.Listener()

// A solved wall can't be spoiled by a stray key.
pub fn press(event: KeyEvent) {
  if game.is_asking { return }
  order =
    @listener.press(event, if game.is_solved { history_commands } else { commands }) else return
  if event.repeat and not repeats(order) { return }
  game.carry_out(order)
}
