// The keyboard's shortcuts.
import widgets/shortcuts { Command }
import ../game/session { Order }

pub fn commands(hole_count: Size) -> List<Command<Order>> {
  covers = List.filled_by(hole_count, k => Command {
    id: Order.move(:toggle(k)),
    label: "Cover or open hole {k + 1}",
    keys: "{k + 1}",
  })

  covers + [
    Command { id: :move(:choose(-1)), label: "Choose the jet to the left", keys: "a" },
    Command { id: :move(:choose(1)), label: "Choose the jet to the right", keys: "d" },
    Command { id: :move(:lean(-1)), label: "Lean it left", keys: "left" },
    Command { id: :move(:lean(1)), label: "Lean it right", keys: "right" },
    Command { id: :move(:turn_chosen(-1)), label: "Narrow its valve", keys: "q" },
    Command { id: :move(:turn_chosen(1)), label: "Widen its valve", keys: "e" },
    Command { id: :move(:straighten), label: "Stand all the jets upright", keys: "up" },
    Command { id: :toggle_plumber, label: "Watch the plumber", keys: "w" },
    Command { id: :restart, label: "Start again", keys: "r" },
  ]
}
