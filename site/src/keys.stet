// The keyboard, with which the whole game can be played.
import widgets/shortcuts
import ./commands { Command }
import ./rules/geometry { Point }

const step = 4

pub const bindings: List<shortcuts.Command<Command>> = [
  bind("n", "Choose the next scrap or patch", :choose_next),
  bind("p", "Lay it on the bear, or put it back", :fetch_or_return),
  bind("left", "Move the scrap or the cut left", :nudge(Point(-step, 0))),
  bind("right", "Move it right", :nudge(Point(step, 0))),
  bind("up", "Move it up", :nudge(Point(0, -step))),
  bind("down", "Move it down", :nudge(Point(0, step))),
  bind("q", "Turn it left", :turn(-5)),
  bind("e", "Turn it right", :turn(5)),
  bind("t", "Pick up or put down the scissors", :toggle_scissors),
  bind("c", "Cut along the line", :cut),
  bind("s", "Sew it on", :sew),
  bind("u", "Unpick", :unpick),
  bind("h", "Hint", :hint),
  bind("escape", "Let go", :let_go),
  bind("mod+z", "Undo", :undo),
  bind("mod+shift+z", "Redo", :redo),
]

// The help describes these in one sentence.
const long_strides: List<shortcuts.Command<Command>> = [
  bind("shift+left", "Move far left", :nudge(Point(-6 * step, 0))),
  bind("shift+right", "Move far right", :nudge(Point(6 * step, 0))),
  bind("shift+up", "Move far up", :nudge(Point(0, -6 * step))),
  bind("shift+down", "Move far down", :nudge(Point(0, 6 * step))),
]

var listener = shortcuts.Listener()

fn bind(keys: shortcuts.Keys, label: Str, id: Command) -> shortcuts.Command<Command> {
  shortcuts.Command { id, label, keys }
}

pub fn press(event: KeyEvent) {
  usable = (bindings + long_strides).filter(binding => commands.is_available(binding.id))
  if @listener.press(event, usable) is some(command) { commands.run(command) }
}
