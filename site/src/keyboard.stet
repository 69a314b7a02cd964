// The whole game can be played by keys.
import extra/gestures
import widgets/shortcuts
import ./commands { Command, is_possible, perform }
import ./rules/vector { Vector }
import ./viewport
import ./workshop

var listener = shortcuts.Listener()

pub fn shortcuts_for(commands: [Command]) -> List<shortcuts.Command<Command>> {
  commands.map(command => shortcuts.Command {
    id: command,
    label: command.label,
    keys: command.keys,
  })
}

pub fn press(event: KeyEvent) {
  is_plain = not (event.alt or event.ctrl or event.meta)
  if is_plain and workshop.selected is not none and arrow(event.key) is some(direction) {
    event.prevent_default()
    workshop.nudge(direction * (if event.shift { 10.0 } else { 1.0 }))
    viewport.reveal_selected()
  } else if is_plain and event.key == "Backspace" {
    perform(:remove)
  } else if not event.repeat {
    perform(@listener.press(event, shortcuts_for(Command.all.filter(is_possible))) else return)

    // If the focus stayed on the hills' tabs, the arrows would change hills and not move the piece.
    if workshop.selected is not none { Window.focus("hillside") }
  }
}

// The hillside's own keys pan and zoom it, but the arrows go to a selected piece first.
pub fn look_around(event: KeyEvent) {
  if workshop.selected is not none and arrow(event.key) is not none { return }
  motion = gestures.key(event, viewport.shown.size.x, viewport.shown.size.y) else return
  event.prevent_default()
  viewport.follow(motion)
}

table arrow(key: Str) -> Vector? {
  "ArrowLeft"  => Vector(-1.0, 0.0)
  "ArrowRight" => Vector(1.0, 0.0)
  "ArrowUp"    => Vector(0.0, -1.0)
  "ArrowDown"  => Vector(0.0, 1.0)
  else         => none
}
