// Everything that a key can do. The buttons and the guide's list of keys use the same commands.
import widgets/dialog
import widgets/shortcuts
import ./game
import ./hand

pub table Command | label: Str      | keys: Str {
  grass           | "Plant grass"   | "1"
  clover          | "Plant clover"  | "2"
  aloe            | "Plant aloe"    | "3"
  lens            | "Use the lens"  | "4"
  pause           | "Pause"         | "p"
  hurry           | "Fast forward"  | "f"
  start_over      | "Start over"    | "r"
  journal         | "Field journal" | "j"
  guide           | "How to play"   | "?"
}

pub type Notes = journal | guide

// The world waits while any notes are open.
pub var open_notes: Notes? = none

pub live all = Command.all.map(id => shortcuts.Command { id, label: id.label, keys: id.keys })
var listener = shortcuts.Listener()

pub fn press(event: KeyEvent) {
  if @listener.press(event, @all) is some(command) and not event.repeat { run(command) }
}

pub fn run(command: Command) {
  match command {
    :grass => hand.choose(:seeds(:grass))
    :clover => hand.choose(:seeds(:clover))
    :aloe => hand.choose(:seeds(:aloe))
    :lens => hand.choose(:lens)
    :pause => game.toggle_pace(:paused)
    :hurry => game.toggle_pace(:fast)
    :start_over => ask_to_start_over()
    :journal => @open_notes = :journal
    :guide => @open_notes = :guide
  }
}

pub fn close_notes() { @open_notes = none }

action ask_to_start_over() {
  skip if running

  detail = "You'll get a bare, unscarred field and an empty journal."
  if await dialog.confirm("Start over?", detail: detail, accept: "New field") { game.start_over() }
}
