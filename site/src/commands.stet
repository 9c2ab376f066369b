// Everything that a key can do. The buttons and the guide's list of keys use the same commands.
import shading { vec2 }
import widgets/dialog
import widgets/shortcuts
import ./current
import ./game
import ./hand

// A command that `repeats` goes on for as long as its key is held.
pub table Command | label: Str                     | keys: Str | repeats: Bool {
  grass           | "Plant grass"                  | "1"       | false
  clover          | "Plant clover"                 | "2"       | false
  aloe            | "Plant aloe"                   | "3"       | false
  lens            | "Use the lens"                 | "4"       | false
  left            | "Aim left"                     | "left"    | true
  right           | "Aim right"                    | "right"   | true
  up              | "Aim up"                       | "up"      | true
  down            | "Aim down"                     | "down"    | true
  use_tool        | "Sow there, or pick an insect" | "s"       | false
  undo            | "Undo"                         | "u"       | false
  pause           | "Pause"                        | "p"       | false
  hurry           | "Fast forward"                 | "f"       | false
  start_over      | "Start over"                   | "r"       | false
  journal         | "Field journal"                | "j"       | false
  guide           | "How to play"                  | "?"       | false
}

pub type Notes = journal | guide

pub var open_notes: Notes? = none

// The world waits while any notes or the result are open, or the player has a question to answer.
pub live is_waiting = @open_notes is not none or game.card is not none or ask_to_start_over.running

pub live all = Command.all.map(id => shortcuts.Command { id, label: id.label, keys: id.keys })
var listener = shortcuts.Listener()

pub fn press(event: KeyEvent) {
  command = @listener.press(event, @all) else return
  if command.repeats or not event.repeat { run(command) }
}

pub fn run(command: Command) {
  match command {
    :grass => hand.choose(:seeds(:grass))
    :clover => hand.choose(:seeds(:clover))
    :aloe => hand.choose(:seeds(:aloe))
    :lens => hand.choose(:lens)
    :left => hand.nudge(vec2(-1, 0))
    :right => hand.nudge(vec2(1, 0))
    :up => hand.nudge(vec2(0, -1))
    :down => hand.nudge(vec2(0, 1))
    :use_tool => hand.use_at_aim()
    :undo => current.undo()
    :pause => game.toggle_pace(:paused)
    :hurry => game.toggle_pace(:fast)
    :start_over => ask_to_start_over()
    :journal => @open_notes = :journal
    :guide => @open_notes = :guide
  }
}

pub fn close_notes() { @open_notes = none }

action ask_to_start_over() {
  skip if running

  detail = "You'll get a bare, unscarred field and an empty journal."
  if await dialog.confirm("Start over?", detail: detail, accept: "New field") { game.start_over() }
}
