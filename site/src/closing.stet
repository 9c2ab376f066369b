// The second half of a double click or tap mustn't reach what a dialog was covering.
import browser
import page

const longest_gap_ms = 500.0
const farthest_pixels = 30.0

data Click { x: F64, y: F64, ms: F64 }

// The latest click or tap on a dialog. Once no dialog is open, it's the one that closed it.
var closing_click: Click? = none

var was_last_press_a_repeat = false

// Whether a press begins too soon after the click that closed a dialog, and too near to it.
pub fn is_repeat(event: PointerEvent) -> Bool {
  first = @closing_click else return false
  (dx, dy) = (event.client_x - first.x, event.client_y - first.y)
  event.time_stamp - first.ms <= longest_gap_ms and (dx * dx + dy * dy).sqrt() <= farthest_pixels
}

pub fn press(event: PointerEvent) { @was_last_press_a_repeat = is_repeat(event) }

// This comes just before the click, while the dialog is still there.
pub fn lift(event: PointerEvent) {
  if has_dialog() {
    @closing_click = Click { x: event.client_x, y: event.client_y, ms: event.time_stamp }
  }
}

// These capture their events, so they hear them before any control or dialog does.
pub fn listen() {
  // A mousedown moves the focus, and a marker that has the focus picks out its outbreak.
  window.on_mousedown(event => drop_if_repeat(event), capture: true)
  window.on_click(event => drop_if_repeat(event), capture: true)

  // If a key closes the dialog, then the click before it didn't.
  window.on_keydown(_ => if has_dialog() { @closing_click = none }, capture: true)
}

// A dialog that has opened since works at once.
fn drop_if_repeat(event: MouseEvent) {
  is_by_key = event.detail == 0
  if is_by_key or has_dialog() or not @was_last_press_a_repeat { return }
  event.prevent_default()
  event.stop_propagation()
}

fn has_dialog() -> Bool { page.exists("dialog[open]") }
