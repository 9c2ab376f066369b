// The second half of a double click or tap mustn't reach what a dialog was covering. Such a repeat
// is held back in two places. A control acts on a `mousedown` or a `click`, so those are dropped
// here. The basin acts on the pointer's own events, which can't be dropped, since a repeat may
// still be one finger of a pinch. So basin.stet hears it, asks `is_repeat`, and gives it no grip.
import browser
import page

const longest_gap_ms = 500.0
const farthest_pixels = 30.0

data Click { x: F64, y: F64, ms: F64 }

// The latest click or tap on a dialog. Once no dialog is open, it's the one that closed it.
var closing_click: Click? = none

// A press is judged as it lands, since its click may come much later.
var was_last_press_a_repeat = false

// This goes round the dialogs and all that they can cover. It times a press by its own handlers,
// since only their events are on the page's clock.
pub view RepeatGuard(children: view()) {
  <div
    on.mount={listen()}
    on.pointerdown={@was_last_press_a_repeat = is_repeat(event)}
    on.pointerup={note_closing_click(event)}
  >
    children()
  </div>
}

// Whether a press begins too soon after the click that closed a dialog, and too near to it.
pub fn is_repeat(event: PointerEvent) -> Bool {
  first = @closing_click else return false
  (dx, dy) = (event.client_x - first.x, event.client_y - first.y)
  event.time_stamp - first.ms <= longest_gap_ms and (dx * dx + dy * dy).sqrt() <= farthest_pixels
}

// Enter and Space click a button too. No press comes before such a click, and it has no count.
pub fn is_by_key(click_count: Int) -> Bool { click_count == 0 }

// This comes just before the click, while the dialog is still there.
fn note_closing_click(event: PointerEvent) {
  if has_dialog() {
    @closing_click = Click { x: event.client_x, y: event.client_y, ms: event.time_stamp }
  }
}

// These capture their events, so they hear them before any control or dialog does.
fn listen() {
  // A mousedown moves the focus, and a marker that has the focus picks out its outbreak.
  window.on_mousedown(event => drop_if_repeat(event), capture: true)
  window.on_click(event => drop_if_repeat(event), capture: true)

  // If a key closes the dialog, then the click before it didn't.
  window.on_keydown(_ => if has_dialog() { @closing_click = none }, capture: true)
}

// A dialog that has opened since works at once.
fn drop_if_repeat(event: MouseEvent) {
  if is_by_key(event.detail) or has_dialog() or not @was_last_press_a_repeat { return }
  event.prevent_default()
  event.stop_propagation()
}

fn has_dialog() -> Bool { page.exists("dialog[open]") }
