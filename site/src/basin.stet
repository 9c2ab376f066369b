// The basin on the page, and all that a press does there, from when it lands until it's lifted. It
// uses the tool that's in the hand, moves the camera, or picks out a marker's outbreak.
import browser
import shading { Vec2, vec2 }
import extra/gestures { Motion, Pointers }
import widgets/tooltips { Tooltips }
import ./closing
import ./commands
import ./current
import ./game
import ./hand { Surface }
import ./panels/markers { Marker }

// What's being moved by the pointers that are down.
type Grip = tool | camera | nothing

// What the latest press on a marker does if it ends in a click. A mouse's does nothing, since
// pointing has picked the outbreak out already.
type MarkerPress = by_mouse | tap_to_pick_out | tap_to_put_away

pub var screen: HTMLCanvasElement? = none

var pointers = Pointers.new()
var grip = Grip.nothing
var marker_press = MarkerPress.by_mouse

// An element with both `pointerdown` and `pointermove` keeps the pointer until it's lifted. So the
// canvas and each marker have their own, and a press stays on the surface where it began.
pub view Basin() {
  live outbreaks = current.world.history.outbreaks

  <div
    class="basin"
    on.pointerup={lift(event)}
    on.pointercancel={@pointers.cancel(event)}
    on.pointerleave={hand.leave()}
    on.wheel.prevent={pan(gestures.wheel(in_window(event), always_zooms: true))}
    on.contextmenu={event.prevent_default()}
  >
    <canvas
      role="img"
      aria-label="A desert basin, seen from above, where green locusts forage and yellow ones march."
      on.mount={@screen = element}
      on.pointerenter={hand.enter(:ground, pixel_under(event))}
      on.pointerdown={press(:ground, event)}
      on.pointermove={move(:ground, event)}
    ></canvas>
    for outbreak in @outbreaks {
      <Marker
        outbreak={outbreak}
        on.pointerenter={enter_marker(outbreak.number, event)}
        on.pointerdown={press_marker(outbreak.number, event)}
        on.pointermove={move(:marker, event)}
        on.click={click_marker(outbreak.number, event)}
        on.pointerleave={leave_marker(event)}
        on.focus={game.pick_out(outbreak.number)}
        on.blur={game.pick_out(none)}
      />
    }
    // In here, a marker's tooltip counts as part of the marker, for the wheel and for S.
    <Tooltips/>
  </div>
}

// Two fingers or another button move the camera. The last finger of a pinch plants nothing, and a
// press that's on a marker, or repeats the click that closed a dialog, counts only in a pinch.
fn press(surface: Surface, event: PointerEvent) {
  @pointers.press(in_window(event))
  reaches_ground = surface == :ground and not closing.is_repeat(event)
  @grip = grip_of(@pointers.count(), event.button, reaches_ground)
  hand.point(surface, pixel_under(event))
  hand.begin_stroke()
}

table grip_of(pointer_count: Int, button: Int, reaches_ground: Bool) -> Grip {
  1 | 0 | true  => :tool
  1 | _ | false => :nothing
  _ | _ | _     => :camera
}

fn move(surface: Surface, event: PointerEvent) {
  hand.point(surface, pixel_under(event))
  motion = @pointers.move(in_window(event)) else return
  match @grip {
    :tool => if hand.tool == :lens { pan(motion) } else { sow_along(motion) }
    :camera => pan(motion)
    :nothing => {}
  }
}

fn lift(event: PointerEvent) {
  is_tap = @pointers.lift(in_window(event))
  if is_tap and @grip == :tool { hand.use_tool(pixel_under(event)) }
}

// A dialog stops new presses from reaching the field, but not one that's already held. So that one
// does nothing more until it's pressed again.
task let_go_to_wait {
  run while commands.is_waiting

  @pointers = Pointers.new()
}

// A mouse picks out a marker's outbreak while it points at it. A finger can't point, so each tap
// picks the outbreak out or puts it away.
fn enter_marker(outbreak: Int, event: PointerEvent) {
  hand.enter(:marker, pixel_under(event))
  if not event.touch { game.pick_out(outbreak) }
}

fn leave_marker(event: PointerEvent) {
  if not event.touch { game.pick_out(none) }
}

// A tap gives the marker the focus before its click comes, which picks the outbreak out. So what
// the tap is to do is settled as the finger lands.
fn press_marker(outbreak: Int, event: PointerEvent) {
  press(:marker, event)
  @marker_press = marker_press_of(event.touch, game.picked_out == outbreak)
}

table marker_press_of(is_finger: Bool, is_picked_out: Bool) -> MarkerPress {
  false | _     => :by_mouse
  true  | false => :tap_to_pick_out
  true  | true  => :tap_to_put_away
}

fn click_marker(outbreak: Int, event: PointerEvent) {
  if closing.is_by_key(event.click_count) { return }
  match @marker_press {
    :by_mouse => {}
    :tap_to_pick_out => game.pick_out(outbreak)
    :tap_to_put_away => game.pick_out(none)
  }
}

fn pan(motion: Motion) {
  to = pixel(motion.x, motion.y)
  game.drag_camera(to - pixel(motion.dx, motion.dy), to, F32(motion.scale))
}

fn sow_along(motion: Motion) {
  hand.use_tool(pixel(motion.x - motion.dx, motion.y - motion.dy))
  hand.use_tool(pixel(motion.x, motion.y))
}

// An event's own x and y are from the corner of its handler's element, which may be a marker.
fn in_window(event: PointerEvent) -> PointerEvent {
  PointerEvent { ..event, x: event.client_x, y: event.client_y }
}

fn pixel_under(event: PointerEvent) -> Vec2 { pixel(event.client_x, event.client_y) }

fn pixel(x: F64, y: F64) -> Vec2 { vec2(F32(x), F32(y)) }
