// What the player's pointer and keys do to the field.
import shading { Vec2, vec2 }
import extra/gestures { Motion, Pointers }
import ./closing
import ./crops { Crop }
import ./current
import ./draw/reticle { Aim, Sights }
import ./game
import ./stroke { Stroke }

pub type Tool = seeds(Crop) | lens

// What the pointer is on.
pub type Surface = ground | marker

// The pixel that's aimed at, by the pointer or by the arrow keys, whichever moved last. The pointer
// is `away` while it's on a bar or outside the window.
type Cursor = away | on_ground(Vec2) | on_marker(Vec2) | by_keys(Vec2)

// What's being moved by the pointers that are down.
type Grip = tool | camera | nothing

pub var tool = Tool.seeds(:grass)

var pointers = Pointers.new()
var cursor = Cursor.away
var grip = Grip.nothing
var stroke = Stroke()

pub fn choose(chosen: Tool) {
  // A crop that's chosen in the middle of a drag mustn't fill in the ground behind the hand.
  if chosen != @tool { @stroke.leave_gap() }
  @tool = chosen
  if chosen != :lens { game.end_study() }
}

pub fn sights() -> Sights? {
  (:on_ground(aimed) | :by_keys(aimed)) = @cursor else return none
  at = game.camera.place_under(aimed)
  match @tool {
    :seeds(crop) => Sights.ring(Aim { at, crop, has_leaves: current.world.pasture.in_basket > 0 })
    :lens => Sights.cross(at)
  }
}

// The keys take up the aim from the pointer, or else from the middle of the view.
fn aimed_pixel() -> Vec2 {
  match @cursor {
    :away => game.camera.middle()
    :on_ground(at) | :on_marker(at) | :by_keys(at) => at
  }
}

// Moves the aim by one cell, in a direction on the screen.
pub fn nudge(direction: Vec2) {
  place = game.camera.place_beside(aimed_pixel(), direction)
  game.bring_into_view(place)
  @cursor = :by_keys(game.camera.pixel_of(place))
}

// This is a planting of its own, even in the middle of a drag.
pub fn use_at_aim() {
  if @cursor is :on_marker(_) { return }
  @stroke = Stroke()
  use_tool(aimed_pixel())
  @stroke.end_planting()
}

// Two fingers or another button move the camera. The last finger of a pinch plants nothing, and a
// press that's on a marker, or repeats the click that closed a dialog, counts only in a pinch.
pub fn press(event: PointerEvent, surface: Surface) {
  @pointers.press(in_window(event))
  reaches_ground = surface == :ground and not closing.is_repeat(event)
  @grip = grip_of(@pointers.count(), event.button, reaches_ground)
  point(event, surface)
  @stroke = Stroke()
}

table grip_of(pointer_count: Int, button: Int, reaches_ground: Bool) -> Grip {
  1 | 0 | true  => :tool
  1 | _ | false => :nothing
  _ | _ | _     => :camera
}

pub fn move(event: PointerEvent, surface: Surface) {
  point(event, surface)
  motion = @pointers.move(in_window(event)) else return
  match @grip {
    :tool => if @tool == :lens { pan(motion) } else { sow_along(motion) }
    :camera => pan(motion)
    :nothing => {}
  }
}

// A marker or a dialog may come or go under a resting pointer. That leaves the keys their aim.
pub fn enter(event: PointerEvent, surface: Surface) {
  if @cursor is not :by_keys(_) { point(event, surface) }
}

fn point(event: PointerEvent, surface: Surface) {
  at = pixel(event.client_x, event.client_y)
  @cursor = if surface == :ground { :on_ground(at) } else { :on_marker(at) }
}

pub fn lift(event: PointerEvent) {
  is_tap = @pointers.lift(in_window(event))
  if is_tap and @grip == :tool { use_tool(pixel(event.client_x, event.client_y)) }
}

pub fn cancel(event: PointerEvent) { @pointers.cancel(event) }

// Whatever is held down does nothing more until it's pressed again.
pub fn let_go() { @pointers = Pointers.new() }

pub fn leave() { @cursor = :away }

pub fn turn_wheel(event: PointerEvent) { pan(gestures.wheel(in_window(event), always_zooms: true)) }

fn pan(motion: Motion) {
  to = pixel(motion.x, motion.y)
  game.drag_camera(to - pixel(motion.dx, motion.dy), to, F32(motion.scale))
}

fn sow_along(motion: Motion) {
  use_tool(pixel(motion.x - motion.dx, motion.y - motion.dy))
  use_tool(pixel(motion.x, motion.y))
}

fn use_tool(at_pixel: Vec2) {
  place = game.camera.place_under(at_pixel)
  match @tool {
    :seeds(crop) => for patch in @stroke.extend(place, crop) {
      if current.plant(crop, patch, @stroke.planting) { @stroke.take_root() }
    }
    :lens => game.begin_study(place)
  }
}

// An event's own x and y are from the corner of its handler's element, which may be a marker.
fn in_window(event: PointerEvent) -> PointerEvent {
  PointerEvent { ..event, x: event.client_x, y: event.client_y }
}

fn pixel(x: F64, y: F64) -> Vec2 { vec2(F32(x), F32(y)) }
