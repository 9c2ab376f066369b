// What the player's pointer and keys do to the field.
import shading { Vec2, vec2 }
import extra/gestures { Motion, Pointers }
import ./crops { Crop }
import ./current
import ./draw/reticle { Aim, Sights }
import ./game
import ./stroke { Stroke }

pub type Tool = seeds(Crop) | lens

pub var tool = Tool.seeds(:grass)

var pointers = Pointers.new()
var hovered_pixel: Vec2? = none
var is_panning = false
var stroke = Stroke()

// Once a press has planted a leaf, the rest of its drag is part of the same planting.
var has_planted = false

pub fn choose(chosen: Tool) {
  // A crop that's chosen in the middle of a drag mustn't fill in the ground behind the hand.
  if chosen != @tool { @stroke = Stroke() }
  @tool = chosen
  if chosen != :lens { game.end_study() }
}

pub fn sights() -> Sights? {
  at = game.camera.place_under(try @hovered_pixel)
  match @tool {
    :seeds(crop) => Sights.ring(Aim { at, crop, has_leaves: current.world.pasture.in_basket > 0 })
    :lens => Sights.cross(at)
  }
}

// The keys take up the aim from the pointer, or else from the middle of the view.
fn aimed_pixel() -> Vec2 { @hovered_pixel else game.camera.middle() }

// Moves the aim by one cell, in a direction on the screen.
pub fn nudge(direction: Vec2) {
  place = game.camera.place_beside(aimed_pixel(), direction)
  game.bring_into_view(place)
  @hovered_pixel = game.camera.pixel_of(place)
}

// This is a planting of its own, even in the middle of a drag.
pub fn use_at_aim() {
  @stroke = Stroke()
  @has_planted = false
  use_tool(aimed_pixel())
  @has_planted = false
}

// Two fingers or another button move the camera. The last finger of a pinch plants nothing.
pub fn press(event: PointerEvent) {
  @pointers.press(event)
  @is_panning = event.button != 0 or @pointers.count() > 1
  @hovered_pixel = pixel(event.x, event.y)
  @stroke = Stroke()
  @has_planted = false
}

pub fn move(event: PointerEvent) {
  @hovered_pixel = pixel(event.x, event.y)
  motion = @pointers.move(event) else return
  if @is_panning or @tool == :lens { pan(motion) } else { sow_along(motion) }
}

pub fn lift(event: PointerEvent) {
  if @pointers.lift(event) and not @is_panning { use_tool(pixel(event.x, event.y)) }
}

pub fn cancel(event: PointerEvent) { @pointers.cancel(event) }

// Whatever is held down does nothing more until it's pressed again.
pub fn let_go() { @pointers = Pointers.new() }

pub fn leave() { @hovered_pixel = none }

pub fn turn_wheel(event: PointerEvent) { pan(gestures.wheel(event, always_zooms: true)) }

fn pan(motion: Motion) {
  to = pixel(motion.x, motion.y)
  game.drag_camera(to - pixel(motion.dx, motion.dy), to, F32(motion.scale))
}

fn sow_along(motion: Motion) {
  use_tool(pixel(motion.x - motion.dx, motion.y - motion.dy))
  use_tool(pixel(motion.x, motion.y))
}

fn use_tool(at_pixel: Vec2) {
  place = game.camera.place_under(at_pixel)
  match @tool {
    :seeds(crop) => for patch in @stroke.extend(place, crop) {
      if current.plant(crop, patch, @has_planted) { @has_planted = true }
    }
    :lens => game.begin_study(place)
  }
}

fn pixel(x: F64, y: F64) -> Vec2 { vec2(F32(x), F32(y)) }
