// The tool that's in the player's hand, and where it's aimed. basin.stet works it by the pointer,
// and commands.stet by the keys.
import shading { Vec2 }
import ./crops { Crop }
import ./current
import ./draw/reticle { Aim, Sights }
import ./game
import ./stroke { Stroke }

pub type Tool = seeds(Crop) | lens

// What the pointer is on.
pub type Surface = ground | marker

// The pixel that's aimed at, by the pointer or by the arrow keys, whichever moved last. The pointer
// is `away` while it's on a bar or outside the window.
type Cursor = away | on_ground(Vec2) | on_marker(Vec2) | by_keys(Vec2)

pub var tool = Tool.seeds(:grass)

var cursor = Cursor.away
var stroke = Stroke()

pub fn choose(chosen: Tool) {
  // A crop that's chosen in the middle of a drag mustn't fill in the ground behind the hand.
  if chosen != @tool { @stroke.leave_gap() }
  @tool = chosen
  if chosen != :lens { game.end_study() }
}

pub fn sights() -> Sights? {
  (:on_ground(aimed) | :by_keys(aimed)) = @cursor else return none
  at = game.camera.place_under(aimed)
  match @tool {
    :seeds(crop) => Sights.ring(Aim { at, crop, has_leaves: current.world.pasture.in_basket > 0 })
    :lens => Sights.cross(at)
  }
}

// The keys take up the aim from the pointer, or else from the middle of the view.
fn aimed_pixel() -> Vec2 {
  match @cursor {
    :away => game.camera.middle()
    :on_ground(at) | :on_marker(at) | :by_keys(at) => at
  }
}

// Moves the aim by one cell, in a direction on the screen.
pub fn nudge(direction: Vec2) {
  place = game.camera.place_beside(aimed_pixel(), direction)
  game.bring_into_view(place)
  @cursor = :by_keys(game.camera.pixel_of(place))
}

// This is a planting of its own, even in the middle of a drag.
pub fn use_at_aim() {
  if @cursor is :on_marker(_) { return }
  begin_stroke()
  use_tool(aimed_pixel())
  @stroke.end_planting()
}

pub fn point(surface: Surface, pixel: Vec2) {
  @cursor = if surface == :ground { :on_ground(pixel) } else { :on_marker(pixel) }
}

// A marker or a dialog may come or go under a resting pointer. That leaves the keys their aim.
pub fn enter(surface: Surface, pixel: Vec2) {
  if @cursor is not :by_keys(_) { point(surface, pixel) }
}

pub fn leave() { @cursor = :away }

// What's planted from here on is a new planting.
pub fn begin_stroke() { @stroke = Stroke() }

pub fn use_tool(pixel: Vec2) {
  place = game.camera.place_under(pixel)
  match @tool {
    :seeds(crop) => for patch in @stroke.extend(place, crop) {
      if current.plant(crop, patch, @stroke.planting) { @stroke.take_root() }
    }
    :lens => game.begin_study(place)
  }
}
