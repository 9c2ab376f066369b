// The page's state: the world, and how it's being watched. It's all kept on the CPU, so it
// outlasts the loss of a GPU.
import browser
import graphics
import shading { Vec2, vec2 }
import ./camera { Camera }
import ./crops { Crop }
import ./draw/reticle { Aim }
import ./draw/scene
import ./ticks
import ./world { World }

pub var world = World(1)
pub var camera = Camera()

// The part of a tick that has passed since the last whole one.
var between = 0.0

pub fn advance(seconds: F64) {
  @between += seconds * F64(ticks.per_second)
  while @between >= 1 {
    @world.step()
    @between -= 1
  }
}

// Once the player plants, the wind leaves the basket to them.
pub fn plant(crop: Crop, place: Vec2) {
  @world.is_wind_sowing = false
  @world.plant(crop, place)
}

pub fn toggle_wind() { @world.is_wind_sowing = not @world.is_wind_sowing }

pub fn drag_camera(from: Vec2, to: Vec2, factor: F32) { @camera.drag(from, to, factor) }

pub fn zoom_by(factor: F32) { @camera.zoom_by(factor) }

pub fn draw(canvas: HTMLCanvasElement, aim: Aim?) {
  graphics.resize_to_display(canvas)
  @camera.resize(vec2(F32(canvas.client_width), F32(canvas.client_height)))
  scene.draw(canvas, @world, @camera, F32(@between), aim)
}
