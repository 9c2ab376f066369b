// Draws the world, from the ground up.
import browser
import graphics { Frame }
import shading { Vec2, black }
import ../camera { Camera }
import ../world { World }
import ./flashes
import ./ground
import ./locusts
import ./plants
import ./rain
import ./reticle { Aim }
import ./scars
import ./stage { Stage }

// `between` is how far the picture is from the last tick to the next, from 0 to 1.
pub fn draw(
  canvas: HTMLCanvasElement,
  world: World,
  camera: Camera,
  between: F32,
  aim: Aim?,
  studied: Vec2?,
) {
  frame = Frame.new(canvas)
  stage = Stage {
    camera,
    blur: camera.frame().size.y / F32(frame.height),
    seconds: world.seconds(between),
    drought: world.season.drought(),
    rain: world.season.rain(),
  }

  stripped = scars.survey(world.history, stage.seconds)
  frame.render_to_screen(black, (edit pass) => {
    pass.camera = camera.frame()
    ground.draw(edit pass, stage, stripped)
    plants.draw(edit pass, stage, world.greenery)
    locusts.draw(edit pass, stage, world.population.insects, world.traces.all, between)
    flashes.draw(edit pass, stage, world.traces.all)
    if stage.rain > 0 { rain.draw(edit pass, stage) }
    if aim is some(ring) { reticle.draw(edit pass, stage, ring) }
    if studied is some(place) { reticle.draw_halo(edit pass, stage, place) }
  })
}
