// Draws the world, from the ground up.
import browser
import graphics { Frame, RenderPass }
import shading { Vec2, black }
import ../barrens { Barrens }
import ../camera { Camera }
import ../history { History }
import ../world { World }
import ./flashes
import ./ground
import ./locusts
import ./plants
import ./rain
import ./reticle { Sights }
import ./scars
import ./stage { Stage }

// What the player is pointing at: where they'd use their tool, an insect, or an outbreak by its
// number.
pub data Highlights { sights: Sights?, insect_at: Vec2?, outbreak: Int? }

// `between` is how far the picture is from the last tick to the next, from 0 to 1.
pub fn draw(
  canvas: HTMLCanvasElement,
  world: World,
  camera: Camera,
  between: F32,
  highlights: Highlights,
) {
  frame = Frame.new(canvas)
  stage = Stage {
    camera,
    blur: camera.frame().size.y / F32(frame.height),
    seconds: world.seconds(between),
    drought: world.season.drought(),
    rain: world.season.rain(),
  }

  frame.render_to_screen(black, (edit pass) => {
    pass.camera = camera.frame()
    draw_land(edit pass, stage, world.history, world.barrens, highlights.outbreak)
    plants.draw(edit pass, stage, world.greenery)
    locusts.draw(edit pass, stage, world.population.insects, world.traces.all, between)
    flashes.draw(edit pass, stage, world.traces.all)
    if stage.rain > 0 { rain.draw(edit pass, stage) }
    if highlights.sights is some(sights) { reticle.draw(edit pass, stage, sights, world.barrens) }
    if highlights.insect_at is some(place) { reticle.draw_halo(edit pass, stage, place) }
  })
}

fn draw_land(
  edit pass: RenderPass,
  stage: Stage,
  history: History,
  barrens: Barrens,
  outbreak: Int?,
) {
  ground.draw(edit pass, stage, scars.survey(history.wear, history.tracks, barrens, stage.seconds))
  if outbreak is some(number) {
    footprint = scars.survey(history.footprints[number - 1], history.tracks, barrens, stage.seconds)
    scars.draw_footprint(edit pass, stage, footprint)
  }
}
