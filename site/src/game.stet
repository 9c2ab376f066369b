// How the current world is being run and watched. Like the world, it's all kept on the CPU, so it
// outlasts the loss of a GPU.
import browser
import graphics
import shading { Vec2, vec2 }
import storage
import widgets/toasts
import ./best { Best }
import ./camera { Camera, Clearing }
import ./current
import ./draw/reticle { Sights }
import ./draw/scene
import ./score { Outcome, Score }
import ./season { Report }
import ./study { Study }
import ./ticks

const lens_zoom: F32 = 3.5

pub table Pace | rate: F64 {
  paused       | 0
  steady       | 1
  fast         | 4
}

pub var pace = Pace.steady
pub var camera = Camera()
pub var study: Study? = none

// The number of the outbreak whose ground is picked out, while the rest is dimmed.
pub var picked_out: Int? = none

pub data Card { outcome: Outcome, earlier_best: Score? }

// The result that's being shown. The world waits behind it.
pub var card: Card? = none

pub var own_best = Best()
live other_tabs = storage.watch(best.key, on.outside_change: @own_best.catch_up())

// The camera follows the studied insect until the player moves it.
var is_following = false

// The part of a tick that has passed since the last whole one.
var between = 0.0

pub fn advance(seconds: F64) {
  @between += seconds * @pace.rate * F64(ticks.per_second)
  while @between >= 1 and @card is none {
    step()
    @between -= 1
  }

  // The rest of the frame's ticks aren't owed to season 5.
  if @card is not none { @between = 0 }

  if @is_following and studied_place() is some(place) {
    @camera.glide(place, lens_zoom, F32(1 - (seconds * -3).exp()))
  }
}

fn step() {
  seasons_done = current.world.reports.size
  current.step()
  if edit @study is some(notes) { notes.step(current.world.population.insects) }
  report = current.world.reports.get(seasons_done) else return
  if report.number == score.seasons and current.world.outcome() is some(outcome) {
    @card = Card { outcome, earlier_best: @own_best.enter(outcome.score) }
  } else {
    announce(report)
  }
}

fn announce(report: Report) { toasts.show(report.headline(), duration: 10s) }

// The fourth season's toast has waited, since it would cover the card on a phone.
pub fn play_on() {
  @card = none
  announce(current.world.reports[score.seasons - 1])
}

pub fn toggle_pace(chosen: Pace) {
  @pace = if @pace == chosen { :steady } else { chosen }
}

pub fn start_over() {
  current.start_over()
  @card = none
  @picked_out = none
  end_study()
}

fn studied_place() -> Vec2? {
  notes = try @study
  if notes.is_gone { none } else { notes.insect.body.place(F32(@between)) }
}

pub fn begin_study(place: Vec2) {
  @study = Study.of_nearest(current.world.population.insects, place)
  @is_following = true
}

pub fn end_study() {
  if @study.take() is not none { show_all() }
}

pub fn pick_out(outbreak: Int?) { @picked_out = outbreak }

pub fn drag_camera(from: Vec2, to: Vec2, factor: F32) {
  @is_following = false
  @camera.drag(from, to, factor)
}

pub fn bring_into_view(place: Vec2) {
  @is_following = false
  @camera.bring_into_view(place)
}

pub fn zoom_by(factor: F32) {
  @is_following = false
  @camera.zoom_by(factor)
}

pub fn show_all() {
  @is_following = false
  @camera.show_all()
}

pub fn draw(canvas: HTMLCanvasElement, clearing: Clearing, sights: Sights?) {
  graphics.resize_to_display(canvas)
  @camera.resize(vec2(F32(canvas.client_width), F32(canvas.client_height)), clearing)
  highlights = scene.Highlights { sights, insect_at: studied_place(), outbreak: @picked_out }
  scene.draw(canvas, current.world, @camera, F32(@between), highlights)
}
