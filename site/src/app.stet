// The page: it finds a GPU, runs the game on each frame, and lays out the controls.
import browser
import gpu
import page
import widgets/dialog { ConfirmDialog }
import widgets/toasts { ToastList }
import widgets/tooltips { Tooltips }
import ./best { Best }
import ./camera { Clearing }
import ./closing
import ./commands
import ./current
import ./game
import ./hand
import ./panels/bottom_bar { FoodAccounts, Tools }
import ./panels/card { ResultCard }
import ./panels/controls { Controls, ZoomButtons }
import ./panels/guide { Guide }
import ./panels/journal { Journal }
import ./panels/lens { StudyCard }
import ./panels/markers { OutbreakMarkers }
import ./panels/top_bar { Advice, Calendar, Census }
import ./rules/pasture { Pasture }
import ./world { World }

// The world's claims can't see it being swapped for a new one, which only the player may ask for.
claim never uses World.new except [current.first_world, current.start_over]
claim before current.start_over() { dialog.confirm returned true }

// Nobody, not even the wind, has a way to plant that goes around the rules for barren ground.
claim never uses Pasture.plant except [World.sow]

// Nothing is saved but the best, and only by the method that never lowers it.
claim never uses Storage.set except [Best.enter]

var screen: HTMLCanvasElement? = none
var has_gpu: Bool? = none

// A browser may take its GPU away, as after a long sleep, and then have none for a while.
task find_gpu {
  loop {
    @has_gpu = await gpu.start()
    if @has_gpu == true {
      await gpu.lost()
      @has_gpu = none
    }

    await sleep(2s)
  }
}

task play {
  run while @has_gpu == true and @screen is some(canvas)

  var last_frame = await Window.next_frame()
  loop {
    now = await Window.next_frame()

    // A hidden tab gets no frames, so the gap is limited.
    if not commands.is_waiting { game.advance(min(now - last_frame, 250.0) / 1000.0) }
    last_frame = now
    game.draw(canvas, measure_clearing(), hand.sights())
  }
}

// The bars' heights depend on the window and the fonts, so only the layout knows what they leave.
fn measure_clearing() -> Clearing {
  box = page.rect(".clearing") else panic("the page always has a clearing")
  Clearing { top: F32(box.y), height: F32(box.height) }
}

// A dialog stops new presses from reaching the field, but not one that's already held.
task let_go_to_wait {
  run while commands.is_waiting

  hand.let_go()
}

view Page() {
  <main
    class="dark"
    on.mount={closing.listen()}
    on.pointerdown={closing.press(event)}
    on.pointerup={closing.lift(event)}
    on.keydown={commands.press(event)}
  >
    <Field/>
    <div class="overlay">
      <header class="bar"><Calendar/><Controls/><Advice/><Census/></header>
      <div class="clearing"><ZoomButtons/><StudyCard/></div>
      <footer class="bar"><Tools/><FoodAccounts/></footer>
    </div>
    if commands.open_notes == :journal { <Journal on.close={commands.close_notes()}/> }
    if commands.open_notes == :guide { <Guide on.close={commands.close_notes()}/> }
    if game.card is some(card) { <ResultCard card={card}/> }
    <ConfirmDialog/>
    <ToastList/>
    if @has_gpu == false {
      <p class="no-gpu" role="alert">"This page needs a browser with WebGPU."</p>
    }
  </main>
}

// The canvas and each marker hear their own presses and moves, to tell the hand which it's on.
view Field() {
  <div
    class="basin"
    on.pointerup={hand.lift(event)}
    on.pointercancel={hand.cancel(event)}
    on.pointerleave={hand.leave()}
    on.wheel.prevent={hand.turn_wheel(event)}
    on.contextmenu={event.prevent_default()}
  >
    <canvas
      role="img"
      aria-label="A desert basin, seen from above, where green locusts forage and yellow ones march."
      on.mount={@screen = element}
      on.pointerdown={hand.press(event, :ground)}
      on.pointermove={hand.move(event, :ground)}
      on.pointerenter={hand.enter(event, :ground)}
    ></canvas>
    <OutbreakMarkers/>
    // In here, a marker's tooltip counts as part of the marker, for the wheel and for S.
    <Tooltips/>
  </div>
}
