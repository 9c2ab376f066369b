// The page: it finds a GPU, runs the game on each frame, and lays out the controls.
import browser
import gpu
import page
import widgets/dialog { ConfirmDialog }
import widgets/toasts { ToastList }
import ./basin { Basin }
import ./best { Best }
import ./camera { Clearing }
import ./closing { RepeatGuard }
import ./commands
import ./current
import ./game
import ./hand
import ./panels/bottom_bar { FoodAccounts, Tools }
import ./panels/card { ResultCard }
import ./panels/controls { Controls, ZoomButtons }
import ./panels/guide { Guide }
import ./panels/journal { Journal }
import ./panels/lens { StudyCard }
import ./panels/top_bar { Advice, Calendar, Census }
import ./rules/pasture { Pasture }
import ./world { World }

// The world's claims can't see it being swapped for a new one, which only the player may ask for.
claim never uses World.new except [current.first_world, current.start_over]
claim before current.start_over() { dialog.confirm returned true }

// Nobody, not even the wind, has a way to plant that goes around the rules for barren ground.
claim never uses Pasture.plant except [World.sow]

// Nothing is saved but the best, and only by the method that never lowers it.
claim never uses Storage.set except [Best.enter]

var has_gpu: Bool? = none

// A browser may take its GPU away, as after a long sleep, and then have none for a while.
task find_gpu {
  loop {
    @has_gpu = await gpu.start()
    if @has_gpu == true {
      await gpu.lost()
      @has_gpu = none
    }

    await sleep(2s)
  }
}

task play {
  run while @has_gpu == true and basin.screen is some(canvas)

  var last_frame = await Window.next_frame()
  loop {
    now = await Window.next_frame()

    // A hidden tab gets no frames, so the gap is limited.
    if not commands.is_waiting { game.advance(min(now - last_frame, 250.0) / 1000.0) }
    last_frame = now
    game.draw(canvas, measure_clearing(), hand.sights())
  }
}

// The bars' heights depend on the window and the fonts, so only the layout knows what they leave.
fn measure_clearing() -> Clearing {
  box = page.rect(".clearing") else panic("the page always has a clearing")
  Clearing { top: F32(box.y), height: F32(box.height) }
}

view Page() {
  <main class="dark" on.keydown={commands.press(event)}>
    <RepeatGuard>
      <Basin/>
      <div class="overlay">
        <header class="bar"><Calendar/><Controls/><Advice/><Census/></header>
        <div class="clearing"><ZoomButtons/><StudyCard/></div>
        <footer class="bar"><Tools/><FoodAccounts/></footer>
      </div>
      if commands.open_notes == :journal { <Journal on.close={commands.close_notes()}/> }
      if commands.open_notes == :guide { <Guide on.close={commands.close_notes()}/> }
      if game.card is some(card) { <ResultCard card={card}/> }
      <ConfirmDialog/>
      <ToastList/>
      if @has_gpu == false {
        <p class="no-gpu" role="alert">"This page needs a browser with WebGPU."</p>
      }
    </RepeatGuard>
  </main>
}
