// The page: it finds a GPU, runs the game on each frame, and lays out the controls.
import browser
import gpu
import ./game

var screen: HTMLCanvasElement? = none
var has_gpu: Bool? = none

// A browser may take its GPU away, as after a long sleep, and then have none for a while.
task find_gpu {
  loop {
    @has_gpu = await gpu.start()
    if @has_gpu == true {
      await gpu.lost()
      @has_gpu = none
    }

    await sleep(2s)
  }
}

task play {
  run while @has_gpu == true and @screen is some(canvas)

  var last_frame = await Window.next_frame()
  loop {
    now = await Window.next_frame()

    // A hidden tab gets no frames, so the gap is limited.
    game.advance(min(now - last_frame, 250.0) / 1000.0)
    last_frame = now
    game.draw(canvas)
  }
}

view Page() {
  <main>
    <canvas
      role="img"
      aria-label="A desert basin, seen from above, where green locusts forage and yellow ones march."
      on.mount={@screen = element}
    ></canvas>
    if @has_gpu == false {
      <p class="no-gpu" role="alert">"This page needs a browser with WebGPU."</p>
    }
  </main>
}
