// The page's world starts from a known seed, so a test can run a twin of it to learn where
// everything should be.
import test_tabs { BrowserTab, wait }
import ../world { World }
import ./picture { draw_a_frame }
import ./readings { food }
import ./tabs { Wind, skip_ahead }

// A frame is six ticks.
pub type Twin { pub readonly world: World, frames_ahead: Int = 0 }

pub fn Twin.new(wind: Wind) -> Twin {
  var world = World(1)
  world.set_wind(wind == :wind_on)
  Twin { world }
}

// Runs until there's something to see, and then brings the page to the same moment and draws it.
pub fn Twin.show_when(edit self, tab: BrowserTab, is_ready: fn(World) -> Bool) {
  while @frames_ahead < 2 or not is_ready(@world) {
    for _ in 0..6 { @world.step() }
    @frames_ahead += 1
  }

  wait(200ms * (replace(edit @frames_ahead, 0) - 2))
  draw_a_frame(tab)
}

// Runs a paused page and its twin on by so many seconds, and draws the page.
pub fn Twin.show_after(edit self, tab: BrowserTab, seconds: Int) {
  for _ in 0..seconds * 30 { @world.step() }
  skip_ahead(tab, seconds)
  draw_a_frame(tab)
  expect food(tab)[0] == @world.pasture.in_basket.with_commas()
}
