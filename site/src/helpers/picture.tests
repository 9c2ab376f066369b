// Looks at what the GPU has drawn.
import shading { Vec2, vec2 }
import test_tabs { BrowserTab, css, wait }
import ./pointer { pixel_of, point_at }

// The test's GPU is slow, so it draws only when there's something to look at.
pub fn draw_a_frame(tab: BrowserTab) {
  tab.set_gpu_drawing(true)
  wait(400ms)
  tab.set_gpu_drawing(false)
}

pub data Color { r: Int, g: Int, b: Int }

pub fn color_at(tab: BrowserTab, place: Vec2) -> Color {
  (x, y) = pixel_of(place)
  seen = tab.color_at(css("canvas"), x, y)
  Color { r: seen.r, g: seen.g, b: seen.b }
}

pub fn Color.brightness(self) -> Int { (@r + @g + @b) / 3 }

pub fn Color.is_insect_green(self) -> Bool { @g > 140 and @g > @r + 30 and @r > @b + 15 }

// A plant is bluer than an insect, but not as blue as the stream.
pub fn Color.is_plant_green(self) -> Bool { @g > @r + 30 and @r < @b < @g + 12 }

pub fn Color.is_swarm_yellow(self) -> Bool { @r > 170 and @g > 135 and @r > @g and @b < 70 }

pub fn Color.is_raw_clay(self) -> Bool { 65 < @r < 170 and @r * 10 > @g * 16 and @r > @b + 30 }

pub fn Color.is_gray(self) -> Bool { (@r - @g).abs() * 5 < @g and @g * 10 < @b * 12 }

// How many of 49 spots, in a square around a place, have such a color.
pub fn count_near(tab: BrowserTab, center: Vec2, radius: F32, is_wanted: fn(Color) -> Bool) -> Int {
  var found = 0
  for y in -3..=3 {
    for x in -3..=3 {
      if is_wanted(color_at(tab, center + vec2(F32(x), F32(y)) * (radius / 3))) { found += 1 }
    }
  }

  found
}

// The ring is moved aside, since it tints what's under it.
pub fn picture_around(tab: BrowserTab, center: Vec2) -> List<Color> {
  point_at(tab, vec2(60, 30))
  draw_a_frame(tab)
  List.filled_by(25, k => color_at(tab, center + vec2(F32(k % 5 - 2), F32(k / 5 - 2))))
}
