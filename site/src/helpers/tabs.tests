// Opens the page, and runs its field on.
import test_tabs { BrowserTab, open_blank_tab, wait }
import ./readings { expect_only_the_wind_has_sown }

pub type Device = mouse | touch_screen

pub type Wind = wind_on | wind_off

pub fn open_window(width: Int, height: Int, device: Device) -> BrowserTab {
  tab = open_blank_tab()
  tab.add_gpu()
  if device == :touch_screen { tab.add_touch_screen() }
  tab.resize(width, height)
  tab.set_frame_rate(5)
  tab.set_gpu_drawing(false)
  tab.visit("/")
  tab
}

// In a window of this size, a pace is exactly six pixels. No tick has run yet, so a wind that's off
// has sown nothing.
pub fn open_field(wind: Wind) -> BrowserTab {
  tab = open_window(888, 688, :mouse)
  if wind == :wind_off { tab.click("Wind sows") }
  tab
}

// The wait lets the camera fit the basin to the window.
pub fn open_paused_field(wind: Wind) -> BrowserTab {
  tab = open_field(wind)
  tab.press("p")
  wait(400ms)
  tab
}

// A paused field that the wind has sown, with three markers in it and Aloe chosen.
pub fn open_phone_field() -> BrowserTab {
  tab = open_window(390, 800, :touch_screen)
  wait(70s)
  for key in ["p", "3"] { tab.press(key) }
  expect_only_the_wind_has_sown(tab)
  tab
}

// Runs a paused field on at fast forward, and pauses it again. A frame is 24 ticks.
pub fn skip_ahead(tab: BrowserTab, seconds: Int) {
  tab.press("f")
  wait(250ms * seconds)
  tab.press("p")
}
