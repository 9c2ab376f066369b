import random
import shading { direction, vec2 }
import test_tabs { BrowserTab, css, wait }
import ./helpers/pointer {
  click_at, click_here, click_pixel, middle_of, press_pixel, release, slide,
}
import ./helpers/readings { expect_only_the_wind_has_sown, food }
import ./helpers/tabs { Device, open_paused_field, open_phone_field }

with test_tabs

fn open_dialogs(tab: BrowserTab) -> Int { tab.count(css("dialog[open]")) }

test "a double click on a dialog's button plants nothing, but a click elsewhere or later does" {
  set_time_limit(12m)
  tab = open_paused_field(:wind_off)
  tab.click("Aloe")
  click_at(tab, vec2(-36, -12))
  tab.click("Field journal")
  tab.double_click("Back to the field")
  expect open_dialogs(tab) == 0 and food(tab)[0] == "10,520"
  tab.press("u")
  expect food(tab)[0] == "11,000"

  tab.click("Field journal")
  tab.click("Back to the field")
  click_at(tab, vec2(-36, -12))
  expect food(tab)[1] == "480"

  tab.click("Field journal")
  tab.click("Back to the field")
  wait(1s)
  click_here(tab)
  expect food(tab)[1] == "877"

  tab.click("Start over")
  tab.double_click("New field")
  expect open_dialogs(tab) == 0 and food(tab) == ["11,000", "0", "0", "0"]
}

test "a double tap on Cancel plants nothing, and leaves the wind on" {
  set_time_limit(12m)
  tab = open_phone_field()
  tab.tap("Start over")
  wait(1s)
  cancel = middle_of(tab, "Cancel")
  for _ in 0..2 { click_pixel(tab, :touch_screen, cancel) }
  expect open_dialogs(tab) == 0
  expect_only_the_wind_has_sown(tab)

  // Nor does a double tap outside the journal give a marker the focus, which would dim the field.
  marker = middle_of(tab, "Outbreak 1")
  open_dialog(tab, "j")
  for _ in 0..2 { click_pixel(tab, :touch_screen, marker) }
  expect open_dialogs(tab) == 0 and not tab.is_focused("Outbreak 1")
  wait(1s)
  click_pixel(tab, :touch_screen, marker)
  expect tab.is_focused("Outbreak 1")
}

// Aloe takes all round this pixel, which is outside every dialog.
const outside: (F64, F64) = (70, 358)

// The key that opens a dialog, and the button that closes it, or none for a click outside.
const ways_to_close: List<(Text, Text?)> = [
  ("j", "Back to the field"),
  ("j", none),
  ("?", none),
  ("r", "Cancel"),
  ("r", "New field"),
]

// The wait lets the last dialog be forgotten.
fn open_dialog(tab: BrowserTab, key: Str) {
  tab.press(key)
  wait(1s)
}

fn beside(pixel: (F64, F64), distance: F64, turns: F64) -> (F64, F64) {
  way = direction(F32(turns * 6.283))
  (pixel.0 + F64(way.x) * distance, pixel.1 + F64(way.y) * distance)
}

test "after a dialog closes, a press plants unless it's within half a second and 30 pixels" {
  set_time_limit(20m)
  tab = open_paused_field(:wind_off)
  tab.press("3")
  var rng = random.new(2)
  presses: List<(Int, F64)> = [(0, 0), (500, 29), (501, 0), (0, 32)]
  for device in Device.all {
    for (key, button) in ways_to_close {
      for (ms, distance) in presses {
        open_dialog(tab, key)
        closed_at = if button is some(label) { middle_of(tab, label) } else { outside }
        click_pixel(tab, device, closed_at)
        expect open_dialogs(tab) == 0
        wait(1ms * ms)

        // It's the beginning of a press that counts, however long or far it goes on.
        (x, y) = beside(closed_at, distance, rng.float())
        press_pixel(tab, device, (x, y))
        wait(1ms * rng.below(800))
        if rng.below(2) == 0 { slide(tab, device, (x + 60, y)) }
        release(tab, device)
        expect (food(tab)[1] != "0") == (ms > 500 or distance > 30)
        tab.press("u")
      }
    }
  }
}

test "the gesture that closes a dialog works no control behind it, and its pinch plants nothing" {
  set_time_limit(20m)
  tab = open_paused_field(:wind_off)
  tab.press("3")
  var rng = random.new(3)
  for device in Device.all {
    for control in ["Undo", "Wind sows", "Pause"] {
      tab.press("s")
      at = middle_of(tab, control)
      open_dialog(tab, "j")
      before = controls(tab)
      click_pixel(tab, device, beside(at, 29, rng.float()))
      for _ in 0..2 { click_pixel(tab, device, at) }
      expect open_dialogs(tab) == 0 and controls(tab) == before

      wait(510ms)
      click_pixel(tab, device, at)
      expect controls(tab) != before
      tab.press("r")
      tab.press_in("New field", "enter")
      if control == "Pause" { tab.press("p") }
    }
  }

  open_dialog(tab, "j")
  click_pixel(tab, :touch_screen, outside)
  press_pixel(tab, :touch_screen, outside)
  tab.finger_down(css("canvas"), 200, 358, finger: 2)
  slide(tab, :touch_screen, (400, 358), finger: 2)
  for finger in 1..=2 { tab.finger_up(finger: finger) }
  expect food(tab)[1] == "0" and tab.is_enabled("Zoom out")
}

fn controls(tab: BrowserTab) -> (List<Text>, Bool, Int) {
  (food(tab), tab.count(css(".wind :checked")) == 1, tab.count(css(`[aria-pressed="true"]`)))
}

test "only a click that closes a dialog holds a press back, and never from the next dialog" {
  set_time_limit(12m)
  tab = open_paused_field(:wind_off)
  tab.press("3")
  for key in ["escape", "enter"] {
    open_dialog(tab, "j")
    heading = middle_of(tab, css("dialog h2"))
    click_pixel(tab, :mouse, heading)
    tab.press_in("Back to the field", key)
    click_pixel(tab, :mouse, heading)
    expect food(tab)[1] != "0"
    tab.press("u")
  }

  for _ in 0..2 {
    tab.press("j")
    tab.click("Back to the field")
    expect open_dialogs(tab) == 0
  }

  // Nor does it hold back the keys.
  click_here(tab)
  tab.press_in("Wind sows", "space")
  expect food(tab)[1] == "0" and tab.is_checked("Wind sows")
}

test "a double click that closes the result's card plants nothing" {
  set_time_limit(20m)
  starts_over = each(false, true)
  tab = open_paused_field(:wind_off)
  tab.press("3")
  click_at(tab, vec2(-36, -12))
  tab.press("f")
  wait(121s)
  if starts_over {
    tab.click("New field")
    wait(1s)
  }

  tab.double_click(if starts_over { css(".confirm button", text: "New field") } else { "Play on" })
  expect open_dialogs(tab) == 0 and food(tab)[0] == "11,000"
  wait(510ms)
  click_here(tab)
  expect food(tab)[0] != "11,000"
}
