import shading { vec2 }
import test_tabs { BrowserTab, css, wait }
import ./viewer {
  click_at, click_pixel, expect_only_the_wind_has_sown, food, middle_of, open_paused_field,
  open_phone_field,
}

with test_tabs

fn open_dialogs(tab: BrowserTab) -> Int { tab.count(css("dialog[open]")) }

test "a double click on a dialog's button plants nothing, but a click elsewhere or later does" {
  set_time_limit(12m)
  tab = open_paused_field()
  tab.click("Aloe")
  click_at(tab, vec2(-36, -12))
  tab.click("Field journal")
  tab.double_click("Back to the field")
  expect open_dialogs(tab) == 0 and food(tab)[0] == "10,520"
  tab.press("u")
  expect food(tab)[0] == "11,000"

  tab.click("Field journal")
  tab.click("Back to the field")
  click_at(tab, vec2(-36, -12))
  expect food(tab)[1] == "480"

  tab.click("Field journal")
  tab.click("Back to the field")
  wait(1s)
  tab.pointer_down()
  tab.pointer_up()
  expect food(tab)[1] == "877"

  tab.click("Start over")
  tab.double_click("New field")
  expect open_dialogs(tab) == 0 and food(tab) == ["11,000", "0", "0", "0"]
}

test "a double tap on Cancel plants nothing, and leaves the wind on" {
  set_time_limit(12m)
  tab = open_phone_field()
  tab.tap("Start over")
  wait(1s)
  cancel = middle_of(tab, "Cancel")
  for _ in 0..2 { click_pixel(tab, :touch_screen, cancel) }
  expect open_dialogs(tab) == 0
  expect_only_the_wind_has_sown(tab)
}
