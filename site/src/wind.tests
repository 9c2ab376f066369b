import shading { vec2 }
import test_tabs { wait }
import ./helpers/pointer { click_at, riverbed }
import ./helpers/readings { food }
import ./helpers/tabs { open_field, open_paused_field, skip_ahead }

with test_tabs

test "the wind sows until the player plants" {
  set_time_limit(12m)
  tab = open_field(:wind_on)
  wait(2s)
  expect food(tab)[0] != "11,000"

  click_at(tab, vec2(-73, -41))
  expect tab.is_checked("Wind sows")

  click_at(tab, riverbed)
  left = food(tab)[0]
  wait(10s)
  expect not tab.is_checked("Wind sows") and food(tab)[0] == left
}

test "a wind that's switched on late catches up at once, and Undo can't take that back" {
  set_time_limit(12m)
  tab = open_paused_field(:wind_off)
  skip_ahead(tab, 100)
  tab.click("Wind sows")
  expect food(tab)[0] == "11,000"
  tab.press("p")
  wait(2s)
  expect food(tab)[..2] == ["2,378", "8,622"] and tab.is_disabled("Undo")
}
