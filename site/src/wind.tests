import shading { vec2 }
import test_tabs { wait }
import ./helpers/pointer { click_at, riverbed }
import ./helpers/readings { food }
import ./helpers/tabs { open_field }

with test_tabs

test "the wind sows until the player plants" {
  set_time_limit(12m)
  tab = open_field(:wind_on)
  wait(2s)
  expect food(tab)[0] != "11,000"

  click_at(tab, vec2(-73, -41))
  expect tab.is_checked("Wind sows")

  click_at(tab, riverbed)
  left = food(tab)[0]
  wait(10s)
  expect not tab.is_checked("Wind sows") and food(tab)[0] == left
}
