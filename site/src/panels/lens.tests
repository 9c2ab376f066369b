import shading { vec2 }
import test_tabs { css }
import ../helpers/picture { color_at, count_near }
import ../helpers/pointer { click_at }
import ../helpers/tabs { open_field }
import ../helpers/twin { Twin }

with test_tabs

test "the lens follows one insect, and shows its own record" {
  set_time_limit(12m)
  tab = open_field(:wind_off)
  var twin = Twin(:wind_off)
  twin.show_when(tab, _ => true)
  picked =
    copy twin.world.population.insects.min_by(insect => insect.body.at.length()) else panic("none")
  tab.click("Lens")
  click_at(tab, picked.body.at)
  twin.show_when(tab, world => world.seconds() > 4)

  temper = twin.world.population.insects[picked.id - 1].temper
  expect tab.is_visible("Locust {picked.id}")
  expect tab.texts(css(".study text"))
    == ["joins at {temper.joins_at}", "calms at {temper.calms_at}"]
  expect tab.is_visible("Its record of bumps stands at {temper.level}.")

  // It's now large, in the middle of the window, and inside a pale ring.
  expect count_near(tab, vec2(0, 0), 3, color => color.is_insect_green()) >= 4
  expect List.filled_by(40, k => color_at(tab, vec2(5 + F32(k) / 6, 0))).any(color => color.b > 190)

  tab.click("Let it go")
  expect not tab.is_visible("Locust {picked.id}")
}
