import shading { vec2 }
import test_tabs { css, wait }
import ../helpers/picture { color_at, count_near }
import ../helpers/pointer { click_at, press_pixel, release, slide }
import ../helpers/readings { expect_only_the_wind_has_sown, food }
import ../helpers/tabs { open_field, open_paused_field }
import ../helpers/twin { Twin }

with test_tabs

test "the lens follows one insect, and shows its own record" {
  set_time_limit(12m)
  tab = open_field(:wind_off)
  var twin = Twin(:wind_off)
  twin.show_when(tab, _ => true)
  picked =
    copy twin.world.population.insects.min_by(insect => insect.body.at.length()) else panic("none")
  tab.click("Lens")
  click_at(tab, picked.body.at)
  twin.show_when(tab, world => world.seconds() > 4)

  temper = twin.world.population.insects[picked.id - 1].temper
  expect tab.is_visible("Locust {picked.id}")
  expect tab.texts(css(".study text"))
    == ["joins at {temper.joins_at}", "calms at {temper.calms_at}"]
  expect tab.is_visible("Its record of bumps stands at {temper.level}.")

  // It's now large, in the middle of the window, and inside a pale ring.
  expect count_near(tab, vec2(0, 0), 3, color => color.is_insect_green()) >= 4
  expect List.filled_by(40, k => color_at(tab, vec2(5 + F32(k) / 6, 0))).any(color => color.b > 190)

  tab.click("Let it go")
  expect not tab.is_visible("Locust {picked.id}")
}

test "a drag with the lens moves the view, and picks and plants nothing" {
  set_time_limit(12m)
  tab = open_field(:wind_on)
  wait(70s)
  tab.press("p")
  for _ in 0..2 { tab.click("Zoom in") }
  tab.click("Lens")
  before = tab.bounding_boxes(css(".marker"))
  press_pixel(tab, :mouse, (444, 300))
  slide(tab, :mouse, (384, 260))
  release(tab, :mouse)

  after = tab.bounding_boxes(css(".marker"))
  expect before.size == after.size == 3 and tab.count(css(".study")) == 0
  for k, box in after {
    expect ((box.x - before[k].x).round(), (box.y - before[k].y).round()) == (-60, -40)
  }

  expect_only_the_wind_has_sown(tab)
}

test "the lens zooms in on its insect, and choosing a crop lets it go and shows all again" {
  set_time_limit(12m)
  tab = open_paused_field(:wind_off)
  tab.click("Lens")
  click_at(tab, vec2(0, 0))
  expect tab.texts(css(".study :is(h2, hgroup p, text)"))
    == ["Locust 12", "Solitary and well fed", "joins at 986", "calms at 213"]
  wait(2s)
  expect tab.is_enabled("Zoom out")
  tab.press("3")
  expect tab.count(css(".study")) == 0 and tab.is_disabled("Zoom out") and food(tab)[0] == "11,000"
}
