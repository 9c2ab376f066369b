import shading { Vec2, vec2 }
import test_tabs { BrowserTab, css, wait }
import ../helpers/picture { count_near, draw_a_frame }
import ../helpers/pointer { click_at }
import ../helpers/readings { food }
import ../helpers/tabs { open_field }
import ../helpers/twin { Twin }

test "an entry gives an outbreak's season, size and length" {
  outbreak = Outbreak { number: 1, origin: Vec2.zero(), began: 150, peak: 80 }
  expect entry(outbreak) == "In season 2, 80 marched at its height. It's still going."
  expect entry(Outbreak { ..outbreak, ended: 195 }).ends_with("It lasted 45 seconds.")

  // One can begin in the tick that the rain ends it.
  expect entry(Outbreak { ..outbreak, began: 240, ended: 240 })
    == "In season 2, 80 marched at its height. It lasted 1 second."
}

test "the journal starts empty, and then has the first season and its outbreak" with test_tabs {
  set_time_limit(12m)
  tab = open_field(:wind_off)
  tab.click("Field journal")
  expect tab.is_visible("The first season isn't over yet.")
    and tab.is_visible("There have been none.")
  tab.click("Back to the field")

  tab.click("Wind sows")
  var twin = Twin(:wind_on)
  twin.show_when(tab, world => world.seconds() > 121)
  tab.click("Field journal")
  (report, outbreak) = (twin.world.reports[0], twin.world.history.outbreaks[0])
  expect tab.texts(css("tbody tr > *"))
    == ["1", "The kind year", "{report.green}", "{report.swarmed}", "{report.starved}", "53%"]
  expect tab.texts(css(".stats dt, .stats dd"))[..2] == ["Score so far", "106 of 1,520"]
  expect tab.has_text(
    css("dialog li"),
    "In season 1, {outbreak.peak} marched at its height. It lasted",
  )
}

test "when the four years come round again, the field still has its history" with test_tabs {
  set_time_limit(12m)
  tab = open_field(:wind_off)
  wait(400ms)
  tab.press("3")
  place = vec2(-36, -12)
  click_at(tab, place)
  tab.press("f")
  wait(122s)
  tab.click("Play on")
  wait(2s)
  tab.press("p")
  expect tab.has_text(css(".calendar p"), "Season 5 · The kind year")
  expect food(tab) == ["11,000", "480", "0", "480"]

  // Its ground stays bright while the rest is dimmed.
  tab.hover("Outbreak 1")
  draw_a_frame(tab)
  expect count_near(tab, place, 4, color => color.r > 90) >= 30
  expect count_near(tab, place * -1, 4, color => color.r > 90) < 5

  tab.click("Field journal")
  expect tab.texts(css("tbody tr > :first-child")) == ["1", "2", "3", "4"]
}

// The figures in one column of the seasons' table, which is counted from 1.
fn seasons_column(tab: BrowserTab, number: Int) -> List<Text> {
  tab.texts(css("tbody tr > :nth-child({number})"))
}

test "four seasons of the wind score 514, and a heading sorts them" with test_tabs {
  set_time_limit(20m)
  tab = open_field(:wind_on)
  tab.press("f")
  wait(31s)
  expect tab.is_visible("A disaster: 106 stayed green, 208 flew off and 16 starved.")
  wait(90s)
  tab.press("j")
  expect tab.texts(css(".stats dd")) == ["514 of 1,520", "None yet"]
  expect tab.count(css("dialog li")) == 12
  expect seasons_column(tab, 3) == ["106", "160", "163", "85"]
  expect seasons_column(tab, 6) == ["53%", "74%", "83%", "91%"]

  tab.resize(1280, 720)
  tab.click("Stayed green")
  expect seasons_column(tab, 1) == ["4", "1", "2", "3"]
  tab.click("Stayed green")
  expect seasons_column(tab, 1) == ["3", "2", "1", "4"]
}
