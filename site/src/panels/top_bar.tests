import test_tabs { css, wait }
import ../helpers/tabs { open_field }

with test_tabs

test "the top bar follows a season in which nothing is planted" {
  set_time_limit(12m)
  tab = open_field(:wind_off)
  expect tab.texts(css(".census dd")) == ["330", "0", "0", "0"]
  wait(55.8s)
  expect tab.is_visible("Season 1 of 4 · The kind year · rain in 1:05")
  [solitary, marching, famished, _] = tab.texts(css(".census dd")) else panic("it has four figures")
  expect marching == "0" and famished == solitary and famished != "0"

  wait(25s)
  expect tab.texts(css(".census dd")) == ["0", "0", "0", "330"]
  wait(40s)
  expect tab.is_visible("Season 2 of 4 · The lean year · rain in 2:00")
  expect tab.texts(css(".census dd")) == ["360", "0", "0", "0"]
  expect tab.is_visible("A disaster: 0 stayed green, 0 flew off and 330 starved.")
  expect tab.is_visible("Food is short, and they'll crowd onto what's left. Plant widely.")
}
