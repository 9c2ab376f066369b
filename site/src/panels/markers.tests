import shading { vec2 }
import test_tabs { css, wait }
import ../helpers/picture { color_at, count_near, draw_a_frame }
import ../helpers/pointer { click_at, high_ground, pixel_of, point_at }
import ../helpers/tabs { open_field, open_paused_field }

with test_tabs

test "a rich clump turns them yellow, and they strip the ground around it" {
  set_time_limit(12m)
  tab = open_field(:wind_off)
  draw_a_frame(tab)
  place = vec2(-36, -12)
  expect count_near(tab, place, 5, color => color.is_swarm_yellow() or color.is_raw_clay()) == 0
  expect tab.count(css(".marker")) == 0

  tab.click("Aloe")
  for _ in 0..3 { click_at(tab, place) }
  point_at(tab, high_ground)
  wait(28s)
  draw_a_frame(tab)
  expect count_near(tab, place, 5, color => color.is_swarm_yellow()) >= 3
  expect count_near(tab, place, 7, color => color.is_raw_clay()) >= 10
  expect count_near(tab, place * -1, 7, color => color.is_raw_clay()) == 0

  expect tab.texts(css(".marker")) == ["1"]
  (marker, (x, y)) = (tab.bounding_box(css(".marker")), pixel_of(place))
  expect (marker.x - x).abs() < 45 and (marker.y - y).abs() < 45

  // Pointing at the marker dims all but the ground that this outbreak stripped.
  undimmed = color_at(tab, vec2(-30, 37)).brightness()
  tab.hover("Outbreak 1")
  draw_a_frame(tab)
  expect color_at(tab, vec2(-30, 37)).brightness() < undimmed - 30
  expect count_near(tab, place, 4, color => color.r > 100) >= 30
}

test "each of two distant bands has its own marker, stripped ground and entry" {
  set_time_limit(12m)
  tab = open_paused_field(:wind_off)
  tab.click("Aloe")
  (west, east) = (vec2(-45, 0), vec2(45, 0))
  for clump in [west, east] { click_at(tab, clump) }
  tab.press("p")
  wait(30s)
  tab.press("p")
  expect tab.texts(css(".census .yellow dd")) == ["115"]
  expect tab.texts(css(".marker.raging")) == ["1", "2"]

  for (name, own, other) in [("Outbreak 1", west, east), ("Outbreak 2", east, west)] {
    (marker, (x, y)) = (tab.bounding_box(name), pixel_of(own))
    (across, down) = (marker.x + marker.width / 2 - x, marker.y + marker.height / 2 - y)
    expect (across * across + down * down).sqrt() < 8 * 6

    // Ground that isn't picked out is dimmed, and only the insects on it stay bright.
    tab.hover(name)
    draw_a_frame(tab)
    expect count_near(tab, own, 4, color => color.is_raw_clay() and color.r > 100) >= 10
    expect count_near(tab, other, 4, color => color.is_raw_clay() and color.r > 100) == 0
  }

  tab.click("Field journal")
  expect tab.texts(css("dialog li")) == [
    "In season 1, 60 marched at its height. It's still going.",
    "In season 1, 55 marched at its height. It's still going.",
  ]
}
