import shading { vec2 }
import test_tabs
import ../helpers/picture { color_at, draw_a_frame }
import ../helpers/pointer { aim_under_marker, high_ground, point_at, riverbed }
import ../helpers/tabs { open_field, open_paused_field, skip_ahead }

with test_tabs

test "the ring under the pointer is pale where the crop would take, and red where it wouldn't" {
  set_time_limit(12m)
  tab = open_field(:wind_off)
  draw_a_frame(tab)
  (damp, dry) = (color_at(tab, riverbed), color_at(tab, high_ground))
  point_at(tab, riverbed)
  draw_a_frame(tab)
  expect color_at(tab, riverbed).g > damp.g + 20

  point_at(tab, high_ground)
  draw_a_frame(tab)
  tinted = color_at(tab, high_ground)
  expect tinted.r - tinted.g > dry.r - dry.g + 8
}

test "the ring is red where barren ground would refuse the crop, and pale where it wouldn't" {
  set_time_limit(12m)
  tab = open_paused_field(:wind_on)
  skip_ahead(tab, 120)
  draw_a_frame(tab)
  (damp, dry) = (vec2(-27, -15), vec2(45, -25))
  expect color_at(tab, damp).is_gray() and color_at(tab, dry).is_gray()

  for (crop, place, is_refused) in [
    ("1", damp, true),
    ("2", damp, false),
    ("2", dry, true),
    ("3", dry, false),
  ] {
    tab.press(crop)
    aim_under_marker(tab, place)
    draw_a_frame(tab)
    color = color_at(tab, place)
    expect if is_refused { color.r > color.g + 35 } else { color.is_gray() }
  }
}
