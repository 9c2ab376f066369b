// Presses on the basin: drags, pinches and the wheel, and taps on its markers.
import random
import test_tabs { BrowserTab, css, wait }
import ./helpers/picture { count_near, draw_a_frame }
import ./helpers/pointer { click_at, click_pixel, middle_of, point_at, press_pixel, release, slide }
import ./helpers/readings { expect_only_the_wind_has_sown, food }
import ./helpers/tabs { open_field, open_phone_field }

with test_tabs

test "a drag lays patches side by side" {
  set_time_limit(12m)
  tab = open_field(:wind_off)
  tab.click("Aloe")
  wait(400ms)
  point_at(tab, vec2(0, 0))
  tab.pointer_down()
  for x in 1..=13 { point_at(tab, vec2(F32(x), 0)) }
  tab.pointer_up()
  expect food(tab)[1] == "1,262"
}

test "a quick drag leaves no gaps" {
  set_time_limit(12m)
  tab = open_field(:wind_off)
  tab.click("Aloe")
  wait(400ms)
  point_at(tab, vec2(-30, 0))
  tab.pointer_down()
  for x in [-10, 10, 30] { point_at(tab, vec2(F32(x), 0)) }
  tab.pointer_up()

  // That's twelve patches, 5.44 paces apart.
  expect food(tab)[1] == "4,774"
}

test "on a phone the field stands on end, and a plant comes up under the finger" {
  set_time_limit(12m)
  tab = open_field(:wind_off)
  tab.resize(390, 800)
  wait(400ms)
  tab.click("Aloe")
  tab.finger_down(css("canvas"), 120, 560)
  tab.finger_up()
  wait(1s)
  draw_a_frame(tab)
  row = List.filled_by(20, k => tab.color_at(css("canvas"), 110 + F64(k), 560))
  expect row.count(color => color.g > color.r and color.b > color.r) > 8
  expect tab.bounding_boxes(css(".panel")).all(box => box.x >= 0 and box.x + box.width <= 390)
}

test "a pinch zooms in on the field, and plants nothing" {
  set_time_limit(12m)
  tab = open_field(:wind_off)
  wait(400ms)
  tab.click("Aloe")
  click_at(tab, vec2(0, 0))

  canvas = css("canvas")
  tab.finger_down(canvas, 414, 358, finger: 1)
  tab.finger_down(canvas, 474, 358, finger: 2)
  tab.finger_move(canvas, 264, 358, finger: 1)
  tab.finger_move(canvas, 624, 358, finger: 2)
  tab.finger_up(finger: 1)
  tab.finger_up(finger: 2)
  wait(1s)
  draw_a_frame(tab)

  // The clump's edge is now about twenty of the old paces from the middle.
  expect count_near(tab, vec2(10, 0), 4, color => color.is_plant_green()) > 12
  expect food(tab)[1] == "480"
}

// A finger that lands on a target at one pixel of the window, and slides to another.
data Finger { target: Text, from: (F64, F64), to: (F64, F64) }

fn Finger.land(self, tab: BrowserTab, number: Int) {
  box = tab.bounding_box(@target)
  tab.finger_down(@target, @from.0 - box.x, @from.1 - box.y, finger: number)
}

fn use_fingers(tab: BrowserTab, fingers: [Finger]) {
  for k, finger in fingers { finger.land(tab, k + 1) }
  for k, finger in fingers { slide(tab, :touch_screen, finger.to, finger: k + 1) }
  for k in 0..fingers.size { tab.finger_up(finger: k + 1) }
}

fn is_dimmed(tab: BrowserTab) -> Bool {
  draw_a_frame(tab)
  List.filled_by(10, k => tab.color_at(css("canvas"), 60 + F64(k) * 20, 480).r).sorted()[7] < 80
}

test "a pinch with one finger on a marker zooms and plants nothing, whichever lands first" {
  set_time_limit(12m)
  tab = open_phone_field()
  (x, y) = middle_of(tab, "Outbreak 3")
  expect (x.round(), y.round()) == (271, 446)
  tab.focus("Outbreak 3")
  expect is_dimmed(tab)
  tab.focus("Aloe")

  on_marker = Finger { target: "Outbreak 3", from: (271, 446), to: (311, 506) }
  beside = Finger { target: css("canvas"), from: (231, 406), to: (171, 316) }
  for fingers in [[on_marker, beside], [beside, on_marker]] {
    use_fingers(tab, fingers)
    expect_only_the_wind_has_sown(tab)
    expect tab.is_enabled("Zoom out")
    tab.click("Show all")
    expect not is_dimmed(tab)
  }
}

const marker_names: List<Text> = ["Outbreak 1", "Outbreak 2", "Outbreak 3"]

// This grows in step with the zoom.
fn marker_spacing(tab: BrowserTab) -> F64 {
  wait(200ms)
  ((x1, y1), (x2, y2)) = (middle_of(tab, marker_names[0]), middle_of(tab, marker_names[1]))
  ((x2 - x1) * (x2 - x1) + (y2 - y1) * (y2 - y1)).sqrt()
}

fn expect_zoom_and_go_back(tab: BrowserTab, spacing: F64) {
  expect (marker_spacing(tab) - spacing).abs() < 2
  expect_only_the_wind_has_sown(tab)
  tab.press_in("Show all", "enter")
}

test "every pinch and scroll zooms alike on and off the markers, and no press on one plants" {
  set_time_limit(20m)
  tab = open_phone_field()
  var rng = random.new(1)
  spots =
    marker_names.map(marker => (marker, middle_of(tab, marker))) + [(css("canvas"), (231, 406))]
  spacing = marker_spacing(tab)

  // The view grows by as much as the gap between the fingers does.
  for (first, (x1, y1)) in spots {
    for (second, (x2, y2)) in spots {
      if first == second { continue }
      tab.press("{rng.below(4) + 1}")
      stretch = 0.1 + rng.float() * 0.15
      (dx, dy) = ((x2 - x1) * stretch, (y2 - y1) * stretch)
      use_fingers(tab, [
        Finger { target: first, from: (x1, y1), to: (x1 - dx, y1 - dy) },
        Finger { target: second, from: (x2, y2), to: (x2 + dx, y2 + dy) },
      ])
      expect_zoom_and_go_back(tab, spacing * (1 + stretch * 2))
    }
  }

  tab.point_at(css("canvas"), 231, 406)
  tab.scroll_by(css("canvas"), 0, -200)
  scrolled = marker_spacing(tab)
  expect scrolled > spacing * 1.1
  tab.press_in("Show all", "enter")

  for k, (marker, from) in spots[..3] {
    tab.scroll_by(marker, 0, -200)
    expect_zoom_and_go_back(tab, scrolled)

    tab.press("{k + 1}")
    to = (60 + rng.float() * 270, 160 + rng.float() * 500)
    tab.tap(marker)
    use_fingers(tab, [Finger { target: marker, from, to }])
    tab.click(marker)
    tab.pointer_down()
    slide(tab, :mouse, to)
    tab.pointer_up()
    expect_only_the_wind_has_sown(tab)
  }

  // The markers have left no finger behind, which would make a pinch of the next tap.
  click_pixel(tab, :touch_screen, (200, 400))
  expect tab.is_enabled("Undo")
}

// The reds of the ground under each marker, and of a row of places that no outbreak has stripped.
fn picture(tab: BrowserTab) -> List<Int> {
  draw_a_frame(tab)
  pixels = marker_names.map(marker => middle_of(tab, marker)) + [(60, 480), (120, 480), (180, 480)]
  pixels.map(((x, y)) => tab.color_at(css("canvas"), x, y).r)
}

// How the field looks with no outbreak picked out, and then with each, by the keyboard's focus.
fn pictures_by_outbreak(tab: BrowserTab) -> List<List<Int>> {
  var pictures = [picture(tab)].list()
  for marker in marker_names {
    tab.focus(marker)
    pictures.push(picture(tab))
  }

  tab.focus("Aloe")
  expect Set.of(pictures).size == 4
  pictures
}

test "each tap on a marker picks out its outbreak or puts it away" {
  set_time_limit(12m)
  tab = open_phone_field()
  pictures = pictures_by_outbreak(tab)
  for (tapped, picked_out) in [(3, 3), (3, 0), (3, 3), (3, 0), (3, 3), (2, 2)] {
    tab.tap("Outbreak {tapped}")
    wait(600ms)
    expect pictures.find(picture(tab)) == picked_out
    expect_only_the_wind_has_sown(tab)
  }
}

type Means = tap | focus | hover | click

test "a tap turns its outbreak on or off whatever came before, and a pinch does neither" {
  set_time_limit(20m)
  tab = open_phone_field()
  pictures = pictures_by_outbreak(tab)
  squeeze = [
    Finger { target: "Outbreak 3", from: (271, 446), to: (251, 426) },
    Finger { target: css("canvas"), from: (171, 346), to: (191, 366) },
  ]

  for means in Means.all {
    for earlier in [2, 3] {
      marker = marker_names[earlier - 1]
      match means {
        :tap => tab.tap(marker)
        :focus => tab.focus(marker)
        :hover => tab.hover(marker)
        :click => tab.click(marker)
      }

      use_fingers(tab, squeeze)
      expect pictures.find(picture(tab)) == earlier
      for picked_out in if earlier == 3 { [0, 3] } else { [3, 0] } {
        tab.tap("Outbreak 3")
        expect pictures.find(picture(tab)) == picked_out
      }

      // Going elsewhere puts it away too.
      if means is :hover | :click { tab.click("Aloe") } else { tab.tap("Aloe") }
      if earlier == 3 { expect pictures.find(picture(tab)) == 0 }
    }
  }

  expect_only_the_wind_has_sown(tab)
}

test "a tap plants while the field is dimmed for an outbreak" {
  set_time_limit(12m)
  tab = open_phone_field()
  tab.tap("Outbreak 3")
  wait(1s)
  expect is_dimmed(tab)
  click_pixel(tab, :touch_screen, (200, 400))
  expect food(tab)[0] == "3,216" and not tab.is_checked("Wind sows")
  tab.tap("Undo")
  expect food(tab)[0] == "3,612" and not tab.is_checked("Wind sows")
}

test "one finger that slides plants, even if a second then lands and makes a pinch of it" {
  set_time_limit(12m)
  tab = open_phone_field()
  press_pixel(tab, :touch_screen, (200, 400))
  slide(tab, :touch_screen, (200, 388))
  expect food(tab)[0] == "3,216" and tab.is_disabled("Zoom out")

  tab.finger_down(css("canvas"), 200, 488, finger: 2)
  slide(tab, :touch_screen, (200, 588), finger: 2)
  tab.finger_up(finger: 2)
  slide(tab, :touch_screen, (150, 300))
  release(tab, :touch_screen)
  expect food(tab)[0] == "3,216" and tab.is_enabled("Zoom out")
  tab.tap("Undo")
  expect food(tab)[0] == "3,612"
}
