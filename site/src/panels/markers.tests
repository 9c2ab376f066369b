import test_tabs { BrowserTab, css, wait }
import ../viewer { draw_a_frame, expect_only_the_wind_has_sown, middle_of, open_phone_field }

with test_tabs

// A finger that lands on a target at one pixel of the window, and slides to another.
data Finger { target: Text, from: (F64, F64), to: (F64, F64) }

fn Finger.land(self, tab: BrowserTab, number: Int) {
  box = tab.bounding_box(@target)
  tab.finger_down(@target, @from.0 - box.x, @from.1 - box.y, finger: number)
}

fn Finger.slide(self, tab: BrowserTab, number: Int) {
  tab.finger_move(css("canvas"), @to.0, @to.1, finger: number)
}

fn use_fingers(tab: BrowserTab, fingers: [Finger]) {
  for k, finger in fingers { finger.land(tab, k + 1) }
  for k, finger in fingers { finger.slide(tab, k + 1) }
  for k in 0..fingers.size { tab.finger_up(finger: k + 1) }
}

fn is_dimmed(tab: BrowserTab) -> Bool {
  draw_a_frame(tab)
  List.filled_by(10, k => tab.color_at(css("canvas"), 60 + F64(k) * 20, 480).r).sorted()[7] < 80
}

test "a pinch with one finger on a marker zooms and plants nothing, whichever lands first" {
  set_time_limit(12m)
  tab = open_phone_field()
  (x, y) = middle_of(tab, "Outbreak 3")
  expect (x.round(), y.round()) == (271, 446)
  tab.focus("Outbreak 3")
  expect is_dimmed(tab)
  tab.focus("Aloe")

  on_marker = Finger { target: "Outbreak 3", from: (271, 446), to: (311, 506) }
  beside = Finger { target: css("canvas"), from: (231, 406), to: (171, 316) }
  for fingers in [[on_marker, beside], [beside, on_marker]] {
    use_fingers(tab, fingers)
    expect_only_the_wind_has_sown(tab)
    expect tab.is_enabled("Zoom out")
    tab.click("Show all")
    expect not is_dimmed(tab)
  }
}
