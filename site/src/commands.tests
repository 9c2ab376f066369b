// The pace, the keys that are held, starting over, and the wait behind a dialog.
import test_tabs { css, open_tab, wait }
import ./helpers/pointer { click_at, point_at, riverbed }
import ./helpers/readings { figures, food }
import ./helpers/tabs { open_field, open_paused_field }

with test_tabs

test "time can be stopped and hurried, and waits while the guide is open" {
  set_time_limit(12m)
  tab = open_field(:wind_off)
  tab.press("f")
  wait(2.4s)
  tab.click("Pause")
  wait(5s)
  tab.press("p")
  tab.click("How to play")
  wait(5s)
  expect tab.has_text(css("dialog"), "You have 11,000 leaves")
  tab.click("Back to the field")
  wait(1s)
  expect tab.is_visible("Season 1 of 4 · The kind year · rain in 1:50")
}

test "the pause key pauses, however long it's held" {
  tab = open_tab("/")
  tab.key_down("p")
  tab.key_repeat("p")
  tab.key_up("p")
  expect tab.attribute("Pause", "aria-pressed") == "true"
}

test "a key that's held leaves the controls as one press does" {
  command = each(Command.all)
  tab = open_tab("/")
  tab.key_down(command.keys)
  pressed = tab.screen()
  tab.key_repeat(command.keys)
  expect tab.screen() == pressed
}

test "starting over clears the field, even while an outbreak is picked out" {
  set_time_limit(12m)
  tab = open_field(:wind_off)
  wait(400ms)
  tab.press("3")
  click_at(tab, riverbed)
  wait(30s)
  tab.hover("Outbreak 1")
  tab.press("r")
  tab.click("New field")
  wait(400ms)
  expect food(tab) == ["11,000", "0", "0", "0"] and tab.count(css(".marker")) == 0
}

test "thinking better of starting over keeps the field" {
  set_time_limit(12m)
  tab = open_field(:wind_off)
  wait(400ms)
  tab.press("3")
  click_at(tab, riverbed)
  tab.press("r")
  tab.click("Cancel")
  wait(400ms)
  expect food(tab)[..2] == ["10,520", "480"]
}

test "the world waits behind the question, and after Cancel goes on at the pace that it had" {
  set_time_limit(12m)
  tab = open_field(:wind_off)
  wait(400ms)
  tab.press("3")
  click_at(tab, riverbed)
  tab.press("f")
  wait(7.4s)
  expect tab.texts(css(".marker.raging")) == ["1"]
  expect tab.is_visible("Season 1 of 4 · The kind year · rain in 1:30")

  tab.press("r")
  before = figures(tab)
  for _ in 0..30 {
    wait(1s)
    expect figures(tab) == before
  }

  tab.click("Cancel")
  wait(2s)
  expect tab.attribute("Fast forward", "aria-pressed") == "true"
  expect tab.is_visible("Season 1 of 4 · The kind year · rain in 1:22")
}

test "nothing changes behind any command's dialog, whatever the wind, the hand and the keys do" {
  set_time_limit(12m)
  is_dragging = each(false, true)
  tab = open_field(:wind_off)
  tab.press("f")
  var dialogs = 0
  for command in Command.all {
    if not tab.is_checked("Wind sows") { tab.click("Wind sows") }
    tab.press("1")
    wait(400ms)
    point_at(tab, vec2(-30, 0))
    tab.pointer_down()
    if is_dragging { point_at(tab, vec2(-28, 0)) }
    tab.press(command.keys)
    if tab.count(css("dialog[open]")) == 0 {
      tab.pointer_up()
      continue
    }

    // The button has been held since before the dialog opened, so the field still hears of it.
    dialogs += 1
    before = figures(tab)
    if is_dragging { tab.point_at(css("dialog"), 200, 100) }
    tab.pointer_up()
    for other in Command.all { tab.press(other.keys) }
    expect figures(tab) == before
    wait(3s)
    expect figures(tab) == before

    tab.press("escape")
    wait(1s)
    expect figures(tab) != before
  }

  expect dialogs == 3
}

test "a pause ends fast forward, so the field goes on at its steady pace" {
  set_time_limit(12m)
  tab = open_paused_field(:wind_off)
  for (key, left) in [("f", "1:40"), ("p", "1:40"), ("p", "1:35")] {
    tab.press(key)
    wait(5s)
    expect tab.is_visible("Season 1 of 4 · The kind year · rain in {left}")
  }

  expect tab.attribute("Fast forward", "aria-pressed") == "false"
}
