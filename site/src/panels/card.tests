import shading { vec2 }
import test_tabs { BrowserTab, css, open_tab, wait }
import ../best
import ../helpers/layout { is_within, window_sizes }
import ../helpers/pointer { click_at, click_here, point_at }
import ../helpers/readings { figures, food }
import ../helpers/tabs { open_field, open_paused_field }

with test_tabs

const card = ".result[open]"

// One aloe is all that's planted, before any tick, so the score will be 0.
fn open_doomed_field() -> BrowserTab {
  tab = open_paused_field(:wind_off)
  tab.press("3")
  click_at(tab, vec2(-36, -12))
  tab
}

// The fourth rain comes partway through a frame, since the first is at the steady pace.
fn play_four_seasons(tab: BrowserTab) {
  tab.press("p")
  wait(200ms)
  tab.press("f")
  wait(121s)
}

fn saved_best(tab: BrowserTab) -> Text? { tab.stored(:local, best.key) }

// The names and figures at the top of the card or the journal.
fn stats(tab: BrowserTab) -> List<Text> { tab.texts(css(".stats dt, .stats dd")) }

fn clock(tab: BrowserTab) -> Text { tab.texts(css(".calendar p")).join("") }

test "the card gives the result, the world waits behind it, and a field has only one" {
  set_time_limit(20m)
  tab = open_doomed_field()
  play_four_seasons(tab)
  expect tab.texts(css(".result :is(h2, .stats dd)")) == ["A disaster", "0 of 1,520", "23% barren"]
  expect tab.is_visible("That's a new best!") and saved_best(tab) == "0"
  expect tab.texts(css(".result tbody tr > :first-child")) == ["1", "2", "3", "4"]
  expect tab.texts(css(".result tbody tr > *"))[18..]
    == ["4", "The long drought", "0", "0", "420", "23%"]

  before = figures(tab)
  wait(30s)
  expect figures(tab) == before and clock(tab) == "Season 5 · The kind year · rain in 2:00"

  tab.click("New field")
  expect tab.is_visible("Start over?")
  wait(1s)
  tab.click("Cancel")
  wait(1s)
  expect tab.count(css("dialog[open]")) == 1
    and tab.count(css(card)) == 1
    and figures(tab) == before

  // A frame is 24 ticks. With the six that were left over at the rain, it would make a second.
  tab.click("Play on")
  expect tab.is_visible("A disaster: 0 stayed green, 0 flew off and 420 starved.")
  wait(200ms)
  expect clock(tab) == "Season 5 · The kind year · rain in 2:00"
  wait(800ms)
  expect clock(tab) == "Season 5 · The kind year · rain in 1:56"
  expect tab.is_visible("Outbreak 1")

  wait(120s)
  expect tab.count(css(card)) == 0 and clock(tab).starts_with("Season 9 ·")
  tab.click("Field journal")
  expect stats(tab) == ["Score", "0 of 1,520", "Your best", "0"]
  expect tab.is_visible("A disaster, with 23% of the ground left barren.")
}

test "no tick of season 5 has run behind the card, and only its buttons or Escape close it" {
  set_time_limit(20m)
  tab = open_doomed_field()
  tab.set_storage_full(true)

  // The wind would sow in the season's first tick, and the hand is in the middle of a drag.
  tab.press("f")
  wait(119s)
  point_at(tab, vec2(-30, 20))
  tab.pointer_down()
  point_at(tab, vec2(-28, 20))
  tab.press_in("Wind sows", "space")
  tab.press("f")
  wait(200ms)
  tab.press("f")
  wait(2s)
  expect tab.count(css(card)) == 1 and tab.is_checked("Wind sows")
  before = figures(tab)
  tab.point_at(css(card), 200, 20)
  tab.pointer_up()

  // This is outside the card.
  tab.point_at(css(card), -40, 20)
  click_here(tab)
  for command in commands.Command.all { tab.press(command.keys) }
  for key in ["enter", "space"] { tab.press(key) }
  wait(1s)
  expect tab.count(css("dialog[open]")) == 1 and tab.count(css(card)) == 1
  expect figures(tab) == before and food(tab)[0] == "11,000"

  tab.click("New field")
  tab.press("escape")
  wait(1s)
  expect tab.count(css(card)) == 1 and figures(tab) == before

  tab.press("escape")
  wait(1s)
  expect tab.count(css(card)) == 0 and clock(tab) == "Season 5 · The kind year · rain in 1:56"
  expect food(tab)[0] != "11,000"

  // The best couldn't be saved, and lasts for the visit.
  tab.press("j")
  expect saved_best(tab) is none and stats(tab)[3] == stats(tab)[1].cut(' ').0
}

test "the card gives the earlier best, fits any window, and can start a new field" {
  set_time_limit(20m)
  tab = open_doomed_field()

  // This tab hears of one best, and sleeps through a higher one.
  tab.store(:local, best.key, "1200")
  tab.store(:local, best.key, "1300", is_heard: false)
  play_four_seasons(tab)
  expect stats(tab)[4..] == ["Earlier best", "1,300"] and not tab.is_visible("That's a new best!")
  expect saved_best(tab) == "1300"

  for (width, height) in window_sizes() {
    tab.resize(width, height)
    wait(200ms)
    parts = tab.bounding_boxes(css(".result, .result :is(h2, .stats dd, footer button)"))
    expect parts.size == 7 and parts.all(part => is_within(part, width, height))
    expect parts[1..].all(part => parts[1..].count(other => other.overlaps(part)) == 1)
    expect not tab.overflows_horizontally(css(card)) and tab.has_text(css(card), "The long drought")
    expect not tab.overflows_horizontally(css(".seasons")) and cells_in_view(tab) >= 6

    // style.css thins the rows, and journal.stet drops the sorting, in just the same windows.
    is_phone = width < 840 or height < 500
    expect (tab.bounding_boxes(css(".seasons tbody tr"))[0].height < 30) == is_phone
    expect (tab.count(css(".seasons thead button")) == 0) == is_phone
  }

  tab.click("New field")
  tab.click(css(".confirm button", text: "New field"))
  wait(1s)
  expect tab.count(css("dialog[open]")) == 0
  expect clock(tab) == "Season 1 of 4 · The kind year · rain in 1:56"
  tab.press("j")
  expect stats(tab) == ["Score so far", "0 of 1,520", "Your best", "1,300"]
}

// The figures of the seasons that are in view, and clear of the card's buttons.
fn cells_in_view(tab: BrowserTab) -> Int {
  (top, buttons) = (tab.bounding_box(css(card)).y, tab.bounding_box(css(".result footer")))
  tab.bounding_boxes(css(".result tbody tr > *"))
    .count(cell => cell.width > 10 and top <= cell.y and cell.y + cell.height <= buttons.y)
}

fn expect_compact_seasons(tab: BrowserTab) {
  expect not tab.has_text(css("dialog"), "Sort by")
    and tab.count(css(".seasons :is(button, select)")) == 0
  expect tab.bounding_boxes(css(".seasons tbody tr")).count(row => 12 < row.height < 30) == 4
  expect not tab.overflows_horizontally(css(".seasons"))
  expect tab.texts(css(".seasons thead th"))
    == ["No.", "Year", "Stayed green", "Flew off", "Starved", "Barren"]
  expect tab.texts(css(".seasons tbody tr > *"))[12..18]
    == ["3", "The crowded year", "110", "273", "27", "81%"]
}

test "on a phone each season is one thin row with no sorting, and the fullest card shows them" {
  set_time_limit(20m)
  tab = open_field(:wind_off)
  tab.store(:local, best.key, "100")
  tab.press("s")
  tab.click("Wind sows")
  tab.resize(568, 320)
  tab.press("f")
  wait(121s)
  expect tab.is_visible("That's a new best!") and tab.is_visible("Earlier best")
  expect cells_in_view(tab) >= 6
  expect_compact_seasons(tab)
  tab.resize(320, 568)
  expect cells_in_view(tab) == 24
  expect_compact_seasons(tab)

  tab.click("Play on")
  tab.press("j")
  expect_compact_seasons(tab)
  tab.resize(568, 320)
  expect_compact_seasons(tab)

  // A large window still has headings that sort.
  tab.resize(1280, 720)
  wait(200ms)
  expect tab.count(css(".seasons thead button")) == 6
}

test "left to the wind, the field passes its fourth rain with no card, and saves no best" {
  set_time_limit(20m)
  tab = open_field(:wind_on)
  tab.press("f")
  wait(122s)
  expect tab.count(css(card)) == 0
    and clock(tab).starts_with("Season 5 · The kind year · rain in 1:5")
  tab.press("j")
  expect tab.is_visible(
    "This field has no result, since you planted nothing in its first four seasons."
  )
  expect stats(tab)[3] == "None yet" and tab.stored_keys(:local).is_empty()
}

test "a new best counts though the page is closed with its card still open" {
  set_time_limit(20m)
  tab = open_field(:wind_off)
  tab.store(:local, best.key, "100")
  tab.press("s")
  tab.click("Wind sows")
  tab.press("f")
  wait(121s)
  cells = tab.texts(css(".result tbody tr > *"))
  total = [2, 8, 14, 20].sum(k => cells[k].to_int() else panic("it's a count"))
  expect cells.size == 24 and total > 100 and stats(tab)[1] == "{total} of 1,520"
  expect tab.is_visible("That's a new best!") and stats(tab)[4..] == ["Earlier best", "100"]
  tab.close()

  next_visit = open_tab("/")
  next_visit.press("j")
  expect stats(next_visit) == ["Score so far", "0 of 1,520", "Your best", "{total}"]
  expect next_visit.stored_keys(:local) == [best.key]
}

test "the journal has no best if nonsense is saved, and takes up another tab's" {
  tab = open_tab("/")
  tab.store(:local, best.key, each("9999", "nonsense"))
  tab.reload()
  tab.press("j")
  expect stats(tab)[3] == "None yet"
  tab.store(:local, best.key, "1201")
  expect stats(tab)[3] == "1,201"
}
