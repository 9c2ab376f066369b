// Reads back what the page says.
import test_tabs { BrowserTab, css }

// The basket, and what's planted, standing and eaten.
pub fn food(tab: BrowserTab) -> List<Text> { tab.texts(css(".food dd")) }

// The clock, the census and the food.
pub fn figures(tab: BrowserTab) -> List<Text> {
  tab.texts(css(".calendar p, .census dd, .food dd"))
}

// The first field's basket has this much after 70 seconds of the wind.
pub fn expect_only_the_wind_has_sown(tab: BrowserTab) {
  expect food(tab)[0] == "3,612"
  expect tab.is_checked("Wind sows") and tab.is_disabled("Undo")
}
