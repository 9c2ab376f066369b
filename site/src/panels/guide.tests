import test_tabs { css, open_tab }

with test_tabs

test "the guide gives the goal, and it and each crop's tip explain barren ground" {
  tab = open_tab("/")
  for crop in ["Grass", "Clover", "Aloe"] {
    expect (tab.attribute(crop, "data-tip") else "").contains("barren")
  }

  tab.click("How to play")
  expect tab.has_text(css("dialog"), "gray and barren for good. There grass never takes")
  expect tab.has_text(css("dialog"), "your score, which is out of 1,520")
}
