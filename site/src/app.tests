import test_tabs { css, open_tab, wait }
import ./helpers { enter }

with test_tabs

test "nothing is cut off on a small phone" {
  tab = open_tab("/")
  tab.resize(360, 740)
  enter(tab, "Time left", "19")
  for box in ["html", ".pegs", ".by-stretch .counts", ".by-course .counts"] {
    expect not tab.overflows_horizontally(css(box))
  }
}

test "the verdict stays in sight while the fields far below it are changed" {
  tab = open_tab("/")
  tab.resize(360, 740)
  expect tab.bounding_box(css(".pinned")).overlaps(tab.bounding_box(css(".verdict")))

  tab.click("Use this division")
  wait(1s)
  expect tab.texts(css(".pinned b")) == ["80 cm"] and tab.bounding_box(css(".pinned")).y == 8.0
}
