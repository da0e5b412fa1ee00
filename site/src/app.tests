import test_tabs { css, open_tab, wait }
import ./helpers { dip, enter, open_with, protected_to, verdict }

with test_tabs

test "nothing is cut off on a small phone" {
  tab = open_tab("/")
  tab.resize(360, 740)
  enter(tab, "Time left", "19")
  for box in ["html", ".pegs", ".by-stretch .counts", ".by-course .counts"] {
    expect not tab.overflows_horizontally(css(box))
  }
}

test "the verdict stays in sight while the fields far below it are changed" {
  tab = open_tab("/")
  tab.resize(360, 740)
  expect tab.bounding_box(css(".pinned")).overlaps(tab.bounding_box(css(".verdict")))

  tab.click("Use this division")
  wait(1s)
  expect tab.texts(css(".pinned b")) == ["80 cm"] and tab.bounding_box(css(".pinned")).y == 8.0
}

test "the page switches to Urdu and back, and keeps what was entered" {
  tab = open_with(dip())
  tab.click("اردو")
  expect tab.attribute(css("html"), "dir") == "rtl"
  expect protected_to(tab) == "40 سم" and verdict(tab)[0] == "پانی باہر رہے گا"

  enter(tab, "باقی وقت", "۲")
  tab.click("English")
  expect protected_to(tab) == "20 cm"
}
