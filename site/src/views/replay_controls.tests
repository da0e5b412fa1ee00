import test_tabs { css, wait }
import ../helpers { dip, enter, finished_on, open_with, protected_to, three_courses_down }
import ../rules/crew { Crew }
import ../rules/situation { Situation }
import ../rules/survey { line_over }

with test_tabs

test "a course protects only once its last bag is down" {
  tab = open_with(dip())
  expect tab.is_visible("374 bags after 6 h 14 min")

  // The first two courses take 80 and 117 bags, at one a minute.
  tab.type("Time worked", "196")
  expect tab.is_visible("196 bags after 3 h 16 min") and tab.is_visible("Lowest point 10 cm")
  expect tab.count(css("#side-view .bags")) == 2 and tab.count(css("#top-view .bags")) == 1

  tab.type("Time worked", "197")
  expect tab.is_visible("Lowest point 20 cm")
  expect protected_to(tab) == "40 cm"
}

// The courses take 4 × (5 + 20), 3 × (10 + 29), 2 × (15 + 29) and 20 + 29 bags, at 84 an hour.
test "partway through, the lowest point is an open end once the bags have passed it" {
  crew = Crew { filling: 7, carrying: 5, laying: 3 }
  tab = open_with(Situation { ..dip(), survey: line_over([60, 0, 15]), crew })
  for (minute, moment, level) in [
    ("71", "99 bags after 1 h 11 min", 0),
    ("72", "100 bags after 1 h 12 min", 10),
    ("154", "215 bags after 2 h 34 min", 10),
    ("155", "217 bags after 2 h 35 min", 15),
    ("253", "354 bags after 4 h 13 min", 15),
  ] {
    tab.type("Time worked", minute)
    expect tab.texts(css(".moment")) == [moment]
    expect tab.texts(css(".lowest")) == ["Lowest point {level} cm"]
  }
}

test "the work plays from the start, can be paused, and ends finished" {
  tab = open_with(dip())
  tab.set_frame_rate(10)
  tab.click("Watch it go up")
  wait(500ms)
  expect tab.is_visible("Lowest point 0 cm")

  wait(2s)
  tab.click("Pause")
  wait(10s)
  expect tab.is_visible("Lowest point 10 cm")

  tab.click("Watch it go up")
  wait(5s)
  expect tab.is_visible("Lowest point 40 cm") and tab.is_visible("Watch it go up")
}

test "a change to the plan stops the playing, and shows the new barrier finished" {
  tab = open_with(dip())
  tab.click("Watch it go up")
  wait(500ms)
  enter(tab, "Time left", "2")
  expect tab.is_visible("79 bags after 1 h 19 min") and tab.is_visible("Watch it go up")

  enter(tab, "Time left", "10")
  expect tab.value("Time worked") == "374"

  enter(tab, "Time left", "0")
  expect tab.is_disabled("Watch it go up")
}

// Courses 4 to 7 lack 284, 213, 142 and 71 bags, at three a minute.
test "with a record, the playback starts at what's protected now, and counts from now" {
  tab = open_with(three_courses_down())
  expect tab.texts(css(".moment")) == ["710 more after 3 h 57 min"]
  for (minute, level) in [("0", 30), ("94", 30), ("95", 40), ("236", 60), ("237", 70)] {
    tab.type("Time worked", minute)
    expect tab.texts(css(".lowest")) == ["Lowest point {level} cm"]
  }
}

test "the lowest point is marked on the stretch that's behind, and not at the deepest peg" {
  tab = open_with(Situation { ..finished_on(3), hours: 1 })
  for (minute, level) in [("51", 60), ("0", 20)] {
    tab.type("Time worked", minute)
    peg = tab.bounding_box("Peg D")
    expect tab.texts(css(".lowest")) == ["Lowest point {level} cm"]
    expect (tab.bounding_box(css(".lowest")).x - peg.x - peg.width / 2.0).abs() < 1.0
  }
}
