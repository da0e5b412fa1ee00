import test_tabs { BrowserTab, css }
import ../helpers { dip, enter, open_with }
import ../rules/record { with_record }
import ../rules/survey { line_over }

with test_tabs

// Reads the drawing of `dip` against its own ground, which runs from 60 cm down to 0, and against
// the 30 meters between its ends.
fn level_at(tab: BrowserTab, y: F64) -> Int {
  ground = tab.bounding_box(css("#side-view .surface"))
  (60.0 * (ground.y + ground.height - y) / ground.height).round().to_int() else -999
}

fn meters_at(tab: BrowserTab, x: F64) -> Text {
  ground = tab.bounding_box(css("#side-view .surface"))
  flat_end = (ground.x - tab.bounding_box(css("#side-view > svg")).x) * end_room / left_edge
  (30.0 * (x - ground.x - flat_end) / (ground.width - 2.0 * flat_end)).to_fixed(1)
}

fn drawn_runs(tab: BrowserTab, kind: Str) -> List<Text> {
  tab.bounding_boxes(css("#side-view .{kind}")).map(box => {
    "{meters_at(tab, box.x)} to {meters_at(tab, box.x + box.width)} m, up to {level_at(tab, box.y)}"
  })
}

test "each course is drawn level, from ground to ground" {
  tab = open_with(dip())
  expect drawn_runs(tab, "bags") == [
    "8.3 to 15.0 m, up to 10",
    "6.7 to 20.0 m, up to 20",
    "5.0 to 23.3 m, up to 30",
    "3.3 to 26.7 m, up to 40",
  ]
  expect tab.count(css("#side-view .missing")) == 0 and not tab.is_visible("Out of reach")
}

test "courses that are out of reach are only outlined" {
  tab = open_with(dip())
  enter(tab, "Time left", "3.2")
  expect drawn_runs(tab, "bags").size == 3 and tab.is_visible("Out of reach")
  expect drawn_runs(tab, "missing") == ["3.3 to 26.7 m, up to 40"]
  expect level_at(tab, tab.bounding_box(css("#side-view .water")).y) == 25
  expect level_at(tab, tab.bounding_box(css("#side-view .aim")).y) == 40
  expect level_at(tab, tab.bounding_box(css(".lowest")).y) == 30
}

test "the lowest point is marked at an open end" {
  tab = open_with(Situation { ..dip(), survey: line_over([60, 0, 20, 10]) })
  mark = tab.bounding_box(css(".lowest"))
  expect meters_at(tab, mark.x) == "30.0" and level_at(tab, mark.y) == 10
  expect tab.is_visible("Lowest point 10 cm")
}

test "the lowest point is marked on top of a low wall" {
  tab = open_with(Situation { ..dip(), survey: line_over([60, 0, 20, 10]) })
  tab.click("End D is sealed against a wall or bank")
  enter(tab, "Top of the wall at D", "35")
  mark = tab.bounding_box(css(".lowest"))
  expect meters_at(tab, mark.x) == "30.0" and level_at(tab, mark.y) == 35
}

test "from above, each course lies under itself in the side view, and the base is widest" {
  tab = open_with(dip())
  courses = tab.bounding_boxes(css("#top-view .bags"))
  expect courses.map(box => (box.height / courses[3].height).to_fixed(1))
    == ["4.0", "3.0", "2.0", "1.0"]
  expect courses.map(box => meters_at(tab, box.x)) == ["8.3", "6.7", "5.0", "3.3"]
  expect courses.map(box => meters_at(tab, box.x + box.width)) == ["15.0", "20.0", "23.3", "26.7"]

  enter(tab, "Distance from B to C", "7.5")
  expect tab.texts(css("#top-view .length")) == ["10 m", "7.5 m", "10 m"]
}

test "a course that's half laid is drawn so, and the lowest point is where it stops" {
  tab = open_with(dip())
  tab.type("Time worked", "40")
  expect drawn_runs(tab, "bags") == ["8.3 to 11.7 m, up to 10"]
  expect meters_at(tab, tab.bounding_box(css(".lowest")).x) == "11.7"
}

test "a ring's courses run out of both sides of the picture, and a line's stop at its ends" {
  tab = open_with(Situation { ..dip(), survey: line_over([0, 0]), water: 1, margin: 5 })
  ground = tab.bounding_box(css("#side-view .surface")).width
  expect tab.bounding_box(css("#side-view .bags")).width < ground - 40.0

  tab.click("Ring")
  enter(tab, "Distance from B to A", "10")
  expect (tab.bounding_box(css("#side-view .bags")).width - ground).abs() < 1.0
}

test "the scale, the waterline and a wall are drawn at their levels" {
  tab = open_with(dip())
  tab.click("End D is sealed against a wall or bank")
  enter(tab, "Top of the wall at D", "55")
  expect level_at(tab, tab.bounding_box(css("#side-view .wall")).y) == 55
  expect level_at(tab, tab.bounding_box(css("#side-view .waterline")).y) == 25
  for level in [0, 30, 60] {
    tick = tab.bounding_box(css(".tick", text: "{level}"))
    expect level_at(tab, tick.y + tick.height / 2.0) == level
  }
}

// B–C has all four courses and one to spare. A–B has two, of which the second is too narrow.
fn partly_laid() -> Situation {
  Situation { ..dip(), survey: with_record(dip().survey, [[4, 2], [4, 3, 2, 1, 1]]) }
}

test "laid bags, those to widen and those to lay are each drawn where they are" {
  tab = open_with(partly_laid())
  expect drawn_runs(tab, "recorded:not(.begun)") == [
    "8.3 to 15.0 m, up to 10",
    "10.0 to 20.0 m, up to 20",
    "10.0 to 20.0 m, up to 30",
    "10.0 to 20.0 m, up to 40",
    "10.0 to 20.0 m, up to 50",
  ]
  expect drawn_runs(tab, "recorded.begun") == ["6.7 to 10.0 m, up to 20"]
  expect drawn_runs(tab, "bags") == [
    "6.7 to 10.0 m, up to 20",
    "5.0 to 10.0 m, up to 30",
    "20.0 to 23.3 m, up to 30",
    "3.3 to 10.0 m, up to 40",
    "20.0 to 26.7 m, up to 40",
  ]

  tab.type("Time worked", "0")
  expect tab.count(css("#side-view .bags")) == 0 and drawn_runs(tab, "recorded").size == 6
}

test "from above, the laid bags have their own widths, and are striped where more are to come" {
  tab = open_with(partly_laid())
  laid = tab.bounding_boxes(css("#top-view .recorded"))
  expect laid.map(box => (box.height / laid[6].height).to_fixed(0))
    == ["4", "2", "4", "3", "2", "1", "1"]
  expect tab.bounding_boxes(css("#top-view .begun")).map(box => meters_at(tab, box.x))
    == ["8.3", "6.7"]
}
