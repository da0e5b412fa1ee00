import test_tabs { BrowserTab, css }
import ../helpers {
  advice_list, column_of, dip, enter, figures, finished_on, flat_line, flat_line_begun, gist, mark,
  open_on_phone, open_with, save_record, sealed_line, three_courses_down,
}
import ../rules/bag { Bag }
import ../rules/crew { Crew, Rates }
import ../rules/runs { Run }
import ../rules/spares { Percent }
import ../rules/survey { UnevenPegs, line_over, survey_of }

with test_tabs

fn rows(tab: BrowserTab, panel: Str, columns: Size) -> List<Text> {
  tab.texts(css("{panel} tbody td")).chunks(columns).map(cells => cells.join(" | "))
}

// The courses are 4, 3, 2 and 1 bags across. Along A–B they're 5, 10, 15 and 20 bags long, along
// B–C 15, 29, 29 and 29, and along C–D 0, 0, 10 and 20.
test "the tables agree with a count by hand, and with each other" {
  tab = open_with(dip())
  expect rows(tab, ".by-stretch", 5) == [
    "A–B | 10 m | 4 | 100 cm | 100",
    "B–C | 10 m | 4 | 100 cm | 234",
    "C–D | 10 m | 2 | 50 cm | 40",
  ]
  expect rows(tab, ".by-course", 6) == [
    "1 | 8.33–15 m | 10 cm | 4 | 1 h 20 min | 80",
    "2 | 6.66–20 m | 20 cm | 3 | 3 h 17 min | 117",
    "3 | 5–23.34 m | 30 cm | 2 | 5 h 5 min | 108",
    "4 | 3.33–26.67 m | 40 cm | 1 | 6 h 14 min | 69",
  ]
  expect tab.texts(css(".total b")) == ["374", "374"]
}

test "the tables are of the barrier that can be finished, whose base is narrower" {
  tab = open_with(dip())
  enter(tab, "Time left", "2")
  expect rows(tab, ".by-stretch", 5)
    == ["A–B | 10 m | 2 | 50 cm | 20", "B–C | 10 m | 2 | 50 cm | 59", "C–D | 10 m | 0 | 0 cm | 0"]
  expect rows(tab, ".by-course", 6)[0] == "1 | 8.33–15 m | 10 cm | 2 | 40 min | 40"
  expect tab.texts(css(".total b")) == ["79", "79"]
}

test "a ring's last stretch leads back to A, and a course may be in two places" {
  tab = open_with(Situation { ..dip(), survey: line_over([0, 50, 20]), water: 5, margin: 5 })
  tab.click("Ring")
  enter(tab, "Distance from C to A", "10")
  expect rows(tab, ".by-stretch", 5)[2] == "C–A | 10 m | 1 | 25 cm | 15"
  expect rows(tab, ".by-course", 6) == ["1 | 0–2 m and 25–30 m | 10 cm | 1 | 21 min | 21"]
}

// The pegs are at 0, 2.5, 9.8, 10.2 and 22.2 m. The ground is below 10 cm from 1.667 to 5.542 m and
// from 10.095 to 11.914, and below 20 cm from 0.833 to 8.583 m and from 9.884 to 15.343.
test "the places follow pegs that are unevenly spaced, and take in every centimeter of a dip" {
  survey = survey_of([(30, 2.5), (0, 7.3), (24, 0.4), (5, 12), (40, 1)], false)
  tab = open_with(Situation { ..dip(), survey, water: 15, margin: 5 })
  expect rows(tab, ".by-course", 6) == [
    "1 | 1.66–5.55 m and 10.09–11.92 m | 10 cm | 2 | 36 min | 36",
    "2 | 0.83–8.59 m and 9.88–15.35 m | 20 cm | 1 | 1 h 15 min | 39",
  ]
  expect rows(tab, ".by-stretch", 5) == [
    "A–B | 2.5 m | 2 | 50 cm | 11",
    "B–C | 7.3 m | 2 | 50 cm | 36",
    "C–D | 0.4 m | 2 | 50 cm | 3",
    "D–E | 12 m | 2 | 50 cm | 25",
  ]
}

test "with no time there are no courses" {
  tab = open_with(Situation { ..dip(), hours: 0 })
  expect tab.is_visible("There are no courses to lay.") and tab.texts(css(".total b")) == ["0", "0"]
}

// The ground is below 10 cm from 1.05 to 1.75 m, which is just two bags long.
test "bags that are laid from the place that's listed reach the far side of the dip" {
  survey = survey_of([(40, 1.4), (0, 1.4), (40, 1)], false)
  tab = open_with(Situation { ..dip(), survey, water: 5, margin: 5 })
  expect rows(tab, ".by-course", 6) == ["1 | 1.05–1.75 m | 10 cm | 1 | 2 min | 2"]
}

// Reads a cell such as "1.05–1.75 m and 3–4 m", in centimeters.
fn listed_places(cell: Str) -> List<Run> {
  cell.words().list().filter(word => word.contains("–")).map(word => {
    (from, to) = word.cut_text("–")
    Run { from: centimeters(from), to: centimeters(to else "") }
  })
}

fn centimeters(meters: Str) -> Int {
  (100.0 * (meters.to_float() else panic("not a length"))).round().to_int_clamped(0, 2_000_000)
}

// This goes by what the table says, since no claim reaches that far.
test "each course's row gives enough bags to lay every place that it lists, and lists every dip" (
  pegs: UnevenPegs,
  is_ring: Bool,
  bag: Bag,
) {
  set_time_limit(5m)
  given = Situation {
    ..dip(),
    survey: survey_of(pegs, is_ring),
    bag,
    hours: 240,
    sand: 9999,
    crew: Crew { filling: 333, carrying: 333, laying: 333 },
    rates: Rates { filling: 300, carrying: 300, laying: 300 },
  }

  barrier = Plan.of(given).barrier
  table = open_with(given).texts(css(".by-course tbody td"))
  for course in 0..barrier.courses {
    row = table[course * 6..course * 6 + 6]
    places = listed_places(row[1])
    end_to_end = places.sum(place => (place.to - place.from).ceil_div(bag.length))
    across = row[3].to_int() else panic("not a count")
    bags = row[5].replace(",", "").to_int() else panic("not a count")
    expect end_to_end * across <= bags
    for run in runs.of_course(barrier, course) {
      expect places.any(place => place.from <= run.from and run.to <= place.to)
    }
  }
}

test "with a record, both tables give the bags laid and the bags to lay" {
  tab = open_with(three_courses_down())
  expect rows(tab, ".by-stretch", 6) == [
    "A–B | 6 m | 6 | 125 cm | 117 | 180",
    "B–C | 5 m | 7 | 150 cm | 225 | 150",
    "C–D | 7 m | 7 | 150 cm | 235 | 200",
    "D–E | 6 m | 5 | 100 cm | 44 | 180",
  ]
  expect rows(tab, ".by-course", 8)[2..5] == [
    "3 | 0–21.7 m | 30 cm | 4 | None | – | 256 | 0",
    "4 | 0–24 m | 40 cm | 4 | 4 on A–B, B–C, C–D, and D–E | 1 h 35 min | 0 | 284",
    "5 | 0–24 m | 50 cm | 3 | 3 on A–B, B–C, C–D, and D–E | 2 h 46 min | 0 | 213",
  ]
  expect tab.texts(css(".total b")) == ["621", "710", "621", "710"]
}

test "a course says how many across to add on each stretch, and leaves out those that need none" {
  tab = open_with(sealed_line([[2], [9, 5], [4, 2]]))
  expect column_of(tab, "course", "Across to add")[..3]
    == ["2 on C–D", "3 on A–B and C–D", "4 on A–B, B–C, C–D, and D–E"]

  uneven = open_with(sealed_line([[2], [9, 4]]))
  expect column_of(uneven, "course", "Across to add")[1] == "3 on A–B; 1 on B–C; 5 on C–D"
}

test "recorded courses above the plan are listed, where they were laid" {
  tab = open_with(Situation { ..finished_on(3), hours: 1 })
  expect rows(tab, ".by-course", 8)[5..] == [
    "6 | 0–24 m | 60 cm | 1 | 1 on D–E | 51 min | 106 | 18",
    "7 | 0–18 m | 70 cm | – | None: it’s above the plan | – | 53 | 0",
  ]
  expect tab.texts(css(".total b")) == ["1,107", "152", "1,107", "152"]
}

// The column "With spares" and its total, by stretch and then by course.
fn spares_shown(tab: BrowserTab) -> List<Text> {
  ["stretch", "course"].map(table => {
    panel = ".by-{table}"
    expect tab.texts(css("{panel} th:last-child")) == ["With spares"]
    expect tab.texts(css("{panel} .total span")).last() == "Bags with spares"
    cells = column_of(tab, table, "With spares")
    "{cells.join(" + ")} = {tab.texts(css("{panel} .total b")).last() else ""}"
  })
}

fn open_with_spares(percent: Str) -> BrowserTab {
  tab = open_with(flat_line())
  enter(tab, "Spare bags", percent)
  tab
}

test "spares add a column and a total to both tables, through a reload and until Undo" {
  tab = open_with(flat_line())
  before = tab.texts(css(".tables"))
  expect tab.texts(css(".counts th:last-child")) == ["Bags", "Bags"]

  enter(tab, "Spare bags", "10")
  is_reloaded = each(false, true)
  if is_reloaded { tab.reload() }
  expect spares_shown(tab) == ["220 + 440 = 660", "264 + 198 + 132 + 66 = 660"]
  expect tab.texts(css(".total b")) == ["600", "660", "600", "660"]
  expect figures(tab) == ["600", "5.3 m³", "3 h 20 min"]
  expect tab.count(css(".evened-out")) == 0

  if is_reloaded { return }
  tab.click("Undo")
  expect tab.value("Spare bags") == "0" and tab.texts(css(".tables")) == before
}

test "spares take no sand or time, even when there's only just enough of both" {
  tab = open_with(flat_line())
  enter(tab, "Sand", "5.3")
  enter(tab, "Time left", "3.4")
  before = tab.texts(css(".answer"))

  enter(tab, "Spare bags", "50")
  expect gist(tab) == ["40 cm", "The water stays out", "600"] and advice_list(tab).is_empty()
  expect tab.texts(css(".answer")) == before
  expect spares_shown(tab)[0] == "300 + 600 = 900"
}

test "spares are for the barrier that can be finished" {
  tab = open_with_spares("10")
  enter(tab, "Time left", "1")
  expect gist(tab) == ["20 cm", "The water gets in", "180"]
  expect spares_shown(tab) == ["66 + 132 = 198", "132 + 66 = 198"]

  enter(tab, "Time left", "0")
  expect spares_shown(tab) == ["0 + 0 = 0", " = 0"]
}

test "courses that are laid need no spares" {
  tab = open_with(flat_line())
  tab.click("Record progress")
  mark(tab, 2)
  save_record(tab, "2")
  enter(tab, "Spare bags", "25")
  expect tab.texts(css(".total b")) == ["420", "180", "225", "420", "180", "225"]
  expect spares_shown(tab) == ["75 + 150 = 225", "0 + 0 + 150 + 75 = 225"]
}

test "nor does a stretch that's laid" {
  tab = open_with_spares("10")
  tab.click("Record progress")
  mark(tab, 4, ["A–B"])
  save_record(tab, "3")
  expect spares_shown(tab) == ["0 + 440 = 440", "176 + 132 + 88 + 44 = 440"]
}

test "nor does a recorded course above the plan" {
  tab = open_with(Situation { ..finished_on(3), hours: 1, spares: 50 })
  expect rows(tab, ".by-course", 9)[6].ends_with("it’s above the plan | – | 53 | 0 | 0")
}

test "spares are rounded up to whole bags" {
  tab = open_with(flat_line())
  tab.click("Remove peg C")
  tab.click("End B is sealed against a wall or bank")
  enter(tab, "Top of the wall at B", "120")
  enter(tab, "Distance from A to B", "4.5")
  enter(tab, "Expected level", "5")
  enter(tab, "Safety margin", "5")
  expect gist(tab) == ["10 cm", "The water stays out", "13"]
  for (percent, bags) in [("1", 14), ("10", 15), ("50", 20)] {
    enter(tab, "Spare bags", percent)
    expect spares_shown(tab) == ["{bags} = {bags}", "{bags} = {bags}"]
  }
}

// Rounded alone, the second stretch would have 404.
test "where rounding would part the totals, the lower table's largest row has more, and says so" {
  tab = open_with_spares("1")
  expect spares_shown(tab) == ["202 + 406 = 608", "243 + 182 + 122 + 61 = 608"]
  expect tab.texts(css(".by-stretch .evened-out"))
    == ["The largest row has 2 more spares, so that both tables add up to the same number."]
  expect tab.count(css(".by-course .evened-out")) == 0
}

// Rounded alone, the first course would have 19.
test "that may be the table by course" {
  survey = survey_of([(0, 1), (0, 1), (0, 1), (0, 1)], false)
  tab = open_with(Situation { ..dip(), survey, water: 5, spares: 1 })
  expect spares_shown(tab) == ["10 + 10 + 10 = 30", "20 + 10 = 30"]
  expect tab.has_text(css(".by-course .evened-out"), "has 1 more spare,")
  expect tab.count(css(".by-stretch .evened-out")) == 0
}

// The labels of a table's first row, a line at a time.
fn folded_row(tab: BrowserTab, panel: Str) -> List<Text> {
  boxes = tab.bounding_boxes(css("{panel} tbody tr:first-child td"))
  var lines = Map<Int, List<Text>>()
  for i, box in boxes {
    label = tab.attribute(css("{panel} tbody tr:first-child td:nth-child({i + 1})"), "data-label")
    lines.get_or_insert(box.y.to_int() else 0, []).push(label else "")
  }

  lines.map((_, line) => line.join(" | "))
}

test "on a phone, a crowded row folds so that its counts of bags share the last line" {
  set_time_limit(120s)
  (begun, spares) = (flat_line_begun(), Percent(10))
  top = "Course | Where, from peg A | Top at"
  (given, panel, lines) = each<(Situation, Text, List<Text>)>(
    (
      Situation { ..flat_line(), spares },
      ".by-course",
      [top, "Bags across | Done after | Bags | With spares"],
    ),
    (
      begun,
      ".by-course",
      [top, "Bags across | Across to add", "Done after, from now | Laid | To lay"],
    ),
    (
      Situation { ..begun, spares },
      ".by-course",
      [top, "Bags across | Across to add", "Done after, from now | Laid | To lay | With spares"],
    ),
    (
      Situation { ..begun, spares },
      ".by-stretch",
      ["Stretch | Length | Courses | Widest base", "Laid | To lay | With spares"],
    ),
  )
  expect folded_row(open_on_phone(given, 360, 740), panel) == lines
}
