// Nothing on the page is cut off or covered, on any screen and in either language.
import test_tabs { BrowserTab, css, open_tab, wait }
import ./examples
import ./helpers {
  Language, dip, enter, flat_line, flat_line_begun, notices, open_on_phone, open_with, read_in,
}
import ./rules/bag { Bag }
import ./rules/crew { Crew, Rates }
import ./rules/record { with_record }
import ./rules/situation { Situation }
import ./rules/survey { End, Level, Meters, Peg, Survey, survey_of }

with test_tabs

// The first example with all of its courses, long distances with counts in the thousands, and
// spares with counts in the tens of thousands. The last two come with and without a record.
fn with_full_tables() -> List<Situation> {
  long = Situation {
    ..dip(),
    survey: survey_of([(60, 123.4), (0, 234.5), (20, 345.6), (50, 1)], false),
    hours: 240,
    sand: 999,
  }

  spared = Situation {
    ..flat_line(),
    survey: survey_of([(60, 123.4), (0, 456.7), (20, 345.6), (50, 1)], false),
    water: 45,
    hours: 240,
    sand: 999,
    spares: 13,
  }

  [Situation { ..examples.hollow(), hours: 19 }, long, begun(long), spared, begun(spared)]
}

fn begun(given: Situation) -> Situation {
  Situation { ..given, survey: with_record(given.survey, [[4, 3], [9, 2, 1, 1, 1]]) }
}

test "every table fits where the layout is tightest, and on paper" {
  set_time_limit(120s)
  tab = open_with(each(with_full_tables()))
  read_in(tab, each(Language.all))

  // A sheet of A4 is about 700 pixels wide inside its margins.
  for (width, is_printing) in [(360, false), (645, false), (1056, false), (700, true)] {
    tab.resize(width, 740)
    tab.set_printing(is_printing)
    for box in ["html", ".pegs", ".by-stretch .counts", ".by-course .counts"] {
      expect not tab.overflows_horizontally(css(box))
    }
  }
}

// The widths are those of phones, and those just past each point where the layout changes.
fn expect_whole_fields(tab: BrowserTab) {
  for width in [320, 340, 360, 375, 390, 412, 481, 500, 641, 740, 1056, 1400] {
    tab.resize(width, 740)
    for box in ["input[inputmode]", ".input", ".pegs td", ".pegs", ".panel, .scrolling", "html"] {
      expect not tab.overflows_horizontally(css(box))
    }
  }
}

test "from 320 pixels up, ordinary measurements show whole, and each peg its buttons" {
  set_time_limit(120s)
  measured: List<(Level, Meters)> = [(105, 12.5), (-15, 100), (0, 7.5), (-105, 25), (120, 1)]
  survey = Survey { pegs: measured.map(((ground, to_next)) => Peg { ground, to_next }) }
  tab = open_on_phone(Situation { ..dip(), survey }, 360, 740)
  read_in(tab, each(Language.all))
  expect tab.count(css(".pegs input")) == 9
  expect_whole_fields(tab)
}

// Every field has the longest number that it accepts. Digits are all as wide as each other.
fn with_longest_numbers() -> Situation {
  peg = Peg { ground: -500, to_next: 499.9, laid: [1320] }
  wall = End { meets_wall: true, wall_top: -500 }
  Situation {
    survey: Survey {
      pegs: [peg, peg, Peg { ..peg, laid: [] }],
      wants_ring: true,
      start: wall,
      finish: wall,
    },
    water: -500,
    margin: 100,
    hours: 239.5,
    bag: Bag { length: 100, width: 100, thickness: 30 },
    spread: 2,
    sand: 9998.5,
    crew: Crew { filling: 333, carrying: 333, laying: 333 },
    rates: Rates { filling: 300, carrying: 300, laying: 300 },
    spares: 50,
  }
}

test "so does the longest number in every field, those of the record's form too" {
  set_time_limit(5m)
  given = with_longest_numbers()
  tab = if each(true, false) { open_on_phone(given, 320, 740) } else { open_with(given) }
  read_in(tab, each(Language.all))
  tab.click(css(".record-buttons button:first-child"))
  tab.click(css("li:first-child > .stretch"))
  tab.type(css("#hours-now"), "239.5")
  expect tab.value(css("#width-0")) == "1320" and tab.count(css(".scrolling")) == 1
  expect_whole_fields(tab)
}

test "the verdict stays in sight while the fields far below it are changed" {
  tab = open_tab("/")
  tab.resize(360, 740)
  expect tab.bounding_box(css(".pinned")).overlaps(tab.bounding_box(css(".verdict")))

  tab.click("Use this division")
  wait(1s)
  expect tab.texts(css(".pinned b")) == ["80 cm"] and tab.bounding_box(css(".pinned")).y == 8.0
}

fn expect_clear_dialog(tab: BrowserTab, openers: [Text]) {
  for opener in openers { tab.press_in(opener, "enter") }
  wait(500ms)
  dialog = tab.bounding_box(css("dialog[open]"))
  floating = css(".toast, #notices")
  expect not tab.is_visible(floating)
    or not tab.bounding_boxes(floating).any(box => box.overlaps(dialog))

  tab.press("escape")
  expect notices(tab).has("The record of B–C is forgotten: 280 bags.")
}

// The page's toasts and Stet's own notices both float above a dialog, unless they're told not to.
test "nothing that the page has to say lies over any part of a dialog" {
  set_time_limit(120s)
  (width, height) = each((320, 568), (740, 360), (1400, 700))
  tab = open_on_phone(flat_line_begun(), width, height)
  enter(tab, "Distance from B to C", "15")
  tab.set_storage_full(true)
  enter(tab, "Sand", "15")
  expect tab.is_visible(css("#notices"))

  expect_clear_dialog(tab, ["Copy as a message", "Record progress"])
  expect_clear_dialog(tab, ["Clear the record"])
  expect_clear_dialog(tab, ["Start from…", "Two pegs on flat ground"])
  expect tab.is_visible("Your changes couldn't be saved on this device.")
}
