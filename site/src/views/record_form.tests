import test_tabs { BrowserTab, css, role, wait }
import ../helpers {
  Language, enter, figures, finished_on, flat_line_begun, mark, notices, open_on_phone, open_with,
  read_in, save_record, saved_by, sealed_line, three_courses_down,
}
import ../rules/survey { Level, line_over, ring_of }

with test_tabs

fn open_form(given: Situation) -> BrowserTab {
  tab = open_with(given)
  tab.click("Record progress")
  tab
}

fn is_open(tab: BrowserTab) -> Bool { tab.count(css(".record-form")) == 1 }

test "marking courses shows the plan's widths, which are saved with the time as one change" {
  tab = open_form(sealed_line())
  mark(tab, 3)
  expect tab.texts(css(".summary")) == [
    "Courses 2 to 3: 5 and 4 across",
    "Courses 1 to 3: 6, 5, and 4 across",
    "Courses 1 to 3: 6, 5, and 4 across",
    "Course 3: 4 across",
  ]
  expect tab.is_visible("Bags laid: 621") and saved_by(tab) == sealed_line()

  save_record(tab, "4")
  expect saved_by(tab) == three_courses_down() and not is_open(tab)

  tab.click("Undo")
  expect saved_by(tab) == sealed_line() and tab.is_disabled("Undo")
}

test "marking after a higher forecast fills in the new plan's widths, and says to check them" {
  tab = open_with(sealed_line())
  enter(tab, "Expected level", "65")
  tab.click("Record progress")
  mark(tab, 3)
  expect tab.is_visible("Bags laid: 753")
  expect tab.attribute("Mark as finished", "aria-describedby") == "check-widths"
  expect tab.texts(css("button + #check-widths"))
    == ["If the plan has changed since the bags went down, check the widths that this fills in."]
}

test "stretches can be marked to different heights, and each tick counts once" {
  tab = open_form(sealed_line())
  mark(tab, 2, ["A–B", "B–C"])
  mark(tab, 4, ["B–C", "D–E"])
  expect tab.texts(css(".summary")) == [
    "Course 2: 5 across",
    "Courses 1 to 4: 6, 5, 4, and 4 across",
    "Nothing laid",
    "Courses 3 to 4: 4 and 4 across",
  ]
}

test "the time left starts empty each time, and is required" {
  tab = open_form(three_courses_down())
  expect tab.value("Time left now") == ""

  mark(tab, 4)
  (typed, reason) = each(
    ("", "Enter the time that’s left now, so that no hour counts twice."),
    ("241", "Enter 0 to 240, with one decimal at most."),
  )
  save_record(tab, typed)
  expect tab.texts(role(:alert)) == [reason] and tab.is_focused("Time left now")
  expect saved_by(tab) == three_courses_down()

  enter(tab, "Time left now", "0")
  expect not is_open(tab) and tab.value("Time left") == "0"

  tab.click("Record progress")
  expect tab.value("Time left now") == ""
}

test "cancelling changes nothing, and leaves nothing in the form" {
  tab = open_form(sealed_line())
  mark(tab, 3)
  tab.type("Time left now", "4")
  if each(true, false) { tab.click("Cancel") } else { tab.press("escape") }
  expect saved_by(tab) == sealed_line() and tab.is_disabled("Undo")

  tab.click("Record progress")
  expect tab.texts(css(".summary")) == List.filled(4, "Nothing laid")
}

test "courses that were chosen but not marked aren't dropped without a word" {
  tab = open_form(sealed_line())
  tab.type("Courses that are finished", "Course 1")
  save_record(tab, "4")
  expect is_open(tab) and tab.texts(role(:alert))[0].starts_with("These aren’t marked yet.")
}

test "a width that overhangs, or can't be read, is refused with the reason until it's mended" {
  tab = open_form(three_courses_down())
  (field, typed, reason) = each(
    ("Course 2 on B–C", "7", "Course 2 on B–C can’t be 7 across, since course 1 is 6 across."),
    ("Course 1 on B–C", "4", "Course 2 on B–C can’t be 5 across, since course 1 is 4 across."),
    ("Course 5 on B–C", "1", "Course 5 on B–C can’t be 1 across, since course 4 is 0 across."),
    ("Course 3 on B–C", "2.5", "Course 3 on B–C: Enter a whole number from 0 to 1320."),
  )
  tab.click("Correct B–C")
  kept = tab.value(field)
  tab.type(field, typed)
  tab.click("Correct D–E")
  save_record(tab, "1")
  expect tab.texts(role(:alert)) == [reason] and saved_by(tab) == three_courses_down()
  expect tab.is_focused(css("[aria-invalid=true]"))

  tab.type(field, kept)
  tab.click("Save")
  expect saved_by(tab) == Situation { ..three_courses_down(), hours: 1 }
}

test "a width can be corrected either way, above the plan and above the aim" {
  tab = open_form(Situation { ..finished_on(3), water: 0, hours: 0 })
  tab.click("Correct A–B")
  tab.type("Course 7 on A–B", "")
  tab.type("Course 2 on A–B", "1320")
  tab.click("Correct D–E")
  expect tab.texts(css(".widths label"))[0] == "Course 3"

  tab.type("Course 3 on D–E", "2")
  save_record(tab, "0")
  laid = saved_by(tab)?.survey.pegs.map(peg => peg.laid.map(across => Int(across))) else []
  expect laid[0] == [1320, 4, 4, 3, 2] and laid[3] == [2]
}

test "with 26 pegs on a small phone, it all fits, and the time and Save stay in sight" {
  set_time_limit(120s)
  survey = ring_of(line_over(List.filled_by(26, i => Level(i * 7 % 30))))
  tab = open_with(Situation { ..sealed_line(), survey, hours: 240, sand: 999 })
  tab.resize(360, 640)
  read_in(tab, each(Language.all))
  tab.click(css(".record-buttons button"))
  tab.click(css(".record-form .segmented button:last-child"))
  tab.click(css("li:last-child > .stretch"))
  expect not tab.overflows_horizontally(css(".scrolling"))
  for box in tab.bounding_boxes(css(".record-form footer :is(input, button)")) {
    expect box.x >= 0.0 and box.x + box.width <= 360.0 and box.y + box.height <= 640.0
  }

  taps = tab.bounding_boxes(css(".record-form :is(button, .choices label, .widths input)"))
  expect taps.size > 52 and taps.all(box => box.height >= 40.0)
}

test "on a phone, the form can be saved or cancelled while there's a notice of a loss" {
  set_time_limit(120s)
  (width, height) = each((360, 740), (390, 844), (740, 360))
  tab = open_on_phone(flat_line_begun(), width, height)
  language = each(Language.all)
  read_in(tab, language)
  distance = if language == :urdu { "B سے C تک فاصلہ" } else { "Distance from B to C" }
  enter(tab, distance, "15")
  told = notices(tab)
  expect told.size == 1

  for button in ["footer > button:not(.primary)", "footer > button.primary"] {
    expect figures(tab)[1] == "140" and notices(tab) == told and tab.value(distance) == "15"

    tab.tap(css(".record-buttons button:first-child"))
    tab.type(css("#courses-to-mark"), "2")
    tab.tap(css("[aria-describedby=check-widths]"))
    tab.type(css("#hours-now"), "2")
    tab.tap(css(button))
    wait(1s)
    expect not is_open(tab)
  }

  expect figures(tab)[1..3] == ["441", "189"] and notices(tab).is_empty()
}
