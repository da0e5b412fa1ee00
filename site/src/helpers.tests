// Steps that the page tests share.
import json
import test_tabs { BrowserTab, css, open_blank_tab, role }
import ./examples { Example }
import ./rules/plan { between_walls }
import ./rules/record { with_record }
import ./rules/situation { Situation }
import ./rules/survey { End, Peg, Survey, line_over, survey_of }

// Opens the page as if this had been entered on an earlier visit. A test can't fill `:unsent`
// before the page has loaded, so this uses the area that earlier versions saved in.
pub fn open_with(given: Situation) -> BrowserTab { visit_with(open_blank_tab(), given) }

// A touch screen has larger fields and buttons.
pub fn open_on_phone(given: Situation, width: Int, height: Int) -> BrowserTab {
  tab = open_blank_tab()
  tab.add_touch_screen()
  tab.resize(width, height)
  visit_with(tab, given)
}

fn visit_with(tab: BrowserTab, given: Situation) -> BrowserTab {
  tab.store(:local, "sandbags", json.encode(given))
  tab.visit("/")
  tab
}

pub fn saved_by(tab: BrowserTab) -> Situation? {
  text = tab.stored(:unsent, "sandbags") else try tab.stored(:local, "sandbags")
  json.try_decode<Situation>(text)
}

// Pegs at 60, 0, 20 and 50 cm, ten meters apart, and a crew that lays 60 bags an hour. The aim is
// 40 cm. One to four courses take 20, 79, 192 and 374 bags.
pub fn dip() -> Situation {
  Situation { ..between_walls(), survey: line_over([60, 0, 20, 50]), water: 25, margin: 15 }
}

// The open-end example, sealed at E. It plans seven courses of 6, 5, 4, 4, 3, 2 and 1 bags across,
// and D–E has no part of the first two.
pub fn sealed_line(laid: [List<Int>] = []) -> Situation {
  example = Example.open_end.situation()
  survey = Survey { ..example.survey, finish: End { meets_wall: true, wall_top: 120 } }
  Situation { ..example, survey: with_record(survey, laid) }
}

// Its first three courses are down, and there are four hours left. A–B has no part of the first.
pub fn three_courses_down() -> Situation {
  Situation { ..sealed_line([[5, 4], [6, 5, 4], [6, 5, 4], [4]]), hours: 4 }
}

// All seven courses are down, on its first few stretches.
pub fn finished_on(stretches: Size) -> Situation {
  all: List<Int> = [6, 5, 4, 4, 3, 2, 1]
  laid: List<List<Int>> = [all[1..], all, all, all[2..]]
  Situation { ..sealed_line(laid[..stretches]), hours: 3 }
}

// Flat ground between two walls, in stretches of 7 and 14 m. It plans 200 and 400 bags on them, in
// courses of 240, 180, 120 and 60.
pub fn flat_line() -> Situation {
  wall = End { meets_wall: true, wall_top: 120 }
  ground = survey_of([(0, 7), (0, 14), (0, 1)], false)
  Situation { ..sealed_line(), survey: Survey { ..ground, start: wall, finish: wall }, water: 25 }
}

// Its first two courses are down, which is 140 and 280 bags. There are 180 to lay.
pub fn flat_line_begun() -> Situation {
  Situation { ..flat_line(), survey: with_record(flat_line().survey, [[4, 3], [4, 3]]) }
}

// The open-end example's bags and helpers, with plenty of time and sand, across a deep gully.
pub fn gully() -> Situation {
  survey = Survey { pegs: line_over([280, 0, 280]).pegs.map(peg => Peg { ..peg, to_next: 3 }) }
  Situation { ..Example.open_end.situation(), survey, water: 255, sand: 200, hours: 48 }
}

pub table Language | link: Text | copy_button: Text {
  english          | "English"  | "Copy as a message"
  urdu             | "اردو"     | "پیغام کاپی کریں"
}

fn language_of(tab: BrowserTab) -> Language {
  if tab.attribute(css("html"), "lang") == "ur" { :urdu } else { :english }
}

pub fn read_in(tab: BrowserTab, language: Language) {
  if language_of(tab) != language { tab.click(language.link) }
}

pub fn enter(tab: BrowserTab, field: Str, text: Str) {
  tab.type(field, text)
  tab.press("enter")
}

// In the open form, marks the first few courses as finished on these stretches, or on all of them.
pub fn mark(tab: BrowserTab, courses: Int, stretches: [Text] = []) {
  tab.type("Courses that are finished", "Courses 1 to {courses}")
  tab.click(if stretches.is_empty() { "The whole line" } else { "Chosen stretches" })
  for stretch in stretches { tab.click(role(:checkbox, stretch)) }
  tab.click("Mark as finished")
}

pub fn save_record(tab: BrowserTab, hours: Str) {
  tab.type("Time left now", hours)
  tab.click("Save")
}

pub fn protected_to(tab: BrowserTab) -> Text { tab.texts(css(".verdict strong")).join("") }

pub fn verdict(tab: BrowserTab) -> List<Text> { tab.texts(css(".verdict h2, .verdict h2 ~ p")) }

// The level, the headline and the first figure, which with no record is the bags in all.
pub fn gist(tab: BrowserTab) -> List<Text> { [protected_to(tab), verdict(tab)[0], figures(tab)[0]] }

// The bags, sand and time that the plan takes. With a record, the level now and the bags laid come
// before those.
pub fn figures(tab: BrowserTab) -> List<Text> { tab.texts(css(".verdict dd")) }

pub fn advice_list(tab: BrowserTab) -> List<Text> { tab.texts(css(".advice li > span")) }

pub fn notices(tab: BrowserTab) -> List<Text> { tab.texts(css(".toast > span")) }

// One column of the table by "stretch" or by "course".
pub fn column_of(tab: BrowserTab, table: Str, label: Str) -> List<Text> {
  tab.texts(css(".by-{table} td[data-label='{label}']"))
}

pub fn copy_message(tab: BrowserTab) -> Text {
  tab.click(language_of(tab).copy_button)
  tab.copied() else ""
}

pub fn message_lines(tab: BrowserTab) -> List<Text> {
  copy_message(tab).lines().map(line => "{line}")
}
