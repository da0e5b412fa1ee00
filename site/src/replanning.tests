// Planning on from a record, from start to finish, as a volunteer would do it.
import test_tabs { BrowserTab, css, open_tab, role }
import ./helpers {
  advice_list, column_of, enter, figures, gist, gully, mark, message_lines, open_with, protected_to,
  save_record, verdict,
}
import ./rules/situation { Situation }

with test_tabs

fn open_sealed() -> BrowserTab {
  tab = open_tab("/")
  tab.click("Start from…")
  tab.click("Example: a line with an open end")
  tab.click("End E is sealed against a wall or bank")
  enter(tab, "Top of the wall at E", "120")
  expect gist(tab) == ["70 cm", "The water stays out", "1,331"]
  tab
}

fn record(tab: BrowserTab, courses: Int, hours: Str, stretches: [Text] = []) {
  tab.click("Record progress")
  mark(tab, courses, stretches)
  save_record(tab, hours)
}

// The levels now and planned, and the bags laid and to lay, on which both tables have to agree.
fn levels_and_bags(tab: BrowserTab) -> List<Text> {
  bags = figures(tab)[1..3]
  expect tab.texts(css(".total b")) == bags + bags
  [figures(tab)[0], protected_to(tab), bags[0], bags[1]]
}

test "three finished courses count toward the plan, through a reload and until Undo" {
  tab = open_sealed()
  record(tab, 3, "")
  expect tab.is_visible("Save") and tab.value("Time left") == "10"

  save_record(tab, "4")
  is_reloaded = each(false, true)
  if is_reloaded { tab.reload() }
  expect figures(tab) == ["30 cm", "621", "710", "6.3 m³", "3 h 57 min"]
  expect protected_to(tab) == "70 cm" and verdict(tab)[0] == "The water stays out"
  expect column_of(tab, "stretch", "Laid") == ["117", "225", "235", "44"]
  expect column_of(tab, "stretch", "To lay") == ["180", "150", "200", "180"]
  expect tab.is_visible("Sand left for 1,207 bags")
  if is_reloaded { return }

  tab.click("Undo")
  expect figures(tab) == ["1,331", "11.7 m³", "7 h 24 min"] and tab.value("Time left") == "10"
}

test "when the forecast rises, widening what's there reaches higher than starting again" {
  tab = open_sealed()
  record(tab, 3, "4")
  enter(tab, "Expected level", "70")
  enter(tab, "Time left", "6.5")
  expect levels_and_bags(tab) == ["30 cm", "80 cm", "621", "1,126"]
  expect verdict(tab)[0] == "Above the water, but only just" and figures(tab)[4] == "6 h 16 min"
  expect column_of(tab, "course", "Across to add")[..3]
    == ["1 on B–C and C–D", "1 on A–B, B–C, and C–D", "1 on A–B, B–C, C–D, and D–E"]
  expect column_of(tab, "course", "To lay") == ["25", "43", "64", "284", "284", "213", "142", "71"]
  expect tab.has_text(css(".advice"), "It still lacks 1,613 bags")
  expect advice_list(tab)[0] == "Find 3.6 m³ more sand."

  enter(tab, "Time left", "9")
  enter(tab, "Sand", "20")
  expect protected_to(tab) == "90 cm"

  tab.click("Clear the record")
  tab.click("Clear it")
  enter(tab, "Time left", "6.5")
  enter(tab, "Sand", "16")
  expect protected_to(tab) == "60 cm" and verdict(tab)[0] == "The water gets in"
}

test "with little time one course is added, and with no sand left none is" {
  tab = open_sealed()
  record(tab, 3, "4")
  enter(tab, "Time left", "1")
  expect protected_to(tab) == "40 cm"
    and column_of(tab, "course", "To lay") == ["0", "0", "0", "71"]

  enter(tab, "Sand", "5")
  expect levels_and_bags(tab) == ["30 cm", "30 cm", "621", "0"]
  expect tab.is_visible("Sand left for 0 bags") and advice_list(tab)[0] == "Find 6.7 m³ more sand."
}

test "one bare stretch holds the level down, and gets all the bags to lay" {
  tab = open_sealed()
  record(tab, 7, "1", ["A–B", "B–C", "C–D"])
  expect levels_and_bags(tab) == ["20 cm", "60 cm", "1,107", "152"]
  expect column_of(tab, "stretch", "To lay") == ["0", "0", "0", "152"]

  enter(tab, "Time left", "1.3")
  expect levels_and_bags(tab) == ["20 cm", "70 cm", "1,107", "224"]

  tab.click("Record progress")
  tab.click("Correct B–C")
  tab.type("Course 2 on B–C", "7")
  expect tab.texts(role(:alert))
    == ["Course 2 on B–C can’t be 7 across, since course 1 is 6 across."]
}

test "a finished barrier outlasts lower water, an open end and a wider base" {
  tab = open_sealed()
  record(tab, 7, "3")
  expect levels_and_bags(tab) == ["70 cm", "70 cm", "1,331", "0"]

  enter(tab, "Expected level", "20")
  expect levels_and_bags(tab) == ["70 cm", "70 cm", "1,331", "0"]

  enter(tab, "Expected level", "50")
  tab.click("End E is sealed against a wall or bank")
  expect levels_and_bags(tab) == ["35 cm", "35 cm", "1,331", "0"]
  expect verdict(tab)[0] == "The water gets in"

  tab.click("End E is sealed against a wall or bank")
  tab.type("Width of the base", "3 × the height (sturdier)")
  enter(tab, "Time left", "0")
  expect levels_and_bags(tab) == ["50 cm", "50 cm", "1,331", "0"]
    and column_of(tab, "course", "Laid").size == 7
}

test "a new stretch starts bare, and the others keep their record" {
  tab = open_sealed()
  record(tab, 7, "3")
  tab.click("Add a peg after E")
  enter(tab, "Distance from E to F", "5")
  enter(tab, "Ground at peg F", "80")
  expect levels_and_bags(tab) == ["30 cm", "70 cm", "1,331", "51"]
  expect column_of(tab, "stretch", "To lay") == ["0", "0", "0", "0", "51"]
    and tab.count(css(".toast")) == 0
}

test "stretches keep their record when their pegs are relettered" {
  tab = open_sealed()
  record(tab, 7, "3")
  tab.click("Remove peg A")
  expect levels_and_bags(tab) == ["10 cm", "10 cm", "1,034", "0"]
  expect column_of(tab, "stretch", "Laid") == ["375", "435", "224"]
  expect verdict(tab)[1].contains("the open end at peg A")
}

test "a stretch that's forgotten is planned afresh" {
  tab = open_sealed()
  record(tab, 7, "3")
  enter(tab, "Ground at peg E", "40")
  expect tab.has_text(css(".toast"), "D–E is forgotten")
  expect levels_and_bags(tab) == ["20 cm", "70 cm", "1,107", "212"]

  tab.click(css(".toast button", text: "Undo"))
  expect levels_and_bags(tab) == ["70 cm", "70 cm", "1,331", "0"]

  (field, typed) = each(("Ground at peg C", "-5"), ("Length", "40"))
  enter(tab, field, typed)
  expect tab.has_text(css(".toast"), "The whole record is forgotten") and figures(tab).size == 3
}

test "a tall barrier that's laid stays too tall to trust when the water falls" {
  tab = open_with(Situation { ..gully(), water: 136 })
  record(tab, 16, "0")
  enter(tab, "Expected level", "100")
  expect levels_and_bags(tab) == ["160 cm", "160 cm", "544", "0"]
  expect verdict(tab)[0] == "Above the water, but too tall to trust"
  expect advice_list(tab)[0]
    .starts_with("The bags that are laid reach 160 cm above the lowest peg.")
  expect message_lines(tab).has(advice_list(tab)[0])
}

test "the example in README.md runs as it's shown" {
  tab = open_tab("/")
  tab.click("Start from…")
  tab.click("Two pegs on flat ground")
  tab.click("Add a peg")
  enter(tab, "Distance from A to B", "7")
  enter(tab, "Distance from B to C", "14")
  enter(tab, "Expected level", "25")
  expect verdict(tab)[0] == "The water gets in" and tab.count(css(".urgent")) == 2

  for peg in ["A", "C"] {
    tab.click("End {peg} is sealed against a wall or bank")
    enter(tab, "Top of the wall at {peg}", "120")
  }

  expect tab.is_visible("In 10 h, protected to")
  expect gist(tab)[..2] == ["40 cm", "The water stays out"]
  expect figures(tab) == ["600", "5.3 m³", "6 h 15 min"]
  expect column_of(tab, "stretch", "Bags") == ["200", "400"]

  enter(tab, "Time left", "4")
  expect gist(tab)[..2] == ["30 cm", "Above the water, but only just"]

  tab.click("Divide them")
  expect message_lines(tab).has("Helpers: 15 filling, 9 carrying, 6 laying")
  expect protected_to(tab) == "40 cm"

  record(tab, 2, "2")
  expect levels_and_bags(tab) == ["20 cm", "40 cm", "420", "180"]
}
