import test_tabs { BrowserTab, css, open_tab, wait }
import ../examples { Example }
import ../helpers { advice_list, dip, enter, gist, message_lines, open_with, protected_to, verdict }
import ../rules/survey { line_over }
import ../rules/situation { Situation }

with test_tabs

const open_at_e = "Water above 35 cm comes round the open end at peg E. Carry the line on to higher ground, seal it against a wall, or close it into a ring."

const asks_for_wall =
  "Measure the top of the wall at peg E, and enter it. Until then, that end counts as open."

const asks_for_way_back = "Measure the distance from peg E back to A, and enter it. Until then, the plan is for a line, and not a ring."

test "lowering an end opens it, and a wall closes it up to the wall's top" {
  tab = open_with(dip())
  enter(tab, "Ground at peg D", "15")
  expect protected_to(tab) == "15 cm"

  tab.click("End A is sealed against a wall or bank")
  expect protected_to(tab) == "15 cm"

  tab.click("End D is sealed against a wall or bank")
  expect protected_to(tab) == "15 cm"

  enter(tab, "Top of the wall at D", "150")
  expect protected_to(tab) == "40 cm"

  enter(tab, "Top of the wall at D", "33")
  expect protected_to(tab) == "33 cm"
  expect verdict(tab)[1].ends_with("the wall at peg D, although the bags reach 40 cm.")
}

test "a ring has no open end, and asks for the way back to the first peg" {
  tab = open_with(Situation { ..dip(), survey: line_over([60, 0, 10]) })
  expect protected_to(tab) == "10 cm" and not tab.is_visible("Distance from C to A")

  tab.click("Ring")
  expect protected_to(tab) == "10 cm" and tab.is_visible("Distance from C to A")

  // This is the number that peg C already held, so entering it changes nothing but the ring.
  enter(tab, "Distance from C to A", "10")
  expect protected_to(tab) == "40 cm"

  // The third course would now run 200 meters up that stretch, which leaves time for only two.
  enter(tab, "Distance from C to A", "500")
  expect protected_to(tab) == "20 cm"
}

test "a peg can be put in and taken out, and the others stay where they were" {
  tab = open_with(dip())
  tab.click("Add a peg after A")
  expect tab.texts(css(".letter")) == ["A", "B", "C", "D", "E"]
  expect tab.value("Ground at peg B") == "30" and tab.value("Distance from B to C") == "5"

  tab.click("Remove peg C")
  expect tab.value("Ground at peg C") == "20" and tab.value("Distance from B to C") == "15"
}

test "there are always from two to twenty-six pegs, and all of them are listed" {
  tab = open_with(Situation { ..dip(), survey: line_over([60, 0]) })
  expect tab.is_disabled("Remove peg A") and tab.is_disabled("Remove peg B")
  for _ in 0..24 { tab.click("Add a peg") }
  expect tab.is_disabled("Add a peg") and tab.count(css(".letter")) == 26
}

test "sealing an end doesn't raise the level on a wall that nobody measured" {
  tab = open_with(Example.open_end.situation())
  tab.click("End E is sealed against a wall or bank")
  expect protected_to(tab) == "35 cm" and verdict(tab)[0] == "The water gets in"
  expect tab.value("Top of the wall at E") == ""
}

test "a wall's top is asked for until it's entered, even after a reload, and again after Undo" {
  tab = open_with(Example.open_end.situation())
  tab.click("End E is sealed against a wall or bank")
  tab.reload()
  expect gist(tab) == ["35 cm", "The water gets in", "1,331"]
  expect verdict(tab)[1].ends_with("the open end at peg E, although the bags reach 70 cm.")
  expect tab.value("Top of the wall at E") == "" and tab.count(css("#side-view .wall")) == 1
  expect tab.texts(css(".wall-top .request")) == ["Measure this and enter it."]
  expect advice_list(tab) == [open_at_e, asks_for_wall]
  expect message_lines(tab)[4..6] == [open_at_e, asks_for_wall]

  enter(tab, "Top of the wall at E", "55")
  expect gist(tab) == ["55 cm", "Above the water, but only just", "1,331"]
  expect tab.count(css(".request")) == 0 and tab.count(css("#side-view .wall")) == 2
  expect not advice_list(tab).has(asks_for_wall) and not message_lines(tab).has(asks_for_wall)

  tab.click("Undo")
  expect tab.value("Top of the wall at E") == "" and protected_to(tab) == "35 cm"
}

test "a wall's top comes back when its box is ticked again, but not once the end has moved" {
  tab = open_with(Example.open_end.situation())
  tab.click("End E is sealed against a wall or bank")
  enter(tab, "Top of the wall at E", "90")
  expect gist(tab) == ["70 cm", "The water stays out", "1,331"]

  tab.click("End E is sealed against a wall or bank")
  expect protected_to(tab) == "35 cm"

  tab.reload()
  tab.click("End E is sealed against a wall or bank")
  expect tab.value("Top of the wall at E") == "90" and protected_to(tab) == "70 cm"

  tab.click("Add a peg after E")
  tab.click("End F is sealed against a wall or bank")
  expect tab.value("Top of the wall at F") == "" and protected_to(tab) == "35 cm"
}

test "an empty field refuses a bad number without saying that another is in use" {
  tab = open_with(Example.open_end.situation())
  tab.click("End E is sealed against a wall or bank")
  enter(tab, "Top of the wall at E", "900")
  expect tab.texts(css(".refusal")) == ["Enter a whole number from -500 to 500."]
  expect protected_to(tab) == "35 cm"

  enter(tab, "Top of the wall at E", "")
  expect tab.count(css(".refusal")) == 0 and tab.count(css(".request")) == 1
}

test "choosing a ring doesn't raise the level on a way back that nobody measured" {
  tab = open_with(Example.open_end.situation())
  tab.click("Ring")
  expect gist(tab) == ["35 cm", "The water gets in", "1,331"]
  expect tab.value("Distance from E to A") == ""
}

test "a way back is asked for until it's entered, even after a reload, and again after Undo" {
  tab = open_with(Example.open_end.situation())
  tab.click("Ring")
  tab.reload()
  expect tab.attribute("Ring", "aria-pressed") == "true" and tab.value("Distance from E to A") == ""
  expect gist(tab) == ["35 cm", "The water gets in", "1,331"]
  expect tab.count(css(".by-stretch tbody tr")) == 4 and tab.value("Top of the wall at A") == "120"
  expect tab.texts(css(".pegs .request")) == ["Measure this and enter it."]
  expect advice_list(tab) == [open_at_e, asks_for_way_back]
  expect message_lines(tab)[4..6] == [open_at_e, asks_for_way_back]

  enter(tab, "Distance from E to A", "20")
  expect gist(tab) == ["60 cm", "Above the water, but only just", "1,327"]
  expect tab.count(css(".by-stretch tbody tr")) == 5 and tab.count(css(".request")) == 0
  expect tab.has_text(css(".advice"), "It takes 1,911 bags")
    and tab.is_focused("Distance from E to A")
  expect not advice_list(tab).has(asks_for_way_back)
    and not message_lines(tab).has(asks_for_way_back)

  tab.click("Undo")
  expect tab.value("Distance from E to A") == "" and protected_to(tab) == "35 cm"
}

test "a way back outlasts a switch to a line, but not once an end has moved" {
  tab = open_with(Example.open_end.situation())
  tab.click("Ring")
  enter(tab, "Distance from E to A", "20")
  tab.click("Line")
  expect protected_to(tab) == "35 cm"

  tab.reload()
  tab.click("Ring")
  expect tab.value("Distance from E to A") == "20" and protected_to(tab) == "60 cm"

  (button, last, way_back, level) = each(
    ("Remove peg E", "D", "", "22 cm"),
    ("Remove peg A", "D", "", "10 cm"),
    ("Add a peg after E", "F", "", "35 cm"),
    ("Add a peg after D", "F", "20", "60 cm"),
  )

  tab.click("Line")
  tab.click(button)
  tab.click("Ring")
  expect tab.value("Distance from {last} to A") == way_back and protected_to(tab) == level
  expect verdict(tab)[1].contains("the open end at peg") == way_back.is_empty()
}

test "until a ring is closed, pegs come and go as on a line, and no other distance closes it" {
  tab = open_with(Example.open_end.situation())
  tab.click("Ring")
  enter(tab, "Distance from D to E", "8")
  tab.click("Add a peg after E")
  tab.click("Remove peg A")
  expect tab.texts(css("#top-view .length")) == ["5 m", "7 m", "8 m", "5 m"]
  expect tab.value("Ground at peg E") == "35" and tab.value("Distance from E to A") == ""

  enter(tab, "Distance from E to A", "0")
  expect tab.texts(css(".refusal")) == ["Enter 0.1 to 500, with one decimal at most."]
}

test "a ring that isn't closed asks for its walls too, and a closed one doesn't" {
  tab = open_with(Example.open_end.situation())
  tab.click("Ring")
  tab.click("End E is sealed against a wall or bank")
  expect advice_list(tab) == [open_at_e, asks_for_wall, asks_for_way_back]

  enter(tab, "Distance from E to A", "5")
  expect advice_list(tab).is_empty() and tab.count(css(".request")) == 0
}

type Tap =
  | ring
  | line
  | seal_start
  | seal_finish
  | add_first
  | add_last
  | remove_first
  | remove_last
  | undo
  | reload

type Taps = List<Tap> where it.size <= 8

// The level, the bags and the drawings' lengths, pegs and walls.
fn plan_shown(tab: BrowserTab) -> List<Text> {
  tab.texts(css(".verdict strong, .verdict dd, #top-view .length, .peg, #side-view .wall"))
}

test "while nothing is measured, no choice of shape or seal changes the plan" (taps: Taps) {
  set_time_limit(5m)
  tab = open_with(Situation { ..dip(), survey: line_over([10, 0, 5, 15]), water: 5 })
  for tap in taps {
    before = plan_shown(tab)
    last = survey.letter(tab.count(css(".letter")) - 1)
    control = match tap {
      :ring => "Ring"
      :line => "Line"
      :seal_start => "End A is sealed against a wall or bank"
      :seal_finish => "End {last} is sealed against a wall or bank"
      :add_first => "Add a peg after A"
      :add_last => "Add a peg after {last}"
      :remove_first => "Remove peg A"
      :remove_last => "Remove peg {last}"
      :undo => "Undo"
      :reload => {
        tab.reload()
        continue
      }
    }

    if not tab.is_disabled(control) { tab.click(control) }
    if tap is :ring | :line | :seal_start | :seal_finish { expect plan_shown(tab) == before }
  }
}

test "a refused number doesn't move to another stretch when a peg is removed" {
  tab = open_with(dip())
  enter(tab, "Distance from B to C", "12x")
  expect tab.count(css(".refusal")) == 1

  tab.click("Remove peg A")
  expect tab.value("Distance from A to B") == "10" and tab.value("Distance from B to C") == "10"
  expect tab.count(css(".refusal")) == 0
}

test "text that's still being typed doesn't move to another stretch either" {
  set_time_limit(120s)
  tab = open_with(dip())
  typed = each("12", "12x")
  is_elsewhere = each(false, true)
  remover = if is_elsewhere { open_tab("/") } else { tab }

  // The check of the layout makes this run in Chromium, which has its own ways with a field's
  // focus.
  expect not tab.overflows_horizontally(css("html"))
  tab.type("Distance from B to C", typed)
  remover.click("Remove peg A")
  wait(1s)
  tab.click("Line")
  expect tab.value("Distance from A to B")
    == if typed == "12" and not is_elsewhere { "12" } else { "10" }
  expect tab.value("Distance from B to C") == "10" and tab.count(css(".refusal")) == 0
}

// The ground is flat and evenly pegged, so that no field is cleared just by a change in its number.
test "however a peg comes or goes, each field in the pegs' table shows the number in use" {
  set_time_limit(120s)
  tab = open_with(Situation { ..dip(), survey: line_over([7, 7, 7, 7, 7]) })
  tab.click("Ring")
  button = each("Add a peg after A", "Add a peg", "Remove peg A", "Remove peg C")
  steps = each<List<Text>>([button], [button, "Undo"], [button, "Undo", "Redo"])
  for step in steps[..steps.size - 1] { tab.click(step) }

  enter(tab, "Sand", "lots")
  for field in peg_fields(tab) { enter(tab, field, "12x") }
  expect tab.count(css(".pegs .refusal")) == peg_fields(tab).size

  tab.click(steps[steps.size - 1])
  expect tab.count(css(".pegs .refusal")) == 0 and tab.value("Sand") == "lots"

  shown = peg_fields(tab).map(field => tab.value(field))
  tab.reload()
  expect shown == peg_fields(tab).map(field => tab.value(field))
}

fn peg_fields(tab: BrowserTab) -> List<Text> {
  letters = tab.texts(css(".letter"))
  var fields = List<Text>()
  for i, letter in letters {
    fields.push("Ground at peg {letter}")
    fields.push("Distance from {letter} to {letters[(i + 1) % letters.size]}")
  }

  fields
}
