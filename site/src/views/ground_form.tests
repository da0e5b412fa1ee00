import test_tabs { css }
import ../examples { Example }
import ../helpers { dip, enter, open_with, protected_to, verdict }
import ../rules/survey { line_over }
import ../rules/situation { Situation }

with test_tabs

test "lowering an end opens it, and a wall closes it up to the wall's top" {
  tab = open_with(dip())
  enter(tab, "Ground at peg D", "15")
  expect protected_to(tab) == "15 cm"

  tab.click("End A is sealed against a wall or bank")
  expect protected_to(tab) == "15 cm"

  tab.click("End D is sealed against a wall or bank")
  expect protected_to(tab) == "40 cm"

  enter(tab, "Top of the wall at D", "33")
  expect protected_to(tab) == "33 cm"
  expect verdict(tab)[1].ends_with("the wall at peg D, although the bags reach 40 cm.")
}

test "a ring has no open end, and asks for the way back to the first peg" {
  tab = open_with(Situation { ..dip(), survey: line_over([60, 0, 10]) })
  expect protected_to(tab) == "10 cm" and not tab.is_visible("Distance from C to A")

  tab.click("Ring")
  expect protected_to(tab) == "40 cm" and tab.is_visible("Distance from C to A")

  // The third course would now run 200 meters up that stretch, which leaves time for only two.
  enter(tab, "Distance from C to A", "500")
  expect protected_to(tab) == "20 cm"
}

test "a peg can be put in and taken out, and the others stay where they were" {
  tab = open_with(dip())
  tab.click("Add a peg after A")
  expect tab.texts(css(".letter")) == ["A", "B", "C", "D", "E"]
  expect tab.value("Ground at peg B") == "30" and tab.value("Distance from B to C") == "5"

  tab.click("Remove peg C")
  expect tab.value("Ground at peg C") == "20" and tab.value("Distance from B to C") == "15"
}

test "there are always from two to twenty-six pegs, and all of them are listed" {
  tab = open_with(Situation { ..dip(), survey: line_over([60, 0]) })
  expect tab.is_disabled("Remove peg A") and tab.is_disabled("Remove peg B")
  for _ in 0..24 { tab.click("Add a peg") }
  expect tab.is_disabled("Add a peg") and tab.count(css(".letter")) == 26
}

test "sealing an end doesn't raise the level on a wall that nobody measured" {
  tab = open_with(Example.open_end.situation())
  tab.click("End E is sealed against a wall or bank")
  expect protected_to(tab) == "35 cm" and verdict(tab)[0] == "The water gets in"
  expect tab.value("Top of the wall at E") == ""
}
