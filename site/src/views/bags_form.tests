import test_tabs { open_tab, role }
import ../helpers { dip, enter, flat_line, open_with, protected_to, saved_by, three_courses_down }
import ../rules/situation { Situation }

with test_tabs

test "the sand limits the height" {
  tab = open_with(dip())

  // Three courses take 192 bags, of 8.75 liters each.
  enter(tab, "Sand", "1.7")
  expect tab.is_visible("That sand fills 194 bags. A heap of 100 cubic feet is 2.8 m³.")
  expect protected_to(tab) == "30 cm"

  enter(tab, "Sand", "1.6")
  expect protected_to(tab) == "20 cm"
}

test "a usual sack fills in the bag's size, which can then be corrected" {
  tab = open_with(dip())
  tab.click("Grain sack")
  expect [tab.value("Length"), tab.value("Width"), tab.value("Thickness")] == ["50", "35", "12"]
  expect tab.attribute("Grain sack", "aria-pressed") == "true"
  expect tab.screen().contains("about 34 kg") and protected_to(tab) == "48 cm"

  enter(tab, "Thickness", "14")
  expect tab.attribute("Grain sack", "aria-pressed") == "false" and protected_to(tab) == "42 cm"
}

test "a wider base takes longer" {
  tab = open_with(dip())
  enter(tab, "Time left", "7")
  expect protected_to(tab) == "40 cm"

  // Four courses now take 5 × 20 + 4 × 39 + 3 × 54 + 2 × 69 = 556 bags, and there's time for 420.
  tab.type("Width of the base", "3 × the height (sturdier)")
  expect protected_to(tab) == "30 cm"
}

test "spares are saved and undone as one change, which leaves the record alone" {
  tab = open_with(three_courses_down())
  expect tab.value("Spare bags") == "0"
  expect tab.is_visible("Some sacks always tear. Spares are empty sacks, and take no sand or time.")

  enter(tab, "Spare bags", "10")
  expect saved_by(tab) == Situation { ..three_courses_down(), spares: 10 }
  expect not tab.screen().contains("forgotten")

  tab.click("Undo")
  expect tab.value("Spare bags") == "0" and saved_by(tab) == three_courses_down()

  tab.click("Redo")
  tab.reload()
  expect tab.value("Spare bags") == "10"
}

test "spares that aren't a whole percentage up to 50 are refused" {
  tab = open_with(flat_line())
  enter(tab, "Spare bags", "10")
  enter(tab, "Spare bags", each("51", "−1", "-1", "2.5", ""))
  expect tab.texts(role(:alert)) == ["Enter a whole number from 0 to 50. Still using 10."]
  expect saved_by(tab)?.spares == 10
}

test "starting from any example puts the spares back to 0, after asking" {
  tab = open_tab("/")
  enter(tab, "Spare bags", "10")
  tab.click("Start from…")
  tab.click(
    each(
      "Example: a hollow between two banks",
      "Example: a ring round the clinic",
      "Example: a line with an open end",
      "Two pegs on flat ground",
    )
  )
  tab.click("Replace them")
  expect tab.value("Spare bags") == "0"
}
