import test_tabs
import ../helpers { dip, enter, open_with, protected_to }

with test_tabs

test "the sand limits the height" {
  tab = open_with(dip())

  // Three courses take 192 bags, of 8.75 liters each.
  enter(tab, "Sand", "1.7")
  expect tab.is_visible("That sand fills 194 bags. A heap of 100 cubic feet is 2.8 m³.")
  expect protected_to(tab) == "30 cm"

  enter(tab, "Sand", "1.6")
  expect protected_to(tab) == "20 cm"
}

test "a usual sack fills in the bag's size, which can then be corrected" {
  tab = open_with(dip())
  tab.click("Grain sack")
  expect [tab.value("Length"), tab.value("Width"), tab.value("Thickness")] == ["50", "35", "12"]
  expect tab.attribute("Grain sack", "aria-pressed") == "true"
  expect tab.screen().contains("about 34 kg") and protected_to(tab) == "48 cm"

  enter(tab, "Thickness", "14")
  expect tab.attribute("Grain sack", "aria-pressed") == "false" and protected_to(tab) == "42 cm"
}

test "a wider base takes longer" {
  tab = open_with(dip())
  enter(tab, "Time left", "7")
  expect protected_to(tab) == "40 cm"

  // Four courses now take 5 × 20 + 4 × 39 + 3 × 54 + 2 × 69 = 556 bags, and there's time for 420.
  tab.type("Width of the base", "3 × the height (sturdier)")
  expect protected_to(tab) == "30 cm"
}
