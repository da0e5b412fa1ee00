import test_tabs { css, open_blank_tab, open_tab, role, wait }
import ../helpers { dip, enter, open_with, protected_to }

with test_tabs

test "a number that's refused changes nothing, and the field says so until it's mended" {
  tab = open_with(dip())
  enter(tab, "Expected level", each("900", "0.6", "", "high"))
  expect tab.texts(role(:alert)) == ["Enter a whole number from -500 to 500. Still using 25."]
  expect protected_to(tab) == "40 cm"

  enter(tab, "Expected level", "25")
  expect tab.count(css(".refusal")) == 0
}

test "a click lands even if the number that it leaves behind moves the button" {
  tab = open_tab("/")
  tab.resize(1400, 1500)
  top = tab.bounding_box(css(".crew")).y

  // Water this high adds a warning about each end.
  tab.type("Expected level", "120")
  tab.click("Use this division")
  expect tab.bounding_box(css(".crew")).y != top
  expect tab.value("Filling: people") == "15" and tab.count(css(".urgent")) == 2
}

test "a number is taken before the button that's clicked next acts on it" {
  tab = open_blank_tab()
  tab.add_touch_screen()
  tab.visit("/")
  tab.type("Filling: people", "20")
  tab.click("Filling: one more")
  expect tab.value("Filling: people") == "21"

  tab.type("Filling: people", "30")
  tab.tap("Filling: one more")
  expect tab.value("Filling: people") == "31"
}

test "a number is taken even if the press that left it never ends" {
  tab = open_with(dip())
  tab.type("Time left", "2")
  tab.point_at(css("h1"), 5.0, 5.0)
  tab.pointer_down()
  wait(1s)
  expect protected_to(tab) == "20 cm"
}
