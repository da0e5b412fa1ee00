import test_tabs { css, open_tab }
import ../helpers { flat_line_begun, mark, open_with, saved_by, sealed_line, three_courses_down }

with test_tabs

test "the record is cleared after asking, and that can be undone" {
  tab = open_with(three_courses_down())
  tab.click("Clear the record")
  tab.click("Keep it")
  expect saved_by(tab) == three_courses_down()

  tab.click("Clear the record")
  tab.click("Clear it")
  expect saved_by(tab) == Situation { ..sealed_line(), hours: 4 }
  expect not tab.is_visible("Clear the record")

  tab.click("Undo")
  expect saved_by(tab) == three_courses_down()
}

test "the button that clears the record stays while a drag shows the plan without it" {
  tab = open_with(flat_line_begun())
  tab.point_at("Peg B", 10.0, 10.0)
  tab.pointer_down()
  tab.point_at("Peg B", 10.0, -30.0)
  expect not tab.is_visible("Protected now") and tab.is_visible("Clear the record")

  tab.pointer_up()
  expect not tab.is_visible("Clear the record")
}

test "another tab's change closes the form, whose widths may be of other ground" {
  tab = open_with(sealed_line())
  tab.click("Record progress")
  mark(tab, 3)
  open_tab("/").click("Remove peg A")
  expect tab.count(css(".record-form")) == 0 and tab.has_text(css(".toast"), "so it wasn’t saved")
  expect saved_by(tab)?.bags_laid() == 0
}
