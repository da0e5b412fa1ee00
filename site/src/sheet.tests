import ./helpers { sealed_line }
import ./rules/plan { Plan }
import ./rules/record { FewWidths, stacked }

fn row_with(typed: List<Text>) -> Row { Row { first_course: 0, typed } }

test "a stretch has a field for each of its courses up to the aim, or to the top of the record" {
  given = sealed_line([[5, 4]])
  expect rows_of(given).map(row => (row.first_course, row.typed.size))
    == [(1, 6), (0, 7), (0, 7), (2, 5)]
  expect rows_of(Situation { ..given, water: -20 }).map(row => row.typed.join("/"))
    == ["5/4", "//", "//", ""]
}

test "marking courses fills in the plan's widths, and narrows nothing" (
  laid: FewWidths,
  courses: u8,
) {
  planned = Plan.of(sealed_line()).barrier
  before = stacked(laid)
  var row = copy rows_of(sealed_line([[], before]))[1]
  row.mark_finished(planned, courses % 8)

  after = row.widths() else panic("marking made a problem")
  needed = [6, 5, 4, 4, 3, 2, 1][..courses % 8]
  for at in 0..10 {
    expect Int(after.get(at) else 0) == max(Int(before.get(at) else 0), needed.get(at) else 0)
  }
}

test "a course can't be wider than the one under it, even if that's blank" {
  expect row_with(["6", "7"]).problem(1) == :overhang(7, 6)
  expect row_with(["6", "", "1"]).problem(2) == :overhang(1, 0)
  expect row_with(["۶", "6", "0", " "]).widths() == Widths([6, 6])
}

test "a row has widths just when none of its fields has a problem" (picks: List<u8>) {
  texts: List<Text> = ["", "0", "1", "2", "1320", "1321", "-1", "1.5", "x"]
  row = row_with(picks[..min(picks.size, 4)].map(pick => texts[pick % texts.size]))
  expect (row.widths() is none) == (row.first_problem() is not none)
}
