import test_tabs { BrowserTab, css }
import ../helpers { dip, enter, finished_on, open_with, three_courses_down }
import ../rules/situation { Situation }

with test_tabs

// The size of each part in centimeters, going by the volunteer, who is 160 cm tall.
fn drawn_sizes(tab: BrowserTab, part: Str) -> List<Text> {
  cm = tab.bounding_box(css(".volunteer")).height / 160.0
  tab.bounding_boxes(css(".cross-section {part}"))
    .map(box => "{(box.width / cm).to_fixed(0)} × {(box.height / cm).to_fixed(0)}")
}

test "the cut is to scale, at the deepest peg or a chosen one" {
  tab = open_with(dip())
  expect drawn_sizes(tab, ".bags") == ["100 × 10", "75 × 10", "50 × 10", "25 × 10"]
  expect drawn_sizes(tab, ".water")[0].ends_with("× 25")
  expect tab.is_visible("At peg B it stands 40 cm tall, on a base 4 bags across.")

  tab.type("Where to cut", "Peg C")
  expect drawn_sizes(tab, ".bags") == ["50 × 10", "25 × 10"]
  expect tab.texts(css(".base")) == ["Base 50 cm"]
  expect tab.is_visible("At peg C it stands 20 cm tall, on a base 2 bags across.")
}

test "the water is drawn on both sides if it gets in, even round an end" {
  tab = open_with(dip())
  expect tab.attribute(css(".cross-section .water"), "width") == "140"

  enter(tab, "Ground at peg D", "20")
  expect tab.attribute(css(".cross-section .water"), "width") == "420"
}

test "the cut goes back to the deepest peg if its own is removed" {
  tab = open_with(dip())
  tab.type("Where to cut", "Peg D")
  expect tab.is_visible("There are no bags at peg D.")

  tab.click("Remove peg D")
  expect tab.is_visible("At peg B it stands 40 cm tall, on a base 4 bags across.")

  tab.click("Undo")
  expect tab.is_visible("At peg B it stands 40 cm tall, on a base 4 bags across.")
}

test "the cut tells the laid bags from those that widen and raise them" {
  tab = open_with(Situation { ..three_courses_down(), water: 70, hours: 6.5 })
  expect drawn_sizes(tab, ".recorded") == ["150 × 10", "125 × 10", "100 × 10"]
  expect drawn_sizes(tab, ".bags")[..4] == ["25 × 10", "25 × 10", "25 × 10", "100 × 10"]
  expect tab.is_visible("At peg C the plan is 80 cm tall, and needs a base 7 bags across.")
}

test "it shows one stretch's laid bags, even above the plan, and names that stretch" {
  tab = open_with(Situation { ..finished_on(3), hours: 0 })
  expect drawn_sizes(tab, ".recorded").size == 7 and tab.count(css(".cross-section .bags")) == 0
  expect tab.has_text(css(".cross-section"), "already laid on C–D")

  tab.type("Where to cut", "Peg A")
  expect drawn_sizes(tab, ".recorded") == ["100 × 10", "75 × 10", "50 × 10", "25 × 10"]
  expect tab.is_visible("The plan needs no bags at peg A.")

  enter(tab, "Time left", "2")
  tab.type("Where to cut", each("Peg D", "Peg E"))
  expect tab.count(css(".cross-section .recorded")) == 0
  expect tab.is_visible("None of these are laid yet on D–E.")
}
