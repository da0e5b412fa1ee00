import test_tabs { BrowserTab, css }
import ../helpers { dip, enter, open_with }

with test_tabs

// The size of each part in centimeters, going by the volunteer, who is 160 cm tall.
fn drawn_sizes(tab: BrowserTab, part: Str) -> List<Text> {
  cm = tab.bounding_box(css(".volunteer")).height / 160.0
  tab.bounding_boxes(css(".cross-section {part}"))
    .map(box => "{(box.width / cm).to_fixed(0)} × {(box.height / cm).to_fixed(0)}")
}

test "the cut is to scale, at the deepest peg or a chosen one" {
  tab = open_with(dip())
  expect drawn_sizes(tab, ".bags") == ["100 × 10", "75 × 10", "50 × 10", "25 × 10"]
  expect drawn_sizes(tab, ".water")[0].ends_with("× 25")
  expect tab.is_visible("At peg B it stands 40 cm tall, on a base 4 bags across.")

  tab.type("Where to cut", "Peg C")
  expect drawn_sizes(tab, ".bags") == ["50 × 10", "25 × 10"]
  expect tab.texts(css(".base")) == ["Base 50 cm"]
  expect tab.is_visible("At peg C it stands 20 cm tall, on a base 2 bags across.")
}

test "the water is drawn on both sides if it gets in, even round an end" {
  tab = open_with(dip())
  expect tab.attribute(css(".cross-section .water"), "width") == "140"

  enter(tab, "Ground at peg D", "20")
  expect tab.attribute(css(".cross-section .water"), "width") == "420"
}

test "the cut goes back to the deepest peg if its own is removed" {
  tab = open_with(dip())
  tab.type("Where to cut", "Peg D")
  expect tab.is_visible("There are no bags at peg D.")

  tab.click("Remove peg D")
  expect tab.is_visible("At peg B it stands 40 cm tall, on a base 4 bags across.")

  tab.click("Undo")
  expect tab.is_visible("At peg B it stands 40 cm tall, on a base 4 bags across.")
}
