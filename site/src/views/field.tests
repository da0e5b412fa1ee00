import test_tabs { BrowserTab, css }
import ../helpers { enter, flat_line, gist, message_lines, open_with }

with test_tabs

const stays_out = "The water stays out"

fn named(tab: BrowserTab) -> List<Text> { tab.texts(css(".verdict li")) }

// Whether anything on the page is green, or it or the message says that the water stays out.
fn reassures(tab: BrowserTab) -> Bool {
  tab.count(css("[data-outcome=safe]")) > 0
    or tab.has_text(css("body"), stays_out)
    or message_lines(tab).has(stays_out)
}

test "a refused forecast is named with the number in use, and the water isn't said to stay out" {
  tab = open_with(flat_line())
  expect reassures(tab)

  enter(tab, "Expected level", "90.5")
  water = "The entry in “Expected level” is refused, so 25 is still in use."
  expect not reassures(tab) and named(tab) == [water] and message_lines(tab)[2] == water
  expect gist(tab) == ["40 cm", "Not sure, since a number is refused", "600"]
  for minute in ["0", "180", "200"] {
    tab.type("Time worked", minute)
    expect not reassures(tab)
  }

  enter(tab, "Time left", "0.75")
  time = "The entry in “Time left” is refused, so 10 is still in use."
  expect named(tab) == [water, time] and message_lines(tab)[2..4] == [water, time]

  enter(tab, "Time left", "10")
  enter(tab, "Expected level", "91")
  expect gist(tab)[..2] == ["70 cm", "The water gets in"] and named(tab).is_empty()
  expect not message_lines(tab).any(line => line.contains("refused"))
}

test "a peg's refusal counts until it's cleared, and one of the spares doesn't count" {
  tab = open_with(flat_line())
  enter(tab, "Ground at peg B", "x")
  expect not reassures(tab)
  expect named(tab) == ["The entry in “Ground at peg B” is refused, so 0 is still in use."]

  tab.click("Add a peg after A")
  expect gist(tab)[1] == stays_out and tab.attribute(css(".verdict"), "data-outcome") == "safe"

  enter(tab, "Spare bags", "51")
  expect tab.count(css(".refusal")) == 1 and named(tab).is_empty()
  expect tab.attribute(css(".verdict"), "data-outcome") == "safe"
}
