import test_tabs { BrowserTab, css }
import ./helpers { enter, flat_line, gist, message_lines, open_on_phone, open_with, read_in }
import ./rules/situation { Situation }
import ./rules/survey { Survey }

with test_tabs

const stays_out = "The water stays out"

fn named(tab: BrowserTab) -> List<Text> { tab.texts(css(".verdict li")) }

fn green() -> Text {
  css("[data-outcome=safe], .page:not(.has-refusal) .supply:not(.short)")
}

// Whether anything on the page is green, or it or the message says that the water stays out.
fn reassures(tab: BrowserTab) -> Bool {
  tab.count(green()) > 0
    or tab.has_text(css("body"), stays_out)
    or message_lines(tab).has(stays_out)
}

test "a refused forecast is named with the number in use, and the water isn't said to stay out" {
  tab = open_with(flat_line())
  expect reassures(tab)

  enter(tab, "Expected level", "90.5")
  water = "The entry in “Expected level” is refused, so 25 is still in use."
  expect not reassures(tab) and named(tab) == [water] and message_lines(tab)[2] == water
  expect gist(tab) == ["40 cm", "Not sure, since a number is refused", "600"]
  for minute in ["0", "180", "200"] {
    tab.type("Time worked", minute)
    expect not reassures(tab)
  }

  enter(tab, "Time left", "0.75")
  time = "The entry in “Time left” is refused, so 10 is still in use."
  expect named(tab) == [water, time] and message_lines(tab)[2..4] == [water, time]

  enter(tab, "Time left", "10")
  enter(tab, "Expected level", "91")
  expect gist(tab)[..2] == ["70 cm", "The water gets in"] and named(tab).is_empty()
  expect not message_lines(tab).any(line => line.contains("refused"))
}

test "a peg's refusal counts until it's cleared, and one of the spares doesn't count" {
  tab = open_with(flat_line())
  enter(tab, "Ground at peg B", "x")
  expect not reassures(tab)
  expect named(tab) == ["The entry in “Ground at peg B” is refused, so 0 is still in use."]

  tab.click("Add a peg after A")
  expect gist(tab)[1] == stays_out and tab.attribute(css(".verdict"), "data-outcome") == "safe"

  enter(tab, "Spare bags", "51")
  expect tab.count(css(".refusal")) == 1 and named(tab).is_empty()
  expect tab.attribute(css(".verdict"), "data-outcome") == "safe"
}

test "a refusal takes the place of good news, and is added to bad news" {
  (given, headline) = each(
    (Situation { ..flat_line(), hours: 2 }, "Not sure, since a number is refused"),
    (Situation { ..flat_line(), hours: 1 }, "The water gets in"),
  )
  tab = open_with(given)
  enter(tab, "Sand", "-1")
  expect gist(tab)[1] == headline and tab.has_text(css(".pinned"), headline)
  expect message_lines(tab)[1..3] == [headline] + named(tab)
}

test "a barrier that's too tall to trust keeps that headline during a refusal" {
  tab = open_with(flat_line())
  enter(tab, "Top of the wall at A", "200")
  enter(tab, "Top of the wall at C", "200")
  enter(tab, "Sand", "100")
  enter(tab, "Time left", "48")
  enter(tab, "Expected level", "145")
  too_tall = "Above the water, but too tall to trust"
  expect gist(tab) == ["160 cm", too_tall, "6,900"]

  enter(tab, "Sand", "x")
  sand = "The entry in “Sand” is refused, so 100 is still in use."
  expect gist(tab) == ["160 cm", too_tall, "6,900"] and named(tab) == [sand]
  expect message_lines(tab)[1..3] == [too_tall, sand]
}

test "a count that would make too many helpers goes back, and leaves no refusal standing" {
  tab = open_with(flat_line())
  enter(tab, "Filling: people", "990")
  expect tab.is_visible("The page can plan for 999 helpers at most.")
  expect tab.value("Filling: people") == "15"
  expect gist(tab)[1] == stays_out and named(tab).is_empty()
  expect not message_lines(tab).any(line => line.contains("refused"))
}

test "text that's refused only as Copy is pressed is in that message" {
  tab = open_on_phone(flat_line(), 360, 740)
  tab.type("Expected level", "90.5")
  if each(true, false) { tab.tap("Copy as a message") } else { tab.click("Copy as a message") }
  copied = tab.copied() else ""
  expect copied.contains("“Expected level”") and not copied.contains(stays_out)
}

test "a refusal is told in Urdu too" {
  tab = open_with(with_every_field())
  read_in(tab, :urdu)
  enter(tab, "متوقع سطح", "90.5")
  enter(tab, "C سے A تک فاصلہ", "0")
  expect gist(tab)[1] == "یقینی نہیں، کیونکہ ایک عدد قبول نہیں ہوا"
  expect named(tab).map(line => line.cut_text(" کا اندراج قبول نہیں ہوا").0)
    == ["خانہ ”متوقع سطح“", "خانہ ”C سے A تک فاصلہ“"]
  expect named(tab)[0].contains("25")
}

// With both ends sealed and a ring that isn't closed, every kind of field is on the page.
fn with_every_field() -> Situation {
  Situation { ..flat_line(), survey: Survey { ..flat_line().survey, wants_ring: true } }
}

// Each has the number that's in use. The way back has none.
const fields: List<(Text, Text?)> = [
  ("Expected level", "25"),
  ("Safety margin", "15"),
  ("Time left", "10"),
  ("Ground at peg A", "0"),
  ("Ground at peg B", "0"),
  ("Ground at peg C", "0"),
  ("Distance from A to B", "7"),
  ("Distance from B to C", "14"),
  ("Distance from C to A", none),
  ("Top of the wall at A", "120"),
  ("Top of the wall at C", "120"),
  ("Length", "35"),
  ("Width", "25"),
  ("Thickness", "10"),
  ("Sand", "16"),
  ("Filling: people", "15"),
  ("Carrying: people", "9"),
  ("Laying: people", "6"),
  ("Filling: each manages", "12"),
  ("Carrying: each manages", "20"),
  ("Laying: each manages", "30"),
]

fn number_fields(also: Str = "") -> Text {
  css("input[inputmode]:not([aria-label='Spare bags']){also}")
}

test "every number that the plan rests on is named when it's refused, and nothing reassures" {
  set_time_limit(120s)
  tab = open_with(with_every_field())
  expect tab.count(number_fields()) == fields.size

  for (field, in_use) in fields {
    enter(tab, field, "x")
    line = if in_use is some(number) {
      "The entry in “{field}” is refused, so {number} is still in use."
    } else {
      "The entry in “{field}” is refused, so the plan does without it."
    }

    expect not reassures(tab) and named(tab) == [line] and message_lines(tab).has(line)

    enter(tab, field, in_use else "")
    expect named(tab).is_empty() and reassures(tab)
  }
}

// These are the ways in which a field goes, is renamed, or gets a new number from elsewhere.
table Move   | control: Text {
  seal_start | "End A is sealed against a wall or bank"
  line       | "Line"
  ring       | "Ring"
  split      | "Add a peg after A"
  extend     | "Add a peg"
  remove     | "Remove peg B"
  sack       | "Grain sack"
  helper     | "Filling: one more"
  undo       | "Undo"
  redo       | "Redo"
}

type Moves = List<Move> where it.size <= 4

test "as fields come, go and are renamed, the verdict names just those that hold refused text" (
  moves: Moves,
) {
  set_time_limit(5m)
  tab = open_with(with_every_field())
  for field in [
    "Ground at peg B",
    "Distance from C to A",
    "Top of the wall at A",
    "Top of the wall at C",
    "Length",
    "Filling: people",
  ] {
    enter(tab, field, "x")
  }

  for move in moves {
    if tab.is_enabled(move.control) { tab.click(move.control) }
    labels = Set.of(named(tab).map(line => label_in(line)))
    expect named(tab).size == labels.size == tab.count(number_fields(also: "[aria-invalid=true]"))
    for label in labels { expect tab.value(label) == "x" }
    expect labels.is_empty() or tab.count(green()) == 0
  }
}

fn label_in(line: Str) -> Text { (line.cut_text("“").1 else "").cut_text("”").0 }
