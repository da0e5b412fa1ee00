import test_tabs { css, open_tab }
import ./entry { Quantity, write_tenths }
import ./examples { Example }
import ./helpers {
  column_of, copy_message, dip, enter, figures, finished_on, flat_line, flat_line_begun, gist,
  message_lines, open_with, read_in, three_courses_down,
}
import ./rules/situation { Situation }
import ./rules/survey { Level, line_over }

with test_tabs

test "the message has the verdict, the crew and each stretch that needs bags" {
  tab = open_with(dip())
  enter(tab, "Time left", "2.5")
  enter(tab, "Carrying: people", "4")
  enter(tab, "Laying: people", "3")
  expect copy_message(tab) == """
    In 2 h 30 min, protected to 20 cm
    The water gets in
    That is 5 cm below the water, which is expected at 25 cm.
    The lowest point is the top of the barrier.
    The full barrier has 4 courses. It takes 374 bags and 3.3 m³ of sand.
    Helpers: 5 filling, 4 carrying, 3 laying
    Bags in all: 79
    A–B: 20 bags, base up to 50 cm
    B–C: 59 bags, base up to 50 cm
    """
}

test "a message about a tall barrier says that it can't be trusted, and why" {
  tall = Situation { ..dip(), survey: line_over([300, 0, 300]), water: 250, hours: 240, sand: 99 }
  tab = open_with(tall)
  lines = message_lines(tab)
  expect lines[1] == "Above the water, but too tall to trust"
  expect lines[4].starts_with("The full barrier would stand 270 cm tall. One that tall can slide")
}

test "an example's message begins by saying that it's made up" {
  tab = open_tab("/")
  expect copy_message(tab).starts_with("This ground is made up.\nIn 10 h, protected to 60 cm")
}

test "every warning that's on the page is in the message" (
  example: Example?,
  start: Level,
  finish: Level,
  water: Level,
) {
  set_time_limit(5m)
  survey = example?.situation().survey else line_over([start, 0, finish])
  tab = open_with(Situation { ..dip(), survey, water })
  lines = message_lines(tab)
  for warning in tab.texts(css(".urgent > span")) { expect lines.has(warning) }
  expect lines.has("This ground is made up.") == (tab.count(css(".example-notice")) == 1)
}

test "with a record, the message has what's protected now, what's laid and what the plan takes" {
  tab = open_with(three_courses_down())
  expect copy_message(tab) == """
    In 4 h, protected to 70 cm
    The water stays out
    That is 20 cm above the water, which is expected at 50 cm.
    The lowest point is the top of the barrier.
    Protected now: 30 cm
    Helpers: 15 filling, 9 carrying, 6 laying
    Bags laid: 621
    This plan takes: 710 bags, 6.3 m³ of sand and 3 h 57 min
    A–B: 180 to lay, base up to 125 cm
    B–C: 150 to lay, base up to 150 cm
    C–D: 200 to lay, base up to 150 cm
    D–E: 180 to lay, base up to 100 cm
    """
}

test "with spares, the message has their number for each stretch and in all" {
  tab = open_with(flat_line())
  enter(tab, "Spare bags", "10")
  expect message_lines(tab)[5..] == [
    "Bags in all: 600",
    "Bags with spares: 660",
    "A–B: 200 bags (220 with spares), base up to 100 cm",
    "B–C: 400 bags (440 with spares), base up to 100 cm",
  ]

  // These are the table's numbers, in which the largest row makes up the total.
  enter(tab, "Spare bags", "1")
  expect message_lines(tab)[6..] == [
    "Bags with spares: 608",
    "A–B: 200 bags (202 with spares), base up to 100 cm",
    "B–C: 400 bags (406 with spares), base up to 100 cm",
  ]
}

// Only D–E is left, with courses of 44, 72, 54, 36 and 18 bags.
test "with a record, its spares are for the bags to lay, and a finished stretch isn't listed" {
  tab = open_with(Situation { ..finished_on(3), spares: 50 })
  expect message_lines(tab)[6..] == [
    "Bags laid: 1,107",
    "This plan takes: 224 bags, 2 m³ of sand and 1 h 15 min",
    "Bags with spares: 336",
    "D–E: 224 to lay (336 with spares), base up to 100 cm",
  ]
}

test "the message gives the spares in Urdu too" {
  tab = open_with(Situation { ..flat_line(), spares: 10 })
  read_in(tab, :urdu)
  lines = message_lines(tab)
  expect lines[6] == "اضافی سمیت بوریاں: 660" and lines[7].contains("(اضافی سمیت 220)")
}

test "a stretch's line is whole in Urdu, with or without a record and spares" {
  (given, line) = each(
    (flat_line(), "حصہ A–B: 200 بوریاں، بنیاد 100 سم تک"),
    (flat_line_begun(), "حصہ A–B: 60 باقی، بنیاد 100 سم تک"),
    (
      Situation { ..flat_line(), spares: 10 },
      "حصہ A–B: 200 بوریاں (اضافی سمیت 220)، بنیاد 100 سم تک",
    ),
    (
      Situation { ..flat_line_begun(), spares: 10 },
      "حصہ A–B: 60 باقی (اضافی سمیت 66)، بنیاد 100 سم تک",
    ),
  )
  tab = open_with(given)
  read_in(tab, :urdu)
  expect copy_message(tab).contains(line)
}

const lacks_180 = "The full barrier has 4 courses. It still lacks 180 bags, or 1.6 m³ of sand."

test "when the sand runs out, the message says what's lacking, and not that nothing is needed" {
  tab = open_with(flat_line_begun())
  enter(tab, "Sand", "3.7")
  expect gist(tab)[..2] == ["20 cm", "The water gets in"] and figures(tab)[2] == "0"
  expect not tab.has_text(css(".verdict"), "needed")
  expect message_lines(tab)[4..] == [
    "Protected now: 20 cm",
    lacks_180,
    "Find 1.6 m³ more sand.",
    "Helpers: 15 filling, 9 carrying, 6 laying",
    "Bags laid: 420",
    "This plan takes: 0 bags, 0 m³ of sand and 0 min",
  ]

  enter(tab, "Sand", "4.5")
  expect gist(tab)[0] == "30 cm" and figures(tab)[2..] == ["60", "0.6 m³", "20 min"]
  expect message_lines(tab)[5..7] == [lacks_180, "Find 0.8 m³ more sand."]
  expect message_lines(tab).has("This plan takes: 60 bags, 0.6 m³ of sand and 20 min")
}

test "a message that has every kind of line gives them in order" {
  tab = open_with(flat_line_begun())
  enter(tab, "Spare bags", "1")
  enter(tab, "Sand", "4.5")
  enter(tab, "Top of the wall at C", "35")
  enter(tab, "Safety margin", "x")
  expect column_of(tab, "course", "With spares") == ["0", "0", "62"]
  expect tab.has_text(css(".by-course .evened-out"), "The largest row has 1 more spare,")

  expect copy_message(tab) == """
    In 10 h, protected to 30 cm
    Not sure, since a number is refused
    The entry in “Safety margin” is refused, so 15 is still in use.
    That is 5 cm above the water, which is expected at 25 cm.
    The lowest point is the top of the barrier.
    Protected now: 20 cm
    Water above 35 cm comes over the wall at peg C. Carry the line on to something higher, or close it into a ring.
    The full barrier has 4 courses. It still lacks 180 bags, or 1.6 m³ of sand.
    Find 0.8 m³ more sand.
    Helpers: 15 filling, 9 carrying, 6 laying
    Bags laid: 420
    This plan takes: 60 bags, 0.6 m³ of sand and 20 min
    Bags with spares: 62
    A–B: 20 to lay (21 with spares), base up to 75 cm
    B–C: 40 to lay (41 with spares), base up to 75 cm
    """
}

test "when only the time runs out, the message says what's lacking, and asks for no sand" {
  tab = open_with(flat_line_begun())
  expect message_lines(tab)[5].starts_with("Helpers")

  enter(tab, "Time left", "0")
  expect message_lines(tab)[5..7] == [lacks_180, "Helpers: 15 filling, 9 carrying, 6 laying"]
}

test "with no record, the message says what the full barrier takes only if it's out of reach" {
  tab = open_with(flat_line())
  expect copy_message(tab) == """
    In 10 h, protected to 40 cm
    The water stays out
    That is 15 cm above the water, which is expected at 25 cm.
    The lowest point is the top of the barrier.
    Helpers: 15 filling, 9 carrying, 6 laying
    Bags in all: 600
    A–B: 200 bags, base up to 100 cm
    B–C: 400 bags, base up to 100 cm
    """

  enter(tab, "Sand", "0")
  expect message_lines(tab)[4..6] == [
    "The full barrier has 4 courses. It takes 600 bags and 5.3 m³ of sand.",
    "Find 5.3 m³ more sand.",
  ]
}

test "in Urdu too, a plan's sand isn't called what's needed, and the message asks for more" {
  tab = open_with(Situation { ..each(flat_line(), flat_line_begun()), sand: 0 })
  read_in(tab, :urdu)
  expect tab.has_text(css(".verdict"), "لگنے والی ریت")
    and not tab.has_text(css(".verdict"), "درکار")

  copied = copy_message(tab)
  expect copied.contains("مزید 5.3 مکعب میٹر ریت کا بندوبست کریں۔") and not copied.contains("درکار")
}

// The word that follows `lead` in the first line that has it.
fn word_after(lead: Str, lines: [Text]) -> Text? {
  rest = try lines.filter_map(line => line.cut_text(lead).1.map(it => "{it}")).first()
  "{rest.cut(' ').0}"
}

// Someone who gets only the message sends the sand that it asks for, and time is no object. That
// has to finish the barrier, with just the bags that the message spoke of.
test "however short the plan falls, the message alone says what would finish the barrier" {
  set_time_limit(5m)
  tab = open_with(
    each(
      flat_line(),
      flat_line_begun(),
      three_courses_down(),
      Example.open_end.situation(),
      Situation { ..finished_on(4), water: 0 },
    )
  )

  for sand in [0, 37, 52, 53, 160] {
    for hours in ["0", "0.5", "10"] {
      enter(tab, "Sand", write_tenths(sand))
      enter(tab, "Time left", hours)
      lines = message_lines(tab)
      bags = word_after("It still lacks ", lines) else word_after("It takes ", lines)
      expect (bags is not none) == tab.has_text(css(".legend"), "Out of reach")
      expect not tab.has_text(css(".verdict"), "need") and not lines.any(it => it.contains("need"))

      more = Quantity.sand.read(word_after("Find ", lines) else "0") else panic("that isn't sand")
      enter(tab, "Sand", write_tenths(sand + more))
      enter(tab, "Time left", "240")
      expect not tab.has_text(css(".legend"), "Out of reach")
      expect bags is none or bags == figures(tab)[figures(tab).size - 3]
    }
  }
}
