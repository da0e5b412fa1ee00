import test_tabs { css }
import ../helpers {
  Language, column_of, copy_message, dip, enter, figures, finished_on, flat_line, gist, gully, mark,
  message_lines, open_with, protected_to, read_in, save_record, sealed_line, three_courses_down,
  verdict,
}
import ../rules/survey { line_over }

with test_tabs

test "the verdict follows the hours that are left" {
  tab = open_with(dip())
  expect protected_to(tab) == "40 cm"
  expect verdict(tab) == [
    "The water stays out",
    "That is 15 cm above the water, which is expected at 25 cm. The lowest point is the top of the barrier.",
  ]

  enter(tab, "Time left", "3.2")
  expect protected_to(tab) == "30 cm" and verdict(tab)[0] == "Above the water, but only just"

  enter(tab, "Time left", "3.1")
  expect protected_to(tab) == "20 cm"
  expect verdict(tab) == [
    "The water gets in",
    "That is 5 cm below the water, which is expected at 25 cm. The lowest point is the top of the barrier.",
  ]

  enter(tab, "Time left", "0")
  expect protected_to(tab) == "0 cm" and verdict(tab)[1].ends_with("the bare ground at peg B.")
}

test "an open end is reported, and not the top of the bags" {
  tab = open_with(Situation { ..dip(), survey: line_over([60, 0, 25]) })
  expect protected_to(tab) == "25 cm"
  expect verdict(tab) == [
    "The water gets in",
    "That is level with the water, so the first ripple comes over. The lowest point is the open end at peg C, although the bags reach 40 cm.",
  ]
}

test "a wall whose top is below the ground protects to the ground there" {
  tab = open_with(flat_line())
  enter(tab, "Top of the wall at A", "-10")
  expect gist(tab)[..2] == ["0 cm", "The water gets in"]
  expect verdict(tab)[1]
    .ends_with("The lowest point is the wall at peg A, although the bags reach 40 cm.")
}

test "levels below the mark are planned and reported like any others" {
  tab = open_with(flat_line())
  for peg in ["A", "B", "C"] { enter(tab, "Ground at peg {peg}", "-100") }
  enter(tab, "Expected level", "-75")
  expect gist(tab) == ["-60 cm", "The water stays out", "600"]
  expect column_of(tab, "course", "Top at") == ["-90 cm", "-80 cm", "-70 cm", "-60 cm"]

  tab.click("Record progress")
  mark(tab, 2)
  save_record(tab, "10")
  expect figures(tab)[0] == "-80 cm"
}

test "the aim is the water plus the margin, and both last through a reload" {
  tab = open_with(dip())
  enter(tab, "Expected level", "12")
  enter(tab, "Safety margin", "5")
  tab.reload()
  expect tab.is_visible("The barrier aims for 17 cm, which is the water plus the margin.")
  expect protected_to(tab) == "20 cm"
}

test "the totals are those of the barrier that can be finished" {
  tab = open_with(dip())
  expect figures(tab) == ["374", "3.3 m³", "6 h 14 min"]

  enter(tab, "Time left", "6")
  expect figures(tab) == ["192", "1.7 m³", "3 h 12 min"]
}

test "everything that reports the protection gives the open end, and not the crest" {
  tab = open_with(Situation { ..dip(), survey: line_over([60, 0, 15]), hours: 9.5 })
  expect tab.is_visible("In 9 h 30 min, protected to") and protected_to(tab) == "15 cm"
  expect tab.texts(css(".pinned b")) == ["15 cm"] and tab.is_visible("Lowest point 15 cm")
  for part in [".verdict", ".pinned", ".lowest"] {
    expect tab.attribute(css(part), "data-outcome") == "flooded"
  }

  expect copy_message(tab).starts_with("In 9 h 30 min, protected to 15 cm")
}

const too_tall = "Above the water, but too tall to trust"

test "a barrier that may burst isn't said to keep the water out" {
  tab = open_with(gully())
  expect gist(tab) == ["270 cm", too_tall, "2,188"] and message_lines(tab)[1] == too_tall
  expect tab.is_visible("The aim is within reach") and tab.has_text(css(".pinned"), too_tall)
  for part in [".verdict", ".pinned", ".lowest"] {
    expect tab.attribute(css(part), "data-outcome") == "too_tall"
  }

  enter(tab, "Time left", "5")
  expect gist(tab) == ["190 cm", "The water gets in", "852"]
}

test "150 cm is trusted and 160 cm isn't, even if it's only just above the water" {
  tab = open_with(Situation { ..gully(), water: 135 })
  expect gist(tab) == ["150 cm", "The water stays out", "462"]

  enter(tab, "Expected level", "136")
  expect gist(tab) == ["160 cm", too_tall, "544"]

  enter(tab, "Expected level", "155")
  enter(tab, "Time left", "3.5")
  expect gist(tab) == ["160 cm", too_tall, "544"]
}

test "it's the planned barrier's height that counts, and not the full one's" {
  tab = open_with(Situation { ..gully(), water: 140, hours: 3 })
  expect gist(tab) == ["150 cm", "Above the water, but only just", "462"]
}

test "a tall barrier's mark is never green as it goes up, and its printout has the same verdict" {
  tab = open_with(gully())
  for (minute, outcome) in [("0", "flooded"), ("729", "too_tall"), ("730", "too_tall")] {
    tab.type("Time worked", minute)
    expect tab.attribute(css(".lowest"), "data-outcome") == outcome
  }

  tab.set_printing(true)
  expect verdict(tab)[0] == too_tall
}

test "the longest headline fits a small phone when it's pinned, in either language" {
  tab = open_with(gully())
  tab.resize(360, 740)
  read_in(tab, each(Language.all))
  pinned = tab.bounding_box(css(".pinned"))
  expect pinned.x >= 0.0 and pinned.x + pinned.width <= 360.0
  expect not tab.overflows_horizontally(css("html"))
}

test "with a record, the verdict gives what's protected now, what's laid and what the plan takes" {
  tab = open_with(three_courses_down())
  expect protected_to(tab) == "70 cm" and verdict(tab)[0] == "The water stays out"
  expect tab.texts(css(".verdict dt"))
    == ["Protected now", "Bags laid", "Bags to lay", "Sand this plan takes", "Time this plan takes"]
  expect figures(tab) == ["30 cm", "621", "710", "6.3 m³", "3 h 57 min"]
}

test "what's protected now is reported at an open end too" {
  tab = open_with(finished_on(4))
  tab.click("End E is sealed against a wall or bank")
  expect figures(tab)[0] == "35 cm" and message_lines(tab).has("Protected now: 35 cm")
}

test "a peg that has bags on it isn't called bare ground" {
  tab = open_with(Situation { ..sealed_line([[], [1]]), hours: 0 })
  expect protected_to(tab) == "0 cm"
  expect verdict(tab)[1]
    .ends_with("The first course isn’t finished, so only the lowest ground’s level counts.")
}
