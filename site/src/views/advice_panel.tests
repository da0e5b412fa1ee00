import test_tabs { css }
import ../helpers {
  advice_list, dip, enter, finished_on, open_with, protected_to, three_courses_down,
}
import ../rules/situation { Situation }
import ../rules/survey { line_over }

with test_tabs

test "when time and sand are short, it says how much more of each is needed" {
  tab = open_with(Situation { ..dip(), hours: 3, sand: 2 })
  expect tab.is_visible("What it takes to reach 40 cm")
  expect tab.is_visible("The full barrier has 4 courses. It takes 374 bags and 3.3 m³ of sand.")

  // That's 125 bags an hour, which takes 11 filling, 7 carrying and 5 laying.
  expect advice_list(tab) == [
    "Find 1.3 m³ more sand.",
    "The same helpers, better divided, protect to 30 cm.",
    "With 8 more helpers and the best division, every bag could be laid in time.",
    "As they’re divided now, the helpers would need 6 h 14 min.",
  ]

  tab.click("Divide them")
  expect protected_to(tab) == "30 cm"

  enter(tab, "Sand", "3.3")
  enter(tab, "Filling: people", "15")
  tab.click("Divide them")
  expect protected_to(tab) == "40 cm" and advice_list(tab).is_empty()
  expect tab.is_visible("The aim is within reach")
}

test "both low ends are named, and a better division isn't promised to help" {
  tab = open_with(Situation { ..dip(), survey: line_over([5, 0, 8]), hours: 5 })
  tab.click("End C is sealed against a wall or bank")
  enter(tab, "Top of the wall at C", "30")
  expect advice_list(tab)[0].starts_with("Water above 5 cm comes round the open end at peg A.")
  expect advice_list(tab)[1].starts_with("Water above 30 cm comes over the wall at peg C.")
  expect not tab.is_visible("Divide them")
}

test "an end is warned of until it's as high as the aim, even though it's above the water" {
  tab = open_with(Situation { ..dip(), survey: line_over([40, 0, 39]) })
  expect tab.count(css(".urgent")) == 1
  expect advice_list(tab)[0].starts_with("Water above 39 cm comes round the open end at peg C.")

  enter(tab, "Ground at peg C", "40")
  expect advice_list(tab).is_empty()
}

test "a job that has nobody is named, and once it has someone the time that's needed is given" {
  tab = open_with(Situation { ..dip(), hours: 0 })
  enter(tab, "Carrying: people", "0")
  expect advice_list(tab)
    == ["Carrying: nobody has this job, so no bags get laid. Put someone on it."]

  // One carrier manages 20 of the 374 bags an hour.
  tab.click("Carrying: one more")
  expect advice_list(tab) == ["As they’re divided now, the helpers would need 18 h 42 min."]
}

test "a barrier that's too tall gets an urgent warning, with its height above the lowest ground" {
  tab = open_with(Situation { ..dip(), survey: line_over([200, -20, 200]), water: 125 })
  expect tab.texts(css(".urgent > span")) == [
    "The full barrier would stand 160 cm tall. One that tall can slide or burst, so get an engineer’s advice, and plan to move out.",
  ]
}

test "high ground needs no bags" {
  tab = open_with(Situation { ..dip(), survey: line_over([40, 60]) })
  expect tab.is_visible("The ground is high enough all along the line, so it needs no bags.")
}

test "time and sand are each set against the full barrier's 374 bags" {
  tab = open_with(Situation { ..dip(), hours: 3, sand: 4 })
  expect tab.texts(css(".supply > :is(span, b)"))
    == ["Time for 180 bags", "194 short", "Sand for 457 bags", "83 to spare"]
  expect tab.attribute(css(".short .track i"), "style") == "width: 48%;"
}

// Best divided, the crew lays 420 bags in five hours, but there's sand for only 228.
test "helpers who are enough are told to divide, even while the sand holds the level down" {
  tab = open_with(Situation { ..dip(), hours: 5, sand: 2 })
  expect advice_list(tab) == [
    "Find 1.3 m³ more sand.",
    "With the best division, every bag could be laid in time.",
    "As they’re divided now, the helpers would need 6 h 14 min.",
  ]

  tab.click("Divide them")
  expect advice_list(tab) == ["Find 1.3 m³ more sand."]
}

test "with a record, time and the sand that's left are set against the missing bags" {
  tab = open_with(three_courses_down())
  expect tab.is_visible(
    "The full barrier has 7 courses. It still lacks 710 bags, or 6.3 m³ of sand."
  )
  expect tab.texts(css(".supply > :is(span, b)"))
    == ["Time for 720 bags", "10 to spare", "Sand left for 1,207 bags", "497 to spare"]
  expect tab.is_visible("That sand fills 1,828 bags. A heap of 100 cubic feet is 2.8 m³.")
  expect tab.has_text(css(".entries"), "With 621 laid, there’s sand left for 1,207 bags.")
}

test "a barrier that stands isn't mistaken for high ground" {
  tab = open_with(finished_on(4))
  expect tab.is_visible("The full barrier already stands, and lacks no bags.")
  expect advice_list(tab).is_empty()
}
