import test_tabs { css, open_tab }
import ./entry { Quantity }
import ./rules/bag { Bag }
import ./rules/crew { Crew, Rates }
import ./rules/plan { Plan }
import ./rules/situation { Situation }
import ./rules/survey { survey_of }
import ./helpers {
  dip, enter, figures, open_with, protected_to, read_in, saved_by, three_courses_down, verdict,
}

with test_tabs

test "the page switches to Urdu and back, and keeps what was entered" {
  tab = open_with(dip())
  read_in(tab, :urdu)
  expect tab.attribute(css("html"), "dir") == "rtl"
  expect protected_to(tab) == "40 سم" and verdict(tab)[0] == "پانی باہر رہے گا"

  enter(tab, "باقی وقت", "۲")
  read_in(tab, :english)
  expect protected_to(tab) == "20 cm"
}

// The fields' limits are in entry.stet and the rules' are on their types, so they could drift
// apart.
test "every field takes the lowest and the highest number that it offers" {
  fields: List<(Text, Quantity)> = [
    ("Expected level", :level),
    ("Safety margin", :margin),
    ("Time left", :hours),
    ("Ground at peg B", :level),
    ("Distance from A to B", :meters),
    ("Length", :bag_side),
    ("Width", :bag_side),
    ("Thickness", :bag_thickness),
    ("Sand", :sand),
    ("Spare bags", :spares),
    ("Laying: each manages", :rate),
  ]

  tab = open_with(dip())
  for (field, quantity) in fields {
    for number in [quantity.high, quantity.low] {
      enter(tab, field, quantity.write(number))
      expect tab.value(field) == quantity.write(number) and tab.count(css(".refusal")) == 0
    }
  }
}

// The proofs begin at the Situation, so they'd miss a field that set the wrong part of it.
test "each field sets its own part of the situation" {
  tab = open_with(dip())
  for (field, typed) in [
    ("Expected level", "31"),
    ("Safety margin", "9"),
    ("Time left", "7.5"),
    ("Ground at peg A", "55"),
    ("Ground at peg B", "-4"),
    ("Ground at peg C", "18"),
    ("Ground at peg D", "47"),
    ("Distance from A to B", "2.5"),
    ("Distance from B to C", "6"),
    ("Distance from C to D", "12.1"),
    ("Length", "44"),
    ("Width", "27"),
    ("Thickness", "13"),
    ("Sand", "8.2"),
    ("Spare bags", "17"),
    ("Filling: people", "11"),
    ("Carrying: people", "6"),
    ("Laying: people", "3"),
    ("Filling: each manages", "14"),
    ("Carrying: each manages", "22"),
    ("Laying: each manages", "33"),
  ] {
    enter(tab, field, typed)
  }

  expect saved_by(tab) == Situation {
    survey: survey_of([(55, 2.5), (-4, 6), (18, 12.1), (47, 10)], false),
    water: 31,
    margin: 9,
    hours: 7.5,
    bag: Bag { length: 44, width: 27, thickness: 13 },
    spread: 2,
    sand: 8.2,
    crew: Crew { filling: 11, carrying: 6, laying: 3 },
    rates: Rates { filling: 14, carrying: 22, laying: 33 },
    spares: 17,
  }
}

test "whatever was entered, the page's three totals are the same" (given: Situation) {
  set_time_limit(120s)
  tab = open_with(given)
  in_verdict = figures(tab)
  totals = if given.bags_laid() > 0 { in_verdict[1..3] } else { in_verdict[..1] }

  // The verdict has no total with spares, so the tables are held to each other's.
  shown = tab.texts(css(".total b"))
  with_spares = if given.spares > 0 { shown[shown.size - 1..] } else { shown[..0] }
  expect shown == totals + with_spares + totals + with_spares
  expect protected_to(tab) == "{Plan.of(given).protection.level} cm"
}

// test/offline.py tries this with the real service worker.
test "after one visit, the page opens without a network and keeps what was entered" {
  tab = open_with(dip())
  enter(tab, "Time left", "2")
  tab.set_network(:offline, optional: true)
  tab.reload()
  expect protected_to(tab) == "20 cm"

  enter(tab, "Time left", "10")
  expect protected_to(tab) == "40 cm"
}

test "random use never breaks the page" {
  set_time_limit(120s)
  open_tab("/").run_random_steps(80)
}

test "nor does random use with a record, or in its form" {
  set_time_limit(120s)
  tab = open_with(three_courses_down())
  if each(false, true) { tab.click("Record progress") }
  tab.run_random_steps(80)
}
