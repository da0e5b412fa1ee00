import test_tabs { css, open_tab, role }
import ../helpers { dip, enter, open_with, protected_to, saved_by, verdict }
import ../rules/crew { Rates }
import ../rules/situation { Situation }
import ../rules/survey { line_over }

with test_tabs

test "a first visit shows an example, and says so until the ground is changed" {
  tab = open_tab("/")
  expect tab.has_text(css(".example-notice"), "This ground is made up.")
  expect verdict(tab)[0] == "The water gets in"

  tab.click("Divide them")
  expect verdict(tab)[0] == "The water stays out" and tab.count(css(".example-notice")) == 1

  enter(tab, "Ground at peg B", "50")
  expect tab.count(css(".example-notice")) == 0
}

test "each example shows what it's named for" {
  tab = open_tab("/")
  tab.click("Start from…")
  tab.click("Example: a line with an open end")
  expect verdict(tab)[1].ends_with("the open end at peg E, although the bags reach 70 cm.")

  tab.click("Start from…")
  tab.click("Example: a ring round the clinic")
  expect tab.is_visible("Distance from G to A")
}

test "an example that replaces someone's own figures can be undone, and redone" {
  tab = open_with(dip())
  expect tab.is_disabled("Undo")
  tab.click("Start from…")
  tab.click("Two pegs on flat ground")
  tab.click("Replace them")
  expect protected_to(tab) == "0 cm"

  tab.click("Undo")
  expect protected_to(tab) == "40 cm" and tab.is_disabled("Undo")

  tab.press("ctrl+shift+z")
  expect protected_to(tab) == "0 cm" and tab.is_disabled("Redo")

  tab.press("ctrl+z")
  tab.reload()
  expect tab.value("Ground at peg A") == "60"
}

test "a look at an example doesn't cost someone their own figures" {
  tab = open_with(dip())
  tab.click("Start from…")
  tab.click("Example: a ring round the clinic")
  tab.reload()
  expect tab.value("Ground at peg A") == "60"
}

test "no example replaces even one entry of someone's own until they agree" {
  set_time_limit(120s)
  example = each(Example.all)
  start = examples.hollow()
  own = each(
    Situation { ..start, survey: line_over([0, 1]) },
    Situation { ..start, water: 64 },
    Situation { ..start, sand: 3 },
    Situation { ..start, rates: Rates { ..start.rates, laying: 7 } },
  )

  tab = open_with(own)
  for (answer, kept) in [("Keep mine", own), ("Replace them", example.situation())] {
    tab.click("Start from…")
    tab.click(tab.texts(role(:menuitem))[Int(example)])
    expect saved_by(tab) == own

    tab.click(answer)
    expect saved_by(tab) == kept
  }
}

test "a change that changes nothing isn't a step to undo" {
  tab = open_with(dip())
  tab.click("Line")
  expect tab.is_disabled("Undo")
}

test "two tabs keep each other's changes, and neither can undo the other's" {
  first = open_with(dip())
  second = open_tab("/")
  enter(first, "Time left", "2")
  enter(second, "Expected level", "18")
  expect first.value("Expected level") == "18" and second.value("Time left") == "2"
  expect first.is_disabled("Undo") and not second.is_disabled("Undo")
}
