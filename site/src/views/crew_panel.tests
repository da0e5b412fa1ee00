import test_tabs { BrowserTab, css }
import ../helpers { dip, enter, open_with, protected_to }

import ../rules/situation { Situation }

with test_tabs

fn people(tab: BrowserTab) -> List<Text> {
  ["Filling", "Carrying", "Laying"].map(job => tab.value("{job}: people"))
}

test "the slowest job is marked, and sets the pace" {
  tab = open_with(dip())
  expect tab.is_visible("The 15 helpers") and tab.is_visible("Together they lay 60 bags an hour")
  expect tab.texts(css(".output"))
    == ["Could do 60 bags an hour", "Could do 100 bags an hour", "Could do 150 bags an hour"]
  expect tab.texts(css(".slowest .output")) == ["Could do 60 bags an hour"]

  // Three carriers and two layers keep up with that.
  expect tab.count(css(".waiting")) == 2 + 3

  enter(tab, "Carrying: each manages", "9")
  expect tab.is_visible("Together they lay 45 bags an hour")
  expect tab.texts(css(".slowest .output")) == ["Could do 45 bags an hour"]
}

test "the best division keeps everyone, and gets the barrier higher" {
  tab = open_with(Situation { ..dip(), hours: 5 })
  expect protected_to(tab) == "30 cm"
  expect tab.is_visible(
    "The best division is 7 filling, 5 carrying and 3 laying, for 84 bags an hour."
  )

  tab.click("Use this division")
  expect people(tab) == ["7", "5", "3"] and protected_to(tab) == "40 cm"
  expect tab.is_visible("No other division of these helpers is faster.")
}

test "a job with nobody on it stops the work" {
  tab = open_with(Situation { ..dip(), crew: Crew { filling: 1, carrying: 1, laying: 1 } })
  tab.click("Laying: one fewer")
  expect tab.is_disabled("Laying: one fewer") and protected_to(tab) == "0 cm"
  expect tab.is_visible("Each helper has one job, so it takes at least three to lay a bag.")

  tab.click("Filling: one more")
  expect tab.is_visible(
    "The best division is 1 filling, 1 carrying and 1 laying, for 12 bags an hour."
  )
}

test "too many helpers are refused" {
  tab = open_with(dip())
  enter(tab, "Filling: people", "990")
  expect tab.is_visible("The page can plan for 999 helpers at most.")
  expect people(tab) == ["5", "5", "5"]
}

test "each job's bar is solid up to the pace, and hatched for what would go unused" {
  tab = open_with(dip())
  whole = tab.bounding_boxes(css(".bar"))[0].width
  expect tab.bounding_boxes(css(".used")).map(box => (150.0 * box.width / whole).round())
    == [60.0, 60.0, 60.0]
  expect tab.attribute(css(".job:last-child .spare"), "style") == "width: 60%;"
}
