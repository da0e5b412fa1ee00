import test_tabs { BrowserTab, css, open_tab, wait }
import ../helpers {
  enter, figures, finished_on, flat_line, flat_line_begun, gist, mark, notices, open_on_phone,
  open_with, save_record, saved_by,
}
import ../rules/record { with_record }
import ../rules/situation { Situation }
import ../rules/survey { line_over }
import ../examples

with test_tabs

fn saved_bags_laid(tab: BrowserTab) -> Int? { saved_by(tab)?.bags_laid() }

fn notice_undo() -> Text { css(".toast button", text: "Undo") }

fn page_undo() -> Text { css(".toolbar [aria-label=Undo]") }

test "a stretch whose height changes is forgotten, the page says so, and Undo brings it back" {
  tab = open_with(finished_on(4))
  enter(tab, "Ground at peg E", "40")
  expect notices(tab) == ["The record of D–E is forgotten: 224 bags."]
    and saved_bags_laid(tab) == 1107

  tab.click(page_undo())
  expect notices(tab).is_empty() and saved_bags_laid(tab) == 1331

  tab.click("Redo")
  expect notices(tab).size == 1

  enter(tab, "Ground at peg E", "35")
  expect saved_bags_laid(tab) == 1107
}

test "a new lowest level or another bag forgets the whole record" {
  tab = open_with(finished_on(4))
  (field, typed) = each(("Ground at peg C", "-5"), ("Length", "36"), ("Thickness", "9"))
  enter(tab, field, typed)
  expect notices(tab) == ["The whole record is forgotten: 1,331 bags."]
    and saved_bags_laid(tab) == 0
}

test "a stretch that goes is named by the letters that it had" {
  tab = open_with(finished_on(4))
  tab.click(each("Remove peg A", "Add a peg after A"))
  expect notices(tab) == ["The record of what was A–B is forgotten: 297 bags."]
  expect saved_bags_laid(tab) == 1034
}

test "the notice outlasts later changes, and the page's own Undo takes them back one by one" {
  tab = open_with(finished_on(4))
  tab.press_in("Peg E", "up")
  tab.press_in("Peg E", "up")
  tab.click(page_undo())
  expect notices(tab).size == 1 and tab.value("Ground at peg E") == "36"

  tab.click(notice_undo())
  expect notices(tab).is_empty() and saved_by(tab) == finished_on(4)
}

test "the notice goes when another tab's change ends Undo" {
  tab = open_with(finished_on(4))
  enter(tab, "Ground at peg E", "40")
  expect notices(tab).size == 1

  enter(open_tab("/"), "Sand", "20")
  expect notices(tab).is_empty() and saved_bags_laid(tab) == 1107
}

test "a drag forgets a record only if the peg is let go somewhere else" {
  tab = open_with(finished_on(4))
  tab.point_at("Peg E", 10.0, 10.0)
  start = tab.bounding_box("Peg E").y
  tab.pointer_down()
  tab.point_at("Peg E", 10.0, -30.0)
  expect tab.value("Ground at peg E") != "35" and notices(tab).is_empty()

  is_put_back = each(true, false)
  if is_put_back {
    tab.point_at("Peg E", 10.0, 10.0 + start - tab.bounding_box("Peg E").y)
  }

  tab.pointer_up()
  expect (saved_bags_laid(tab), notices(tab).size)
    == if is_put_back { (1331, 0) } else { (1107, 1) }
}

test "an example with a record is still made up, and starting from it again asks and clears" {
  example = examples.hollow()
  tab = open_with(Situation { ..example, survey: with_record(example.survey, [[], [1]]) })
  expect tab.count(css(".example-notice")) == 1

  tab.click("Start from…")
  tab.click("Example: a hollow between two banks")
  expect tab.is_visible("This also clears the record of the bags that are laid.")

  tab.click("Replace them")
  expect saved_by(tab) == example and notices(tab).is_empty()
}

test "a second loss is told too, even if it reads just like one that was dismissed" {
  survey = with_record(line_over([0, 0, 0, 0]), [[1], [1], [1]])
  tab = open_with(Situation { ..finished_on(4), survey })
  for _ in 0..2 {
    tab.click("Remove peg A")
    expect notices(tab) == ["The record of what was A–B is forgotten: 29 bags."]
    tab.click("Dismiss")
  }
}

test "after a newer forecast the notice has no Undo, until that forecast is undone" {
  tab = open_with(flat_line_begun())
  enter(tab, "Distance from B to C", "15")
  told: List<Text> = ["The record of B–C is forgotten: 280 bags."]
  expect notices(tab) == told and tab.is_visible(notice_undo())

  enter(tab, "Expected level", "90")
  expect gist(tab)[..2] == ["70 cm", "The water gets in"]
  expect notices(tab) == told and not tab.is_visible(notice_undo())

  tab.click(page_undo())
  expect tab.value("Expected level") == "25" and notices(tab) == told

  tab.click(notice_undo())
  expect tab.value("Distance from B to C") == "14" and saved_bags_laid(tab) == 420
}

test "a later loss replaces the notice, and its Undo brings back the earlier one" {
  tab = open_with(flat_line_begun())
  enter(tab, "Distance from B to C", "15")
  enter(tab, "Distance from A to B", "8")
  expect figures(tab)[0] == "660" and not tab.is_visible("Bags laid")
  expect notices(tab) == ["The record of A–B is forgotten: 140 bags."]

  tab.click(notice_undo())
  expect figures(tab)[1..3] == ["140", "490"] and tab.is_visible("Bags laid")
  expect notices(tab) == ["The record of B–C is forgotten: 280 bags."]

  tab.click(notice_undo())
  expect figures(tab)[1..3] == ["420", "180"] and notices(tab).is_empty()
}

test "clearing the record takes the notice away, and undoing that brings it back with its Undo" {
  tab = open_with(flat_line_begun())
  enter(tab, "Distance from B to C", "15")
  tab.click("Clear the record")
  tab.click("Clear it")
  expect figures(tab)[0] == "630" and notices(tab).is_empty()

  tab.click(page_undo())
  expect figures(tab)[1..3] == ["140", "490"] and tab.is_visible(notice_undo())
  expect notices(tab) == ["The record of B–C is forgotten: 280 bags."]
}

test "saving a record that changes nothing takes the notice away too, and isn't a step to undo" {
  tab = open_with(flat_line_begun())
  enter(tab, "Distance from B to C", "15")
  tab.click("Record progress")
  save_record(tab, "10")
  expect figures(tab)[1] == "140" and notices(tab).is_empty()

  tab.click(page_undo())
  expect saved_by(tab) == flat_line_begun()
}

test "a change that changes nothing leaves the notice its Undo" {
  tab = open_with(flat_line_begun())
  enter(tab, "Distance from B to C", "15")
  tab.click("Line")
  tab.click(notice_undo())
  expect saved_by(tab) == flat_line_begun()
}

test "a ring that's opened forgets its way back's record, and closing it again isn't an Undo" {
  tab = open_with(flat_line())
  tab.click("Ring")
  enter(tab, "Distance from C to A", "7")
  expect figures(tab)[0] == "800"

  tab.click("Record progress")
  mark(tab, 2)
  save_record(tab, "10")
  expect figures(tab)[1..3] == ["560", "240"]

  tab.click("Line")
  told: List<Text> = ["The record of C–A is forgotten: 140 bags."]
  expect notices(tab) == told and tab.is_visible(notice_undo())

  tab.click("Ring")
  expect figures(tab)[..3] == ["0 cm", "420", "380"]
  expect notices(tab) == told and not tab.is_visible(notice_undo())
}

test "a press on the notice's Undo doesn't take back the number that it leaves behind" {
  set_time_limit(120s)
  tab = open_on_phone(flat_line_begun(), 360, 740)
  enter(tab, "Distance from B to C", "15")
  (field, typed) = each(("Expected level", "90"), ("Distance from A to B", "8"))
  tab.type(field, typed)
  if each(true, false) { tab.tap(notice_undo()) } else { tab.click(notice_undo()) }
  wait(1s)
  expect tab.value(field) == typed and tab.value("Distance from B to C") == "15"
  expect notices(tab).size == 1
}

test "nor does the key that leads to it reach an Undo that's gone" {
  tab = open_with(flat_line_begun())
  enter(tab, "Distance from B to C", "15")
  enter(tab, "Expected level", "90")
  tab.press("F8")
  tab.press("enter")
  expect tab.value("Expected level") == "90" and notices(tab).size == 1
}

test "a notice that was dismissed doesn't come back with a later change, or with its Undo" {
  tab = open_with(flat_line_begun())
  enter(tab, "Distance from B to C", "15")
  tab.click("Dismiss")
  enter(tab, "Expected level", "90")
  expect notices(tab).is_empty()

  tab.click(page_undo())
  expect notices(tab).is_empty()
}

test "a loss that's older than the 200 steps that are kept isn't offered to be undone" {
  set_time_limit(5m)
  tab = open_with(flat_line_begun())
  enter(tab, "Distance from B to C", "15")
  for _ in 0..200 { tab.click("Filling: one more") }
  while tab.is_enabled(page_undo()) { tab.click(page_undo()) }
  expect saved_bags_laid(tab) == 140
    and notices(tab).size == 1
    and not tab.is_visible(notice_undo())
}

type Move =
  | correct_first
  | correct_second
  | split
  | nudge_water
  | add_helper
  | record
  | dismiss
  | undo
  | redo

type Moves = List<Move> where it.size <= 6

fn make(tab: BrowserTab, move: Move, turn: Int) {
  match move {
    :correct_first => enter(tab, "Distance from A to B", "{8 + turn}")
    :correct_second => enter(tab, "Distance from B to C", "{15 + turn}")
    :split => tab.click("Add a peg after A")
    :nudge_water => tab.press_in("Water", "up")
    :add_helper => tab.click("Filling: one more")
    :record => {
      tab.click("Record progress")
      mark(tab, 2)
      save_record(tab, "{11 + turn}")
    }
    :dismiss => if not notices(tab).is_empty() { tab.click("Dismiss") }
    :undo => if tab.is_enabled(page_undo()) { tab.click(page_undo()) }
    :redo => if tab.is_enabled("Redo") { tab.click("Redo") }
  }
}

// It goes by what was saved after each move, and not by the page's own history.
test "whatever follows a loss, the notice's Undo brings back the bags that it names, and no more" (
  moves: Moves,
) {
  set_time_limit(5m)
  tab = open_with(flat_line_begun())
  var earlier = List<Situation>(), now = flat_line_begun()
  for turn, move in [Move.correct_second] + moves {
    make(tab, move, turn)
    saved = saved_by(tab) else panic("nothing is saved")
    if saved != now {
      if move == :undo { _ = earlier.pop() } else { earlier.push(now) }
      now = saved
    }

    just_lost = (earlier.last()?.bags_laid() else 0) - now.bags_laid()
    expect tab.is_visible(notice_undo()) == (just_lost > 0 and not notices(tab).is_empty())
    if tab.is_visible(notice_undo()) {
      expect notices(tab)[0].ends_with(": {just_lost} bags.")
      tab.click(notice_undo())
      expect saved_by(tab) == earlier.last()
      tab.click("Redo")
    }
  }
}
