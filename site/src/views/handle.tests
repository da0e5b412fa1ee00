import test_tabs { BrowserTab, css, open_blank_tab, wait }
import ../helpers { dip, enter, open_with, protected_to, saved_by }

with test_tabs

// The pegs A and B of `dip` are 60 cm apart in height, which gives the picture's scale.
fn pixels_per_cm(tab: BrowserTab) -> F64 {
  (tab.bounding_box("Peg B").y - tab.bounding_box("Peg A").y) / 60.0
}

// Presses a handle and moves it, without letting go.
fn lift(tab: BrowserTab, handle: Str, cm: F64) {
  rise = cm * pixels_per_cm(tab)
  tab.point_at(handle, 10.0, 10.0)
  tab.pointer_down()
  tab.point_at(handle, 10.0, 10.0 - rise)
}

test "the plan follows a peg as it's dragged, and the whole drag is one step to undo" {
  tab = open_with(dip())
  lift(tab, "Peg D", -20.0)
  expect protected_to(tab) == "30 cm" and tab.value("Ground at peg D") == "30"

  tab.point_at("Peg D", 10.0, 10.0 + 15.0 * pixels_per_cm(tab))
  tab.pointer_up()
  tab.hover("Peg A")
  expect protected_to(tab) == "15 cm"

  tab.click("Undo")
  expect tab.value("Ground at peg D") == "50" and tab.is_disabled("Undo")
}

test "the water is dragged too, and is saved when it's let go" {
  tab = open_with(dip())
  lift(tab, "Water", 8.0)
  tab.pointer_up()
  tab.reload()
  expect tab.value("Expected level") == "33"
}

test "Escape gives up a drag" {
  tab = open_with(dip())
  lift(tab, "Peg D", -20.0)
  tab.press("escape")
  tab.point_at("Peg D", 10.0, 40.0)
  tab.pointer_up()
  expect tab.value("Ground at peg D") == "50" and tab.is_disabled("Undo")
}

test "a touch that the browser takes over changes nothing" {
  tab = open_blank_tab()
  tab.add_touch_screen()
  tab.visit("/")
  tab.finger_down("Peg B", 10.0, 10.0)
  tab.finger_move("Peg B", 10.0, 60.0)
  expect tab.value("Ground at peg B") != "58"

  tab.cancel_touch()
  expect tab.value("Ground at peg B") == "58" and tab.is_disabled("Undo")
}

test "a drag ends if its peg is removed under the finger" {
  tab = open_blank_tab()
  tab.add_touch_screen()
  tab.visit("/")
  tab.finger_down("Peg I", 10.0, 10.0)
  tab.finger_move("Peg I", 10.0, 60.0)
  tab.press_in("Remove peg A", "enter")
  tab.finger_up()
  expect tab.value("Ground at peg H") == "100"
  expect tab.attribute(css(".verdict"), "style") == "height: auto;"
}

test "whatever reletters the pegs during a drag does just what it would do with no drag" {
  set_time_limit(120s)
  peg = each("Peg B", "Peg H")
  button = each("Remove peg A", "Add a peg after A", "Undo")
  [held, idle] = ["held", "idle"].map(browser => {
    tab = open_blank_tab(browser: browser)
    tab.add_touch_screen()
    tab.visit("/")
    tab.press_in("Remove peg D", "enter")
    tab
  }) else panic("two tabs")

  held.finger_down(peg, 10.0, 10.0)
  held.finger_move(peg, 10.0, 30.0)
  held.press_in(button, "enter")
  held.finger_move("Peg C", 10.0, 10.0)
  held.finger_up()
  idle.press_in(button, "enter")
  expect saved_by(held) == saved_by(idle)
  expect held.texts(css(".peg small, .verdict dd")) == idle.texts(css(".peg small, .verdict dd"))
}

test "a number that's half typed when a drag begins is kept" {
  tab = open_with(dip())
  tab.type("Safety margin", "5")
  lift(tab, "Peg C", 10.0)
  tab.pointer_up()
  expect tab.value("Safety margin") == "5" and tab.value("Ground at peg C") == "30"
}

test "a number that's taken in the middle of a long drag is kept too" {
  tab = open_with(dip())
  tab.type("Safety margin", "5")
  lift(tab, "Peg C", 10.0)
  wait(1s)
  tab.pointer_up()
  expect tab.value("Safety margin") == "5" and tab.value("Ground at peg C") == "30"
}

test "the arrow keys move a handle, as far as a level can go" {
  tab = open_with(dip())
  tab.press_in("Peg C", "up")
  tab.press_in("Peg C", "shift+down")
  expect tab.value("Ground at peg C") == "11"

  enter(tab, "Ground at peg A", "500")
  tab.press_in("Peg A", "up")
  expect tab.value("Ground at peg A") == "500"
}
