import json
import test_tabs { BrowserTab, TabStorageArea, css, open_blank_tab, open_tab }
import ./helpers { dip, enter, figures, gist, open_with, protected_to, saved_by }

with test_tabs

// Opens the open-end example as it was saved when every end had a top and every line a way back.
fn open_earlier(is_ring: Bool, is_sealed: Bool, area: TabStorageArea) -> BrowserTab {
  text = `{"survey":{"pegs":[{"ground":30,"to_next":6.0},{"ground":10,"to_next":5.0},`
    + `{"ground":0,"to_next":7.0},{"ground":22,"to_next":6.0},{"ground":35,"to_next":5.0}],`
    + `"is_ring":`
    + "{is_ring}"
    + `,"start":{"meets_wall":true,"wall_top":120},`
    + `"finish":{"meets_wall":`
    + "{is_sealed}"
    + `,"wall_top":150}},`
    + `"water":50,"margin":15,"hours":10.0,"bag":{"length":35,"width":25,"thickness":10},`
    + `"spread":2,"sand":16.0,"crew":{"filling":15,"carrying":9,"laying":6},`
    + `"rates":{"filling":12,"carrying":20,"laying":30}}`

  tab = open_tab("/")
  tab.store(area, "sandbags", text)
  tab.reload()
  tab
}

test "an end that was saved sealed keeps its top" {
  tab = open_earlier(false, true, each(TabStorageArea.unsent, TabStorageArea.local))
  expect gist(tab) == ["70 cm", "The water stays out", "1,331"]
  expect tab.value("Top of the wall at E") == "150"
}

test "a ring that was saved keeps its way back" {
  tab = open_earlier(true, false, each(TabStorageArea.unsent, TabStorageArea.local))
  expect gist(tab) == ["70 cm", "The water stays out", "1,481"]
  expect tab.value("Distance from E to A") == "5"
}

test "an open line that was saved has no top or way back, and is still known for an example" {
  tab = open_earlier(false, false, each(TabStorageArea.unsent, TabStorageArea.local))
  expect protected_to(tab) == "35 cm" and tab.count(css(".example-notice")) == 1

  tab.click("End E is sealed against a wall or bank")
  expect tab.value("Top of the wall at E") == "" and protected_to(tab) == "35 cm"

  tab.click("Ring")
  expect tab.value("Distance from E to A") == "" and protected_to(tab) == "35 cm"
}

test "what was saved before there were records opens with none" {
  text =
    `{"survey":{"stet_version":2,"pegs":[{"ground":60,"to_next":10.0},{"ground":0,"to_next":10.0},`
      + `{"ground":20,"to_next":10.0},{"ground":50,"to_next":10.0}],"wants_ring":false,`
      + `"has_way_back":false,"start":{"meets_wall":false},"finish":{"meets_wall":false}},`
      + `"water":25,"margin":15,"hours":10.0,"bag":{"length":35,"width":25,"thickness":10},`
      + `"spread":2,"sand":10.0,"crew":{"filling":5,"carrying":5,"laying":5},`
      + `"rates":{"filling":12,"carrying":20,"laying":30}}`

  tab = open_tab("/")
  tab.store(:unsent, "sandbags", text)
  tab.reload()
  expect gist(tab) == ["40 cm", "The water stays out", "374"]
}

test "what was saved before there were spares opens with none, and keeps its record" {
  text = `{"survey":{"stet_version":2,"pegs":[{"ground":0,"to_next":7.0,"laid":[4,3]},`
    + `{"ground":0,"to_next":14.0,"laid":[4,3]},{"ground":0,"to_next":1.0,"laid":[]}],`
    + `"wants_ring":false,"has_way_back":false,"start":{"meets_wall":true,"wall_top":120},`
    + `"finish":{"meets_wall":true,"wall_top":120}},`
    + `"water":25,"margin":15,"hours":2.0,"bag":{"length":35,"width":25,"thickness":10},`
    + `"spread":2,"sand":16.0,"crew":{"filling":15,"carrying":9,"laying":6},`
    + `"rates":{"filling":12,"carrying":20,"laying":30}}`

  tab = open_tab("/")
  tab.store(:unsent, "sandbags", text)
  tab.reload()
  expect tab.value("Spare bags") == "0" and figures(tab)[1..3] == ["420", "180"]
}

test "what an earlier version of the page saved is carried on with" {
  tab = open_blank_tab()
  tab.store(:local, "sandbags", json.encode(dip()))
  tab.visit("/")
  expect protected_to(tab) == "40 cm"

  enter(tab, "Time left", "2")
  tab.reload()
  expect protected_to(tab) == "20 cm" and saved_by(tab) == Situation { ..dip(), hours: 2 }
}

test "saved figures that can't be read give way to an example that says it is one" {
  tab = open_with(dip())
  area = each(TabStorageArea.unsent, TabStorageArea.local)
  tab.store(area, "sandbags", `{"survey": {"pegs": []}}`)
  tab.reload()
  expect tab.count(css(".example-notice")) == 1
}

test "the plan still follows the fields when nothing can be saved" {
  tab = open_with(dip())
  tab.set_storage_full(true)
  enter(tab, "Time left", "2")
  expect protected_to(tab) == "20 cm"
}
