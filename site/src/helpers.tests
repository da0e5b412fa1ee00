// Steps that the page tests share.
import json
import test_tabs { BrowserTab, css, open_blank_tab }
import ./rules/plan { between_walls }
import ./rules/situation { Situation }
import ./rules/survey { line_over }

// Opens the page as if this had been entered on an earlier visit. A test can't fill `:unsent`
// before the page has loaded, so this uses the area that earlier versions saved in.
pub fn open_with(given: Situation) -> BrowserTab {
  tab = open_blank_tab()
  tab.store(:local, "sandbags", json.encode(given))
  tab.visit("/")
  tab
}

pub fn saved_by(tab: BrowserTab) -> Situation? {
  text = tab.stored(:unsent, "sandbags") else try tab.stored(:local, "sandbags")
  json.try_decode<Situation>(text)
}

// Pegs at 60, 0, 20 and 50 cm, ten meters apart, and a crew that lays 60 bags an hour. The aim is
// 40 cm. One to four courses take 20, 79, 192 and 374 bags.
pub fn dip() -> Situation {
  Situation { ..between_walls(), survey: line_over([60, 0, 20, 50]), water: 25, margin: 15 }
}

pub fn enter(tab: BrowserTab, field: Str, text: Str) {
  tab.type(field, text)
  tab.press("enter")
}

pub fn protected_to(tab: BrowserTab) -> Text { tab.texts(css(".verdict strong")).join("") }

pub fn verdict(tab: BrowserTab) -> List<Text> { tab.texts(css(".verdict h2, .verdict h2 + p")) }

// The level, the headline and the bags in all.
pub fn gist(tab: BrowserTab) -> List<Text> {
  [protected_to(tab), verdict(tab)[0], tab.texts(css(".verdict dd"))[0]]
}

pub fn advice_list(tab: BrowserTab) -> List<Text> { tab.texts(css(".advice li > span")) }

pub fn message_lines(tab: BrowserTab) -> List<Text> {
  tab.click("Copy as a message")
  (tab.copied() else "").lines().map(line => "{line}")
}
