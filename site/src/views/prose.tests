import test_tabs { css }
import ../helpers { dip, open_with, read_in }
import ../rules/situation { Situation }

test "cutting text into pieces loses none of it" (text: Text) {
  expect pieces(text).map(((piece, _)) => piece).join("") == text
}

test "a stretch's name is kept whole, and a range may break at its dash" {
  kept = pieces("On A–B, lay 3–17.37 m").filter(((_, is_whole)) => is_whole)
  expect kept.map(((piece, _)) => piece) == ["A–B,", "17.37 m"]
}

test "each number in the advice stays with its unit, in either language" with test_tabs {
  tab = open_with(Situation { ..dip(), hours: 0, sand: 2 })
  expect tab.texts(css(".advice li .measure")) == ["1.3 m³", "6 h", "14 min."]

  read_in(tab, :urdu)
  expect tab.texts(css(".advice li .measure")) == ["1.3 مکعب", "6 گھنٹے", "14 منٹ"]
}

test "no width of window breaks the line between them" with test_tabs {
  set_time_limit(120s)
  tab = open_with(Situation { ..dip(), hours: 0, sand: 2 })
  for width in 320..=520 by 10 {
    tab.resize(width, 740)
    heights = tab.bounding_boxes(css(".advice li .measure")).map(box => box.height)
    expect heights.size == 3 and heights.all(height => height < 25.0)
  }
}
