import json
import ./survey { Survey }

// Generated widths that are about those of a low barrier, in any order.
pub type FewAcross = Int where 1 <= it <= 9
pub type FewWidths = List<FewAcross> where it.size <= 10

// Gives the first stretches these widths.
pub fn with_record(ground: Survey, laid: [List<Int>]) -> Survey {
  var recorded = copy ground
  for i in 0..min(laid.size, ground.stretches().size) {
    recorded.pegs[i].laid = laid[i].map(across => Across(across))
  }

  recorded
}

test "a saved record can't have a course that overhangs, or that rests on nothing" {
  expect json.try_decode<Widths>("[6, 6, 4]") is not none
  expect json.try_decode<Widths>(each("[6, 7]", "[0, 1]")) is none
}
