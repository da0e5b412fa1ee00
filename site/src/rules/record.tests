import json
import ./plan { between_walls }
import ./survey { End, Survey, UnevenPegs, line_over, ring_of, survey_of }

// Generated widths that are about those of a low barrier, in any order.
pub type FewAcross = Int where 1 <= it <= 9
pub type FewWidths = List<FewAcross> where it.size <= 10

// Puts the widest at the bottom, so that none overhangs.
pub fn stacked(widths: FewWidths) -> List<Int> { widths.sorted().reversed() }

// Generated ground, with a generated record on it.
pub fn recorded_survey(pegs: UnevenPegs, is_ring: Bool, laid: [FewWidths]) -> Survey {
  with_record(survey_of(pegs, is_ring), laid.map(stacked))
}

// Gives the first stretches these widths.
pub fn with_record(ground: Survey, laid: [List<Int>]) -> Survey {
  stretches = min(laid.size, ground.stretches().size)
  ground.with_record(laid[..stretches].map(widths => Widths(widths.map(it => Across(it)))))
}

test "a saved record can't have a course that overhangs, or that rests on nothing" {
  expect json.try_decode<Widths>("[6, 6, 4]") is not none
  expect json.try_decode<Widths>(each("[6, 7]", "[0, 1]")) is none
}

// Flat and evenly pegged, so that only their records tell the stretches apart.
fn alike(is_ring: Bool) -> Situation {
  line = line_over([0, 0, 0, 0])
  survey = with_record(if is_ring { ring_of(line) } else { line }, [[1], [2], [3], [4]])
  Situation { ..between_walls(), survey }
}

// The width that's left on each stretch, and the stretches that are forgotten.
fn outcome_of(
  before: Situation,
  after: Situation,
  letters: Relettering,
) -> (List<Int>, List<Size>) {
  kept = carry_over(before, after, letters).survey.stretches()
  (kept.map(stretch => Int(stretch.laid.first() else 0)), forgotten(before, after, letters))
}

fn after_adding(before: Situation, peg: Size) -> (List<Int>, List<Size>) {
  survey = before.survey.with_peg_after(peg) else panic("no room")
  outcome_of(before, Situation { ..before, survey }, :added(peg))
}

fn after_removing(before: Situation, peg: Size) -> (List<Int>, List<Size>) {
  survey = before.survey.without_peg(peg) else panic("too few")
  outcome_of(before, Situation { ..before, survey }, :removed(peg))
}

test "a new peg leaves both halves of its stretch bare, and the others as they were" {
  expect after_adding(alike(false), 0) == ([0, 0, 2, 3], [0])
  expect after_adding(alike(false), 3) == ([1, 2, 3, 0], [])
  expect after_adding(alike(true), 3) == ([1, 2, 3, 0, 0], [3])
}

test "removing a peg forgets just the stretches beside it" {
  expect after_removing(alike(false), 0) == ([2, 3], [0])
  expect after_removing(alike(false), 1) == ([0, 3], [0, 1])
  expect after_removing(alike(false), 3) == ([1, 2], [2])
  expect after_removing(alike(true), 0) == ([2, 3, 0], [0, 3])
}

test "a ring that's opened forgets its way back's record, and closes again bare" {
  ring = alike(true)
  line = Situation { ..ring, survey: Survey { ..ring.survey, wants_ring: false } }
  expect outcome_of(ring, line, :unchanged) == ([1, 2, 3], [3])
  expect outcome_of(carry_over(ring, line, :unchanged), ring, :unchanged) == ([1, 2, 3, 0], [])
}

test "a height or a length forgets its own stretches, and the lowest level or the bag all of them" {
  before = alike(false)
  var raised = copy before, longer = copy before, lowered = copy before, wider = copy before
  raised.survey.pegs[1].ground = 1
  longer.survey.pegs[1].to_next = 10.1
  lowered.survey.pegs[3].ground = -1
  wider.bag.width = 26
  expect outcome_of(before, raised, :unchanged) == ([0, 0, 3], [0, 1])
  expect outcome_of(before, longer, :unchanged) == ([1, 0, 3], [1])
  expect outcome_of(before, each(lowered, wider), :unchanged) == ([0, 0, 0], [0, 1, 2])
}

test "no other entry touches the record" (other: Situation, start: End, finish: End) {
  before = alike(false)
  after = Situation { ..other, bag: before.bag, survey: Survey { ..before.survey, start, finish } }
  expect carry_over(before, after, :unchanged) == after
  expect forgotten(before, after, :unchanged).is_empty()
}
