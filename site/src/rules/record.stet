// The record of the bags that are already down, and what becomes of it when the ground changes.
import ./barrier { most_across, most_courses }
import ./situation { Situation }
import ./spares { Percent }
import ./survey { Peg, Stretch, Survey }

pub type Across = Int where 1 <= it <= most_across

// How many bags across are finished in each course of one stretch. They begin with the course that
// rests on the stretch's lowest ground, and none is wider than the one under it.
pub type Widths = List<Across> where it.size <= most_courses and has_no_overhang(it)

// Takes a number for each course, which is 0 for one that isn't laid.
pub fn widths_of(numbers: [Int]) -> Widths? {
  require numbers.size <= most_courses and numbers.all(across => 0 <= across <= most_across)

  // They're refused just if a course is wider than the one under it, and are otherwise kept as
  // given.
  claim (result is none) == any i in 1..numbers.size { numbers[i] > numbers[i - 1] }
  claim if result is some(widths) {
    widths.size <= numbers.size and every i, across in numbers { across == (widths.get(i) else 0) }
  }

  if not has_no_overhang(numbers) { return none }
  laid = numbers.find(0) else numbers.size
  Widths(List.filled_by(laid, i => Across(numbers[i])))
}

fn has_no_overhang(widths: [Int]) -> Bool {
  for i in 1..widths.size {
    if widths[i] > widths[i - 1] { return false }
  }

  true
}

// What a change does to the pegs' letters. Heights and lengths can't tell, since two stretches may
// be just alike.
pub type Relettering = unchanged | added(after: Size) | removed(peg: Size)

// The number that a peg had before the change. It's none for a new peg.
pub fn Relettering.origin(self, peg: Size) -> Int? {
  match self {
    :unchanged => peg
    :added(after) => if peg <= after { peg } else if peg == after + 1 { none } else { peg - 1 }
    :removed(gone) => if peg < gone { peg } else { peg + 1 }
  }
}

// Gives the situation after a change the record that's still true of it.
pub fn carry_over(before: Situation, after: Situation, letters: Relettering) -> Situation {
  // A stretch keeps its own record, whole, if it's as it was. Any other is bare.
  claim result.survey.pegs.size == after.survey.pegs.size
  claim every peg, kept in result.survey.pegs {
    if letters.origin(peg) is some(was) and is_as_it_was(before, was, after, peg) {
      kept.laid == before.survey.pegs[was].laid
    } else {
      kept.laid.is_empty()
    }
  }

  // Nothing else is touched.
  claim result == Situation { ..after, survey: Survey { ..after.survey, pegs: result.survey.pegs } }
  claim every i, peg in after.survey.pegs {
    result.survey.pegs[i] == Peg { ..peg, laid: result.survey.pegs[i].laid }
  }

  claim never panics

  laid = List.filled_by(after.survey.pegs.size, peg => {
    if kept_from(before, after, letters, peg) is some(was) {
      before.survey.pegs[was].laid
    } else {
      Widths([])
    }
  })

  Situation { ..after, survey: after.survey.with_record(laid) }
}

// The stretches whose record a change forgets, by the numbers that they had before it.
pub fn forgotten(before: Situation, after: Situation, letters: Relettering) -> List<Size> {
  // Every record that isn't carried over is named, and no other.
  claim every was: Size {
    result.has(was)
      == (before.survey.stretches().get(was) is some(stretch)
        and not stretch.laid.is_empty()
        and not any peg in 0..after.survey.pegs.size {
          letters.origin(peg) == was and is_as_it_was(before, was, after, peg)
        })
  }

  kept = List.filled_by(after.survey.pegs.size, peg => kept_from(before, after, letters, peg))
  var lost = List<Size>()
  for was, stretch in before.survey.stretches() {
    if not stretch.laid.is_empty() and not kept.has(some(was)) { lost.push(was) }
  }

  lost
}

// A new peg leaves the stretch that it splits bare, and every other with its own record.
pub proof fn adding_a_peg(before: Situation, after: Size, more: Survey) {
  require before.survey.with_peg_after(after) == more

  spec kept = carry_over(before, Situation { ..before, survey: more }, :added(after)).survey
  claim kept.pegs[after].laid.is_empty() and kept.pegs[after + 1].laid.is_empty()
  claim every was, stretch in before.survey.stretches() {
    was == after or kept.stretches()[if was > after { was + 1 } else { was }] == stretch
  }
}

// Removing a peg forgets just the stretches beside it, unless the lowest level goes with it.
pub proof fn removing_a_peg(before: Situation, gone: Size, fewer: Survey) {
  require before.survey.without_peg(gone) == fewer
  require fewer.lowest_ground() == before.survey.lowest_ground()

  spec kept = carry_over(before, Situation { ..before, survey: fewer }, :removed(gone)).survey
  claim kept.pegs[if gone == 0 { kept.pegs.size - 1 } else { gone - 1 }].laid.is_empty()
  claim every was, stretch in before.survey.stretches() {
    was == gone
      or before.survey.peg_after(was) == gone
      or kept.stretches()[if was > gone { was - 1 } else { was }] == stretch
  }
}

// Entering spares leaves every stretch with its record.
pub proof fn spares_forget_nothing(before: Situation, percent: Percent) {
  spec after = Situation { ..before, spares: percent }
  claim carry_over(before, after, :unchanged).survey.stretches() == before.survey.stretches()
  claim forgotten(before, after, :unchanged).is_empty()
}

// The stretch that's now the one from this peg, if nothing that its bags rest on has changed.
fn kept_from(before: Situation, after: Situation, letters: Relettering, peg: Size) -> Int? {
  if before.bag != after.bag { return none }
  if before.survey.lowest_ground() != after.survey.lowest_ground() { return none }

  was = try letters.origin(peg)
  earlier = try before.survey.stretches().get(was)
  later = try after.survey.stretches().get(peg)
  if Stretch { ..later, laid: earlier.laid } == earlier { was } else { none }
}

// Whether the two heights, the length, the bag's size and the lowest peg's level are all the same.
spec fn is_as_it_was(before: Situation, was: Int, after: Situation, peg: Int) -> Bool {
  before.survey.stretches().get(was) is some(earlier)
    and after.survey.stretches().get(peg) is some(later)
    and earlier.from == later.from
    and earlier.to == later.to
    and earlier.length == later.length
    and before.bag == after.bag
    and before.survey.lowest_ground() == after.survey.lowest_ground()
}
