// Where things are along the line, in centimeters from the first peg.
import ./barrier { Barrier, Courses }
import ./survey { Stretch }

// An unbroken length of one course.
pub data Run { from: Int, to: Int }

// Whether one of the runs takes in the centimeter that begins at `place`.
pub spec fn cover(runs: [Run], place: Int) -> Bool {
  any run in runs { run.from <= place < run.to }
}

pub spec fn place_of_peg(stretches: [Stretch], peg: Int) -> Int {
  stretches[..peg].sum(stretch => Int(stretch.length))
}

// Whether any of the centimeter that begins `past` a stretch's first peg is below a level. The
// ground is straight, so it's enough to look at that centimeter's two edges.
pub spec fn dips_below(stretch: Stretch, past: Int, level: Int) -> Bool {
  stretch.from * (stretch.length - past) + stretch.to * past < level * stretch.length
    or stretch.from * (stretch.length - past - 1) + stretch.to * (past + 1) < level * stretch.length
}

// Whether the runs take in just the part of a stretch that's below a level.
pub spec fn follow_the_ground(runs: [Run], stretch: Stretch, start: Int, level: Int) -> Bool {
  every place in start..start + stretch.length {
    cover(runs, place) == dips_below(stretch, place - start, level)
  }
}

spec fn are_in_order(runs: [Run], line_end: Int) -> Bool {
  (every run in runs { 0 <= run.from < run.to <= line_end })
    and every i in 1..runs.size { runs[i - 1].to < runs[i].from }
}

spec fn length_of(runs: [Run]) -> Int { runs.sum(run => run.to - run.from) }

// Where each stretch begins, and then where the last one ends.
pub fn peg_places(stretches: [Stretch]) -> List<Int> {
  claim result.size == stretches.size + 1
  claim every peg, place in result { place == place_of_peg(stretches, peg) }

  List.filled_by(stretches.size + 1, peg => stretches[..peg].sum(stretch => Int(stretch.length)))
}

pub fn line_length(stretches: [Stretch]) -> Int { stretches.sum(stretch => Int(stretch.length)) }

// A course breaks wherever the ground comes up through it.
pub fn of_course(barrier: Barrier, course: Courses) -> List<Run> {
  // The runs take in every centimeter where the ground is below the course's top, and no other.
  spec stretches = barrier.stretches
  spec top = barrier.level_of(course) + barrier.bag.thickness
  claim every i, stretch in stretches {
    follow_the_ground(result, stretch, place_of_peg(stretches, i), top)
  }

  // They stay on the line, and come in order with a break between each two.
  claim are_in_order(result, place_of_peg(stretches, stretches.size))

  // The bags that are counted for the course are enough to reach along them.
  claim length_of(result)
    <= stretches.sum(stretch => barrier.bags_along(stretch, course) * barrier.bag.length)
  claim never panics

  var runs = List<Run>(), start = 0
  for at, stretch in barrier.stretches {
    invariant start == place_of_peg(stretches, at) and are_in_order(runs, start)

    // A later run begins past the stretches that are done, so those stay right.
    invariant every i in 0..at {
      follow_the_ground(runs, stretches[i], place_of_peg(stretches, i), top)
    }

    invariant length_of(runs)
      <= stretches[..at].sum(each => barrier.bags_along(each, course) * barrier.bag.length)

    run = part_below(stretch, start, barrier.level_of(course) + barrier.bag.thickness)
    if run.from < run.to { add_run(edit runs, run) }
    start += stretch.length
  }

  runs
}

// The part of a course that's on the chosen stretches.
pub fn on_stretches(
  barrier: Barrier,
  course: Courses,
  is_chosen: fn(Stretch) -> Bool,
) -> List<Run> {
  var runs = List<Run>(), start = 0
  for stretch in barrier.stretches {
    run = part_below(stretch, start, barrier.level_of(course) + barrier.bag.thickness)
    if run.from < run.to and is_chosen(stretch) { add_run(edit runs, run) }
    start += stretch.length
  }

  runs
}

// The part of a course that lacks bags. With no record, that's all of it.
pub fn to_lay(barrier: Barrier, course: Courses) -> List<Run> {
  on_stretches(barrier, course, stretch => barrier.across_to_add(stretch, course) > 0)
}

// The part of a stretch that's below a level, if the stretch begins at `start`.
pub fn part_below(stretch: Stretch, start: Int, level: Int) -> Run {
  claim start <= result.from <= result.to <= start + stretch.length
  claim result.to - result.from == stretch.length_below(level)
  claim every place in start..start + stretch.length {
    (result.from <= place < result.to) == dips_below(stretch, place - start, level)
  }

  covered = stretch.length_below(level)
  from = if stretch.from <= stretch.to { start } else { start + stretch.length - covered }
  Run { from, to: from + covered }
}

// The part of a course that's done, when `added` of its `bags` to lay are in, from peg A onward.
pub fn added_part(runs: [Run], added: Int, bags: Int) -> List<Run> {
  var left = runs.sum(run => run.to - run.from) * added / bags, part = List<Run>()
  for run in runs {
    length = min(run.to - run.from, left)
    if length > 0 { part.push(Run { from: run.from, to: run.from + length }) }
    left -= length
  }

  part
}

fn add_run(edit runs: List<Run>, run: Run) {
  proved require are_in_order(runs, run.from) and 0 <= run.from < run.to
  claim are_in_order(runs, run.to)
  claim every place: Int {
    cover(runs, place) == (cover(old runs, place) or run.from <= place < run.to)
  }

  claim length_of(runs) == length_of(old runs) + run.to - run.from

  if runs.last()?.to == run.from { runs[runs.size - 1].to = run.to } else { runs.push(run) }
}
