// Where things are along the line, in centimeters from the first peg.
import ./barrier { Barrier, Courses }
import ./survey { Stretch }

// An unbroken length of one course.
pub data Run { from: Int, to: Int }

// Where each stretch begins, and then where the last one ends.
pub fn peg_places(stretches: [Stretch]) -> List<Int> {
  List.filled_by(stretches.size + 1, peg => stretches[..peg].sum(stretch => Int(stretch.length)))
}

pub fn line_length(stretches: [Stretch]) -> Int { stretches.sum(stretch => Int(stretch.length)) }

// A course breaks wherever the ground comes up through it.
pub fn of_course(barrier: Barrier, course: Courses) -> List<Run> {
  var runs = List<Run>(), start = 0
  for stretch in barrier.stretches {
    covered = stretch.length_below(barrier.level_of(course) + barrier.bag.thickness)
    from = if stretch.from <= stretch.to { start } else { start + stretch.length - covered }
    if covered > 0 { add_run(edit runs, Run { from, to: from + covered }) }
    start += stretch.length
  }

  runs
}

// The part of a course that's down, when `laid` of its `bags` have been laid from peg A onward.
pub fn laid_part(runs: [Run], laid: Int, bags: Int) -> List<Run> {
  var left = runs.sum(run => run.to - run.from) * laid / bags, part = List<Run>()
  for run in runs {
    length = min(run.to - run.from, left)
    if length > 0 { part.push(Run { from: run.from, to: run.from + length }) }
    left -= length
  }

  part
}

fn add_run(edit runs: List<Run>, run: Run) {
  if runs.last()?.to == run.from { runs[runs.size - 1].to = run.to } else { runs.push(run) }
}
