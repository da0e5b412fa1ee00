// Counts a barrier's bags, both by course and by stretch.
import ./barrier { Barrier, Courses }
import ./survey { Stretch }

pub type Tally {
  pub readonly by_course: List<Int>,
  pub readonly by_stretch: List<Int>,
  pub readonly total: Int,
}
  // Bags by course and by stretch add up to the same whole number.
  claim @by_course.sum() == @total and @by_stretch.sum() == @total

pub fn Tally.of(barrier: Barrier) -> Tally {
  claim result.by_course == courses_of(barrier).map(course => in_course(barrier, course))
  claim result.by_stretch == barrier.stretches.map(stretch => in_stretch(barrier, stretch))
  claim result.total == total_of(barrier)

  courses = courses_of(barrier)
  proof sum_by_rows_or_columns(
    courses,
    barrier.stretches,
    (course, stretch) => barrier.bags_in(stretch, course),
    course => in_course(barrier, course),
    stretch => in_stretch(barrier, stretch),
  )

  Tally {
    by_course: courses.map(course => in_course(barrier, course)),
    by_stretch: barrier.stretches.map(stretch => in_stretch(barrier, stretch)),
    total: total_of(barrier),
  }
}

pub fn total_of(barrier: Barrier) -> Int {
  claim never panics

  courses_of(barrier).sum(course => in_course(barrier, course))
}

fn courses_of(barrier: Barrier) -> List<Courses> {
  claim result.size == barrier.courses and every i, course in result { course == i }

  List.filled_by(barrier.courses, course => Courses(course))
}

fn in_course(barrier: Barrier, course: Courses) -> Int {
  // This bound is what keeps the total from overflowing.
  claim 0 <= result <= 5_000_000 * barrier.stretches.size
  claim never panics

  barrier.stretches.sum(stretch => barrier.bags_in(stretch, course))
}

fn in_stretch(barrier: Barrier, stretch: Stretch) -> Int {
  courses_of(barrier).sum(course => barrier.bags_in(stretch, course))
}
