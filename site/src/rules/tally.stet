// Counts a barrier's bags, both by course and by stretch.
import ./barrier { Barrier, Courses }
import ./survey { Stretch }

pub type Tally {
  pub readonly by_course: List<Int>,
  pub readonly by_stretch: List<Int>,
  pub readonly total: Int,
}
  // Bags by course and by stretch add up to the same whole number.
  claim @by_course.sum() == @total and @by_stretch.sum() == @total
  claim @by_course.size <= barrier.most_courses and every bags in @by_course { bags >= 0 }

pub fn Tally.of(barrier: Barrier) -> Tally {
  claim result.by_course == courses_of(barrier).map(course => in_course(barrier, course))
  claim result.by_stretch == barrier.stretches.map(stretch => in_stretch(barrier, stretch))
  claim result.total == total_of(barrier)

  // Each course's count has all of its stretches in it, and each stretch's has all of its courses.
  claim result.by_course.size == barrier.courses
  claim every course in 0..barrier.courses {
    result.by_course[course] == barrier.stretches.sum(stretch => barrier.bags_in(stretch, course))
  }

  claim every i, stretch in barrier.stretches {
    result.by_stretch[i]
      == range_list(0, barrier.courses).sum(course => barrier.bags_in(stretch, course))
  }

  courses = courses_of(barrier)
  proof sum_by_rows_or_columns(
    courses,
    barrier.stretches,
    (course, stretch) => barrier.bags_in(stretch, course),
    course => in_course(barrier, course),
    stretch => in_stretch(barrier, stretch),
  )

  Tally {
    by_course: courses.map(course => in_course(barrier, course)),
    by_stretch: barrier.stretches.map(stretch => in_stretch(barrier, stretch)),
    total: total_of(barrier),
  }
}

// The bags that lie in the barrier: a layer for every course, on every stretch.
pub spec fn bags_lying_in(barrier: Barrier) -> Int {
  range_list(0, barrier.courses).sum(course => {
    barrier.stretches.sum(
      stretch => barrier.bags_along(stretch, course) * barrier.bags_across(course)
    )
  })
}

pub fn total_of(barrier: Barrier) -> Int {
  claim result == bags_lying_in(barrier)
  claim 0 <= result <= 130_000_000 * barrier.courses
  claim never panics

  courses_of(barrier).sum(course => in_course(barrier, course))
}

fn courses_of(barrier: Barrier) -> List<Courses> {
  claim result.size == barrier.courses and every i, course in result { course == i }

  List.filled_by(barrier.courses, course => Courses(course))
}

fn in_course(barrier: Barrier, course: Courses) -> Int {
  // This bound is what keeps the total from overflowing.
  claim 0 <= result <= 5_000_000 * barrier.stretches.size
  claim never panics

  barrier.stretches.sum(stretch => barrier.bags_in(stretch, course))
}

fn in_stretch(barrier: Barrier, stretch: Stretch) -> Int {
  courses_of(barrier).sum(course => barrier.bags_in(stretch, course))
}
