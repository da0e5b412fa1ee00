// Counts the bags that a barrier lacks, and those that are laid, both by course and by stretch.
import ./barrier as barriers { Barrier, Courses }
import ./spares { Percent }
import ./survey { Stretch }

pub type Tally {
  pub readonly by_course: List<Int>,
  pub readonly by_stretch: List<Int>,
  pub readonly total: Int,
}
  // Bags by course and by stretch add up to the same whole number.
  claim @by_course.sum() == @total and @by_stretch.sum() == @total
  claim @by_course.size <= barriers.most_courses and every bags in @by_course { bags >= 0 }
  claim @by_stretch.size <= survey.most_pegs and every bags in @by_stretch { bags >= 0 }

pub fn Tally.lacking(barrier: Barrier) -> Tally {
  claim result.total == total_lacking(barrier)

  // Each course's count has all of its stretches in it, and each stretch's has all of its courses.
  claim result.by_course.size == barrier.courses
  claim every course in 0..barrier.courses {
    result.by_course[course]
      == barrier.stretches.sum(stretch => barrier.bags_lacking(stretch, course))
  }

  claim result.by_stretch.size == barrier.stretches.size
  claim every i, stretch in barrier.stretches {
    result.by_stretch[i]
      == range_list(0, barrier.courses).sum(course => barrier.bags_lacking(stretch, course))
  }

  count(:lacking, barrier, barrier.courses)
}

// Every bag in the record, including any that are beside the barrier or above it.
pub fn Tally.laid(barrier: Barrier) -> Tally {
  claim result.by_course.size == barrier.recorded_courses()
  claim every course, bags in result.by_course {
    bags == barrier.stretches.sum(stretch => barrier.bags_laid(stretch, course))
  }

  claim result.by_stretch.size == barrier.stretches.size
  claim every i, stretch in barrier.stretches {
    result.by_stretch[i]
      == range_list(0, barrier.recorded_courses()).sum(course => barrier.bags_laid(stretch, course))
  }

  claim 0 <= result.total <= barriers.most_in_course * barrier.recorded_courses()
  claim never panics

  count(:laid, barrier, barrier.recorded_courses())
}

// The sacks to hand out for these bags. Rounding up adds more to one list than to the other, so
// both are brought to the higher total.
pub fn Tally.with_spares(self, percent: Percent) -> Tally {
  require @total <= barriers.most_in_barrier
  claim spares.has_its_spares(@by_course, percent, result.by_course)
  claim spares.has_its_spares(@by_stretch, percent, result.by_stretch)

  // One list is only rounded up, so no lower total would do for it.
  claim spares.is_just_rounded_up(@by_course, percent, result.by_course)
    or spares.is_just_rounded_up(@by_stretch, percent, result.by_stretch)
  claim never panics

  total = max(spares.least_total(@by_course, percent), spares.least_total(@by_stretch, percent))
  Tally {
    by_course: spares.share_out(@by_course, percent, total),
    by_stretch: spares.share_out(@by_stretch, percent, total),
    total,
  }
}

// The bags that the barrier lacks. It has a layer for every course on every stretch, and each layer
// lacks what it needs beyond the bags that were laid just there.
pub spec fn bags_missing_from(barrier: Barrier) -> Int {
  range_list(0, barrier.courses).sum(course => {
    barrier.stretches.sum(
      stretch => max(barrier.bags_in(stretch, course) - barrier.bags_laid(stretch, course), 0)
    )
  })
}

pub fn total_lacking(barrier: Barrier) -> Int {
  claim result == bags_missing_from(barrier)
  claim 0 <= result <= barriers.most_in_course * barrier.courses
  claim never panics

  first_courses(barrier.courses).sum(course => in_course(:lacking, barrier, course))
}

pub proof fn complete_if_none_lacking(barrier: Barrier) {
  claim (total_lacking(barrier) == 0) == barrier.is_complete_above(0)
  claim every course in 0..barrier.courses {
    (Tally.lacking(barrier).by_course[course] == 0)
      == every stretch in barrier.stretches { barrier.bags_lacking(stretch, course) == 0 }
  }

  prove every course in first_courses(barrier.courses) {
    (in_course(:lacking, barrier, course) == 0)
      == every stretch in barrier.stretches { barrier.bags_lacking(stretch, course) == 0 }
  }
}

// A stretch's record begins with the course on its lowest ground, which has at least one bag.
pub proof fn counts_any_record(barrier: Barrier, stretch: Stretch) {
  require barrier.stretches.has(stretch) and stretch.low() >= barrier.floor

  claim stretch.laid.is_empty() or Tally.laid(barrier).total > 0

  if not stretch.laid.is_empty() {
    spec course = barrier.first_course(stretch)
    prove barrier.bags_laid(stretch, course) > 0
    prove Tally.laid(barrier).by_course[course] > 0
  }
}

type Kind = lacking | laid

// Counts one kind of bag in the first few courses.
fn count(kind: Kind, barrier: Barrier, how_many: Courses) -> Tally {
  claim result.by_course == first_courses(how_many).map(course => in_course(kind, barrier, course))
  claim result.by_stretch
    == barrier.stretches.map(stretch => in_stretch(kind, barrier, first_courses(how_many), stretch))
  claim never panics

  courses = first_courses(how_many)
  proof sum_by_rows_or_columns(
    courses,
    barrier.stretches,
    (course, stretch) => in_layer(kind, barrier, stretch, course),
    course => in_course(kind, barrier, course),
    stretch => in_stretch(kind, barrier, courses, stretch),
  )

  by_course = courses.map(course => in_course(kind, barrier, course))
  by_stretch = barrier.stretches.map(stretch => in_stretch(kind, barrier, courses, stretch))
  Tally { by_course, by_stretch, total: by_course.sum() }
}

fn first_courses(how_many: Courses) -> List<Courses> {
  claim result.size == how_many and every i, course in result { course == i }

  List.filled_by(how_many, course => Courses(course))
}

fn in_course(kind: Kind, barrier: Barrier, course: Courses) -> Int {
  claim 0 <= result <= barriers.most_in_layer * barrier.stretches.size
  claim never panics

  barrier.stretches.sum(stretch => in_layer(kind, barrier, stretch, course))
}

fn in_stretch(kind: Kind, barrier: Barrier, courses: [Courses], stretch: Stretch) -> Int {
  require courses.size <= barriers.most_courses
  claim never panics

  courses.sum(course => in_layer(kind, barrier, stretch, course))
}

fn in_layer(kind: Kind, barrier: Barrier, stretch: Stretch, course: Courses) -> Int {
  match kind {
    :lacking => barrier.bags_lacking(stretch, course)
    :laid => barrier.bags_laid(stretch, course)
  }
}
