// The barrier's shape. Its courses are level, and are counted from 0 at the lowest ground. Each one
// runs wherever the ground is below its top, and is wider the more courses there are above it. So
// the base widens wherever the ground dips.
import ./bag { Bag }
import ./survey { Level, Stretch, Survey }

// That's enough of the thinnest bags to get from the lowest ground to above the highest water.
pub const most_courses = 220

// No course is ever planned to be more bags across than this.
pub const most_across = 1320

// The longest stretch, of 500 m, takes this many of the shortest bags, of 15 cm.
const most_along = 3334

// No count can pass these, which is how the sums are proved not to overflow. A layer is one stretch
// of one course, and its bound is `most_along` times `most_across`, rounded up.
pub const most_in_layer = 5_000_000
pub const most_in_course = most_in_layer * survey.most_pegs
pub const most_in_barrier = most_in_course * most_courses

// Guides to sandbagging stop at about five feet, beyond which a barrier may slide or burst.
const tallest_usual_barrier = 150

pub type Courses = Int where 0 <= it <= most_courses

// The base is this many times as wide as the barrier is high.
pub type Spread = Int where 2 <= it <= 3

pub data Barrier {
  stretches: List<Stretch>,
  floor: Level,
  bag: Bag,
  spread: Spread,
  courses: Courses,
} where stretches.size <= survey.most_pegs

pub fn Barrier.over(ground: Survey, bag: Bag, spread: Spread, courses: Courses) -> Barrier {
  // Nothing is left open under the first course, and no height is lost by starting below the
  // ground.
  claim every peg in ground.pegs { result.floor <= peg.ground }
  claim any peg in ground.pegs { result.floor == peg.ground }

  Barrier { stretches: ground.stretches(), floor: ground.lowest_ground(), bag, spread, courses }
}

// The level that this many courses come up to.
pub fn Barrier.level_of(self, courses: Courses) -> Int { @floor + courses * @bag.thickness }

pub fn Barrier.crest(self) -> Int { @level_of(@courses) }

// From the lowest ground up to the crest, or to the top of a recorded course if that's higher.
pub fn Barrier.height(self) -> Int { max(@courses, @recorded_courses()) * @bag.thickness }

pub fn Barrier.is_too_tall(self) -> Bool { @height() > tallest_usual_barrier }

// The claims all measure with `level_of` and `crest`, so this says what those have to mean.
pub proof fn courses_stack_on_the_floor(barrier: Barrier, course: Courses) {
  require course < barrier.courses

  claim barrier.level_of(0) == barrier.floor
  claim barrier.level_of(course + 1) - barrier.level_of(course) == barrier.bag.thickness
  claim barrier.crest() == barrier.level_of(barrier.courses)
}

// The fewest courses that come up to a level.
pub fn Barrier.courses_to(self, level: Int) -> Courses {
  require -500 <= level <= 600
  claim @level_of(result) >= level
  claim result == 0 or @level_of(result) - @bag.thickness < level

  max(level - @floor, 0).ceil_div(@bag.thickness)
}

// The course that rests on ground at this level. It's `courses` if the ground needs none.
pub fn Barrier.bottom_course(self, ground: Int) -> Courses {
  require ground >= @floor
  claim result <= @courses and @level_of(result) <= ground
  claim result == @courses or ground < @level_of(result) + @bag.thickness

  min((ground - @floor) / @bag.thickness, @courses)
}

// How many bags lie side by side across a course.
pub fn Barrier.bags_across(self, course: Courses) -> Int {
  // A course is at least `spread` times as wide as the height that it carries, counting its own.
  claim result * @bag.width >= @spread * (@crest() - @level_of(course))

  // With one bag fewer it wouldn't be, so no time or sand goes into width that isn't needed.
  claim result == 0 or (result - 1) * @bag.width < @spread * (@crest() - @level_of(course))

  claim 0 <= result <= most_across

  (@spread * max(@courses - course, 0) * @bag.thickness).ceil_div(@bag.width)
}

// How wide the barrier is where it rests on ground at this level.
pub fn Barrier.base_width(self, ground: Int) -> Int {
  require ground >= @floor

  // The lower the ground, the wider the base has to be.
  claim result >= @spread * (@crest() - ground)

  // It's the width of the course that rests there, and ground above the crest has no base.
  claim every course in 0..@courses {
    if @level_of(course) <= ground < @level_of(course) + @bag.thickness {
      result == @bags_across(course) * @bag.width
    }
  }

  claim (result == 0) == (ground >= @crest())

  @bags_across(@bottom_course(ground)) * @bag.width
}

// How many bags lie end to end along one stretch of a course, starting from its low end.
pub fn Barrier.bags_along(self, stretch: Stretch, course: Courses) -> Int {
  // There's no gap: the bags cover every point where the ground is below the course's top.
  claim every along in 0..stretch.length {
    if stretch.is_below(along, @level_of(course) + @bag.thickness) { along < result * @bag.length }
  }

  // And no bag is spare: the last one begins where the ground is still below that.
  claim result == 0
    or stretch.is_below((result - 1) * @bag.length, @level_of(course) + @bag.thickness)
  claim 0 <= result <= most_along

  stretch.length_below(@level_of(course) + @bag.thickness).ceil_div(@bag.length)
}

pub fn Barrier.bags_in(self, stretch: Stretch, course: Courses) -> Int {
  // They're the bags that lie there, and those are enough to close this part of the course.
  spec end_to_end = @bags_along(stretch, course)
  spec side_by_side = @bags_across(course)
  claim result == end_to_end * side_by_side
    and @is_closed_by(stretch, course, end_to_end, side_by_side)

  // No fewer would close it.
  claim every along: Size {
    every across: Size {
      if @is_closed_by(stretch, course, along, across) { result <= along * across }
    }
  }

  claim 0 <= result <= most_in_layer

  @bags_along(stretch, course) * @bags_across(course)
}

// The lowest course that has a part on this stretch, whether or not the barrier comes up to it.
pub fn Barrier.first_course(self, stretch: Stretch) -> Int {
  claim @floor + result * @bag.thickness <= stretch.low() < @floor + (result + 1) * @bag.thickness

  (stretch.low() - @floor).floor_div(@bag.thickness)
}

// How many bags across the record has for one stretch of a course.
pub fn Barrier.laid_across(self, stretch: Stretch, course: Courses) -> Int {
  claim 0 <= result <= most_across

  if stretch.laid.is_empty() { return 0 }
  stretch.laid.get(course - @first_course(stretch)) else 0
}

pub fn Barrier.across_to_add(self, stretch: Stretch, course: Courses) -> Int {
  max(@bags_across(course) - @laid_across(stretch, course), 0)
}

// The recorded bags on one stretch of a course, whether or not this barrier needs them.
pub fn Barrier.bags_laid(self, stretch: Stretch, course: Courses) -> Int {
  claim 0 <= result <= most_in_layer

  @bags_along(stretch, course) * @laid_across(stretch, course)
}

pub fn Barrier.bags_lacking(self, stretch: Stretch, course: Courses) -> Int {
  // A recorded bag is never asked for again, and counts only where it was laid.
  claim result == max(@bags_in(stretch, course) - @bags_laid(stretch, course), 0)
  claim 0 <= result <= most_in_layer

  @bags_along(stretch, course) * @across_to_add(stretch, course)
}

// How many courses there are up to the highest one that's recorded anywhere.
pub fn Barrier.recorded_courses(self) -> Courses {
  claim result == 0 or any stretch in @stretches { @laid_across(stretch, result - 1) > 0 }
  claim every course in result..most_courses {
    every stretch in @stretches { @laid_across(stretch, course) == 0 }
  }

  var courses: Courses = most_courses
  while courses > 0 and @stretches.all(stretch => @laid_across(stretch, courses - 1) == 0) {
    courses -= 1
  }

  courses
}

pub fn Barrier.with_courses(take self, courses: Courses) -> Barrier { Barrier { ..self, courses } }

// Whether it lacks no bag, leaving aside the first few courses.
pub fn Barrier.is_complete_above(self, finished: Courses) -> Bool {
  claim result == every course in finished..@courses {
    every stretch in @stretches { @bags_lacking(stretch, course) == 0 }
  }

  for course in finished..@courses {
    if @stretches.any(stretch => @bags_lacking(stretch, course) > 0) { return false }
  }

  true
}

// The courses of the highest barrier, up to this one, that lacks no bag once this one's first few
// courses are finished.
pub fn Barrier.courses_standing(self, finished: Courses) -> Courses {
  require finished <= @courses
  claim finished <= result <= @courses and @with_courses(result).is_complete_above(finished)
  claim every higher: Courses {
    if result < higher <= @courses { not @with_courses(higher).is_complete_above(finished) }
  }

  var lower = copy self
  while lower.courses > finished and not lower.is_complete_above(finished) { lower.courses -= 1 }
  lower.courses
}

// Whether a layer of bags, so many along and so many across, closes one stretch of a course. It has
// to reach every point where the ground is below the course's top, and be wide enough for the
// height that it carries. This works from the measurements alone, and calls none of the code that
// counts.
pub spec fn Barrier.is_closed_by(
  self,
  stretch: Stretch,
  course: Int,
  along: Int,
  across: Int,
) -> Bool {
  top = @floor + (course + 1) * @bag.thickness
  across * @bag.width >= @spread * (@courses - course) * @bag.thickness
    and every point in 0..stretch.length {
      if stretch.is_below(point, top) { point < along * @bag.length }
    }
}

// Every course has at least one bag across, and none overhangs the one below it.
pub proof fn no_course_overhangs(barrier: Barrier, lower: Courses, upper: Courses) {
  require lower < upper < barrier.courses

  claim barrier.bags_across(lower) >= barrier.bags_across(upper) >= 1
}

// A lower barrier needs no bag that a higher one doesn't.
pub proof fn lower_lacks_no_more(
  barrier: Barrier,
  lower: Courses,
  stretch: Stretch,
  course: Courses,
) {
  require lower <= barrier.courses

  claim barrier.with_courses(lower).bags_lacking(stretch, course)
    <= barrier.bags_lacking(stretch, course)
}
