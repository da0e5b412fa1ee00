// When things get done. The courses are laid from the bottom up, at the crew's pace.
import ./crew { Pace }

// How many minutes it takes to lay some bags, rounded up. It's none if they'd never be laid.
pub fn minutes_for(bags: Int, pace: Pace) -> Int? {
  require bags >= 0
  claim (result is none) == (pace == 0 and bags > 0)
  claim if result is some(minutes) {
    minutes * pace >= bags * 60 and (minutes == 0 or (minutes - 1) * pace < bags * 60)
  }

  if bags == 0 { return 0 }
  if pace == 0 { return none }
  (bags * 60).ceil_div(pace)
}

// How far the work has got. `in_next` is how many bags have been added to the next course.
pub data Progress { courses_done: Size, in_next: Int }

pub fn Progress.after(bags_added: Size, by_course: [Int]) -> Progress {
  // A course counts only when its last bag is down, since a gap in it is as low as no course at
  // all.
  claim result.courses_done <= by_course.size
  claim result.in_next == bags_added - by_course[..result.courses_done].sum()
    and result.in_next >= 0
  claim if by_course.get(result.courses_done) is some(next) { result.in_next < next }

  var left: Int = bags_added
  for course, bags in by_course {
    // What's left is the bags that the courses below didn't take.
    invariant left >= 0 and left == bags_added - by_course[..course].sum()

    if left < bags { return Progress { courses_done: course, in_next: left } }
    left -= bags
  }

  Progress { courses_done: by_course.size, in_next: left }
}

expect minutes_for(100, 90) == 67
expect minutes_for(1, 0) is none
expect Progress.after(49, [20, 30, 40]) == Progress { courses_done: 1, in_next: 29 }
expect Progress.after(50, [20, 30, 40]) == Progress { courses_done: 2, in_next: 0 }
