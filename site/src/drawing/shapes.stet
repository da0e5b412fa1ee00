// Outlines for SVG paths.
import ../rules/barrier { Barrier, Courses }
import ../rules/runs { Run }
import ../rules/survey { Stretch }
import ./frame { Frame, left_edge }

pub fn point(x: F64, y: F64) -> Text { "{x.to_fixed(1)} {y.to_fixed(1)}" }

// A pillow that touches each side of its box.
pub fn bag(left: F64, top: F64, width: F64, height: F64) -> Text {
  (right, bottom, middle) = (left + width, top + height, top + height / 2.0)
  round = min(width / 2.0, height * 0.5)
  "M{point(left, middle)}Q{point(left, top)} {point(left + round, top)}"
    + "L{point(right - round, top)}Q{point(right, top)} {point(right, middle)}"
    + "Q{point(right, bottom)} {point(right - round, bottom)}"
    + "L{point(left + round, bottom)}Q{point(left, bottom)} {point(left, middle)}Z"
}

// How dark to draw a course, from 0 to 100. Wider ones are darker.
pub fn depth(barrier: Barrier, course: Courses) -> Int {
  100 * barrier.bags_across(course) / max(barrier.bags_across(0), 4)
}

// The rectangle that one run of a course fills.
pub fn band(frame: Frame, barrier: Barrier, course: Courses, run: Run) -> Text {
  bottom = barrier.level_of(course)
  (left, right) = frame.edges(run)
  "M{point(left, frame.y(bottom + barrier.bag.thickness))}H{right}V{frame.y(bottom)}H{left}Z"
}

// One run of a course, from the side. Heights are stretched there, so real bags would be slivers.
// The drawn ones keep a bag's shape instead, and overlap the joints below as real ones should.
pub fn run_of_bags(frame: Frame, barrier: Barrier, course: Courses, run: Run) -> Text {
  top = frame.y(barrier.level_of(course) + barrier.bag.thickness)
  height = frame.y(barrier.level_of(course)) - top
  real_width = frame.x(barrier.bag.length) - frame.x(0)
  width = max(real_width, (height * 1.9).clamp(24.0, max(frame.width / 16.0, 24.0)))
  first_joint = frame.x(0) + if course % 2 == 0 { 0.0 } else { width / 2.0 }

  (start, end) = frame.edges(run)
  var path = "", left = start
  while left < end {
    // A scrap of a bag at either end is drawn as part of its neighbor.
    joint = first_joint + ((left - first_joint) / width + 1.3).floor() * width
    right = if joint > end - width * 0.3 { end } else { joint }
    path.add(bag(left, top, right - left, height))
    left = right
  }

  path
}

// The ground's surface. Nothing is known of it past the ends, where it's drawn flat.
pub fn surface(frame: Frame, stretches: [Stretch]) -> Text {
  places = runs.peg_places(stretches)
  var path = "M{point(left_edge, frame.y(stretches[0].from))}H{frame.x(0).to_fixed(1)}"
  for i, stretch in stretches {
    path.add("L{point(frame.x(places[i + 1]), frame.y(stretch.to))}")
  }

  "{path}H{frame.width.to_fixed(1)}"
}

pub fn earth(frame: Frame, stretches: [Stretch]) -> Text {
  "{surface(frame, stretches)}V{frame.height.to_fixed(1)}H{left_edge.to_fixed(1)}Z"
}
