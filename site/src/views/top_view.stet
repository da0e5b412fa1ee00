// The barrier from above, lined up with the side view. Its widths are stretched.
import ../drawing/frame as frames { Frame }
import ../drawing/shapes
import ../entry { write_meters }
import ../rules/barrier as barriers { Barrier, Courses }
import ../rules/runs
import ../words { say }

const height = 72.0
const middle_y = 28.0
const widest_drawn = 44.0

// A length is left off a stretch that's drawn narrower than this.
const room_for_length = 34.0

pub view TopView(frame: Frame, barrier: Barrier, courses_done: Size) {
  places = runs.peg_places(barrier.stretches)
  pixels_per_bag = widest_drawn / F64(max(barrier.bags_across(0), 5))

  <svg
    id="top-view"
    viewBox="0 0 {frame.width} {height}"
    role="img"
    aria-label={say(:top_description)}
  >
    <text class="caption" transform="translate(20 {height / 2.0}) rotate(-90)">
      {say(:from_above)}
    </text>
    for i, place in places key i {
      <line x1={frame.x(place)} x2={frame.x(place)} y1="2" y2={height - 4.0}/>
    }
    for course in 0..Courses(courses_done) {
      width = F64(barrier.bags_across(course)) * pixels_per_bag
      for i, run in runs.of_course(barrier, course) key i {
        <rect
          class="bags"
          style.--depth="{shapes.depth(barrier, course)}%"
          x={frame.x(run.from)}
          y={middle_y - width / 2.0}
          width={frame.x(run.to) - frame.x(run.from)}
          height={width}
          rx="3"
        />
      }
    }
    for i, stretch in barrier.stretches key i {
      (left, right) = (frame.x(places[i]), frame.x(places[i + 1]))
      if right - left >= room_for_length {
        <text class="length" x={(left + right) / 2.0} y={height - 7.0}>
          {say(:in_meters(write_meters(stretch.length)))}
        </text>
      }
    }
  </svg>
}
