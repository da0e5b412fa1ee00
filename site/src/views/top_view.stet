// The barrier from above, lined up with the side view. Its widths are stretched.
import ../drawing/frame as frames { Frame }
import ../drawing/shapes
import ../entry { write_meters }
import ../rules/barrier as barriers { Barrier, Courses }
import ../rules/runs { Run }
import ../rules/tally { Tally }
import ../words { say }

const height = 72.0
const middle_y = 28.0
const widest_drawn = 44.0

// A length is left off a stretch that's drawn narrower than this.
const room_for_length = 34.0

pub view TopView(frame: Frame, barrier: Barrier, courses_done: Size) {
  places = runs.peg_places(barrier.stretches)
  widest_laid = barrier.stretches.filter_map(stretch => stretch.laid.first()).max() else 0
  pixels_per_bag = widest_drawn / F64(max(max(barrier.bags_across(0), widest_laid), 5))

  <svg
    id="top-view"
    viewBox="0 0 {frame.width} {height}"
    role="img"
    aria-label={say(:top_description)}
  >
    <text class="caption" transform="translate(20 {height / 2.0}) rotate(-90)">
      {say(:from_above)}
    </text>
    for i, place in places key i {
      <line x1={frame.x(place)} x2={frame.x(place)} y1="2" y2={height - 4.0}/>
    }
    for course in 0..Courses(courses_done) {
      width = F64(barrier.bags_across(course)) * pixels_per_bag
      for i, run in runs.to_lay(barrier, course) key i {
        <Strip
          frame={frame}
          run={run}
          width={width}
          class="bags"
          style.--depth="{shapes.depth(barrier, course)}%"
        />
      }
    }
    <LaidBags frame={frame} barrier={barrier} pixels_per_bag={pixels_per_bag}/>
    for i, stretch in barrier.stretches key i {
      (left, right) = (frame.x(places[i]), frame.x(places[i + 1]))
      if right - left >= room_for_length {
        <text class="length" x={(left + right) / 2.0} y={height - 7.0}>
          {say(:in_meters(write_meters(stretch.length)))}
        </text>
      }
    }
  </svg>
}

// These are drawn over the bags to lay, which would hide them. They're striped on a stretch that
// still lacks some.
view LaidBags(frame: Frame, barrier: Barrier, pixels_per_bag: F64) {
  places = runs.peg_places(barrier.stretches)
  (recorded, lacking) = (barrier.recorded_courses(), Tally.lacking(barrier).by_stretch)

  for i, stretch in barrier.stretches key i {
    for course in barrier.first_course(stretch)..recorded {
      across = barrier.laid_across(stretch, course)
      if across == 0 { continue }
      <Strip
        frame={frame}
        run={runs.part_below(stretch, places[i], barrier.level_of(course + 1))}
        width={F64(across) * pixels_per_bag}
        class="recorded"
        class.begun={lacking[i] > 0}
      />
    }
  }
}

view Strip(frame: Frame, run: Run, width: F64, ...rect) {
  <rect
    x={frame.x(run.from)}
    y={middle_y - width / 2.0}
    width={frame.x(run.to) - frame.x(run.from)}
    height={width}
    rx="3"
    ...
  />
}
