// Turns places along the line and levels into pixels, for the side view.
import ../rules/runs { Run }
import ../rules/situation { Situation }
import ../rules/survey { Level }

// The room that's left round the line, for the scale, the ends and the pegs' labels.
pub const left_edge = 34.0
pub const end_room = 26.0
const sky_room = 40.0
const earth_room = 56.0
const drag_room = 26.0

// The levels from `low` to `high` fill the height.
pub data Frame { width: F64, height: F64, length: Int, low: Int, high: Int, is_ring: Bool = false }

pub fn Frame.around(given: Situation, width: F64) -> Frame {
  highest_ground = given.survey.pegs.map(peg => Int(peg.ground)).max() else 0
  low = min(given.survey.lowest_ground(), given.water)
  full = given.full_barrier()
  high = max(max(highest_ground, full.floor + full.height()), given.aim())
  height = (width * 0.36).clamp(250.0, 350.0)
  Frame {
    width,
    height,
    length: runs.line_length(given.survey.stretches()),
    low,
    high: max(high, low + 50),
    is_ring: given.survey.is_ring(),
  }
}

pub fn Frame.x(self, place: Int) -> F64 {
  left_edge + end_room + F64(place) / F64(@length) * (@width - left_edge - 2.0 * end_room)
}

// Where a run begins and ends. In a ring it goes on out of the picture, so that it doesn't look as
// if the barrier had open ends.
pub fn Frame.edges(self, run: Run) -> (F64, F64) {
  left = if @is_ring and run.from == 0 { left_edge } else { @x(run.from) }
  right = if @is_ring and run.to == @length { @width } else { @x(run.to) }
  (left, right)
}

pub fn Frame.y(self, level: Int) -> F64 { sky_room + F64(@high - level) * @pixels_per_cm() }

pub fn Frame.pixels_per_cm(self) -> F64 { (@height - sky_room - earth_room) / F64(@high - @low) }

// These two place the labels and handles that lie over the picture.
pub fn Frame.percent_across(self, place: Int) -> F64 { 100.0 * @x(place) / @width }

pub fn Frame.percent_down(self, level: Int) -> F64 { 100.0 * @y(level) / @height }

// The nearest level that a handle can be dragged to without leaving the picture.
pub fn Frame.within_sight(self, level: Int) -> Level {
  slack = (drag_room / @pixels_per_cm()).to_int_clamped(0, 1000)
  Level(level.clamp(@low - slack, @high + slack).clamp(survey.lowest_level, survey.highest_level))
}

// Round levels to mark on the scale.
pub fn Frame.ticks(self) -> List<Int> {
  step = [10, 20, 50, 100].first_where(size => size * 7 >= @high - @low) else 200
  var levels = List<Int>()
  for tick in @low.ceil_div(step)..=@high.floor_div(step) { levels.push(tick * step) }
  levels
}

test "the scale has round levels, on both sides of zero" {
  frame = Frame { width: 900.0, height: 300.0, length: 1000, low: -35, high: 70 }
  expect frame.ticks() == [-20, 0, 20, 40, 60]
}
