// The layout of a cut across the barrier. It's to scale, with the water on the left.
import ../rules/barrier as barriers { Barrier, Courses }
import ../rules/survey { Level }
import ./shapes

pub const width = 420.0
pub const height = 250.0
pub const ground_y = 210.0
pub const middle_x = 140.0

// A volunteer stands beside the barrier, to give a sense of its size.
pub const person_cm = 160

pub data Section { barrier: Barrier, ground: Level, pixels_per_cm: F64 }

pub fn Section.at(barrier: Barrier, ground: Level, water: Level) -> Section {
  tallest = max(person_cm, max(barrier.crest(), water) - ground)
  widest = max(barrier.base_width(ground), 1)
  Section { barrier, ground, pixels_per_cm: min(180.0 / F64(tallest), 200.0 / F64(widest)) }
}

pub fn Section.y(self, level: Int) -> F64 { ground_y - F64(level - @ground) * @pixels_per_cm }

pub fn Section.half_base(self) -> F64 { F64(@barrier.base_width(@ground)) * @pixels_per_cm / 2.0 }

// Every bag across one course, seen end on.
pub fn Section.bags(self, course: Courses) -> Text {
  across = @barrier.bags_across(course)
  bag_width = F64(@barrier.bag.width) * @pixels_per_cm
  thickness = F64(@barrier.bag.thickness) * @pixels_per_cm
  left = middle_x - F64(across) * bag_width / 2.0
  top = @y(@barrier.level_of(course)) - thickness
  List
    .filled_by(across, i => shapes.bag(left + F64(i) * bag_width, top, bag_width, thickness))
    .join("")
}
