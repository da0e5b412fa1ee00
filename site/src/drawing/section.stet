// The layout of a cut across the barrier. It's to scale, with the water on the left.
import ../rules/barrier as barriers { Barrier, Courses }
import ../rules/survey { Level, Stretch }
import ./shapes

pub const width = 420.0
pub const height = 250.0
pub const ground_y = 210.0
pub const middle_x = 140.0

// A volunteer stands beside the barrier, to give a sense of its size.
pub const person_cm = 160

// The laid bags that it shows are those of `stretch`, which has an end on this ground.
pub data Section { barrier: Barrier, stretch: Stretch, ground: Level, pixels_per_cm: F64 }

pub fn Section.at(barrier: Barrier, stretch: Stretch, ground: Level, water: Level) -> Section {
  unscaled = Section { barrier, stretch, ground, pixels_per_cm: 1.0 }
  top = unscaled.courses().last().map(course => barrier.level_of(course + 1)) else ground
  tallest = max(person_cm, max(top, water) - ground)
  widest = max(unscaled.footprint(), 1)
  Section { ..unscaled, pixels_per_cm: min(180.0 / F64(tallest), 200.0 / F64(widest)) }
}

// The courses that are planned or laid here, from the ground up.
pub fn Section.courses(self) -> List<Courses> {
  List
    .filled_by(barriers.most_courses, course => Courses(course))
    .filter(course => @barrier.level_of(course + 1) > @ground and @across(course) > 0)
}

pub fn Section.laid(self, course: Courses) -> Int { @barrier.laid_across(@stretch, course) }

pub fn Section.across(self, course: Courses) -> Int {
  max(@barrier.bags_across(course), @laid(course))
}

// How many centimeters of ground the bags cover. It's more than the base if spare ones are laid.
pub fn Section.footprint(self) -> Int {
  (@courses().first().map(course => @across(course)) else 0) * @barrier.bag.width
}

pub fn Section.y(self, level: Int) -> F64 { ground_y - F64(level - @ground) * @pixels_per_cm }

pub fn Section.half_base(self) -> F64 { F64(@barrier.base_width(@ground)) * @pixels_per_cm / 2.0 }

// The bags across one course, seen end on. The laid ones are in the middle, and the rest beside
// them.
pub fn Section.bags(self, course: Courses, are_laid: Bool) -> Text {
  (across, laid) = (@across(course), @laid(course))
  first_laid = (across - laid) / 2
  bag_width = F64(@barrier.bag.width) * @pixels_per_cm
  thickness = F64(@barrier.bag.thickness) * @pixels_per_cm
  left = middle_x - F64(across) * bag_width / 2.0
  top = @y(@barrier.level_of(course)) - thickness

  var path = ""
  for i in 0..across {
    if (first_laid <= i < first_laid + laid) == are_laid {
      path.add(shapes.bag(left + F64(i) * bag_width, top, bag_width, thickness))
    }
  }

  path
}
