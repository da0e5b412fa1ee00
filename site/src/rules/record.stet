// The record of the bags that are already down.
import ./barrier { most_across, most_courses }

pub type Across = Int where 1 <= it <= most_across

// How many bags across are finished in each course of one stretch. They begin with the course that
// rests on the stretch's lowest ground, and none is wider than the one under it.
pub type Widths = List<Across> where it.size <= most_courses and has_no_overhang(it)

fn has_no_overhang(widths: [Across]) -> Bool {
  for i in 1..widths.size {
    if widths[i] > widths[i - 1] { return false }
  }

  true
}
