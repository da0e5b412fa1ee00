// Empty sacks to hand out beyond the bags to lay, since some always tear.

pub type Percent = Int where 0 <= it <= 50

// The least that these rows can come to with their spares.
pub fn least_total(rows: [Int], percent: Percent) -> Int {
  rows.sum(bags => rounded_up(bags, percent))
}

// Each row with its spares. Whatever they then lack of the total goes to the largest, where it
// makes the least difference.
pub fn share_out(rows: [Int], percent: Percent, total: Int) -> List<Int> {
  var shares = rows.map(bags => rounded_up(bags, percent))
  if largest(rows) is some(row) { shares[row] += total - least_total(rows, percent) }
  shares
}

fn rounded_up(bags: Int, percent: Percent) -> Int { bags + (bags * percent).ceil_div(100) }

// The first of the rows that have the most bags.
fn largest(rows: [Int]) -> Size? { rows.find(try rows.max()) }
