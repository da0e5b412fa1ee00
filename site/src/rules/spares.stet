// Empty sacks to hand out beyond the bags to lay, since some always tear.
import ./barrier { most_courses, most_in_barrier }

pub type Percent = Int where 0 <= it <= 50

// The least that these rows can come to with their spares.
pub fn least_total(rows: [Int], percent: Percent) -> Int {
  require rows.size <= most_courses and rows.all(bags => 0 <= bags <= most_in_barrier)
  claim never panics

  rows.sum(bags => rounded_up(bags, percent))
}

// Each row with its spares. Whatever they then lack of the total goes to the largest, where it
// makes the least difference.
pub fn share_out(rows: [Int], percent: Percent, total: Int) -> List<Int> {
  proved require rows.all(bags => bags >= 0) and total >= least_total(rows, percent)
  proved require total == 0 or rows.sum() > 0
  claim result.sum() == total and has_its_spares(rows, percent, result)
  claim if total == least_total(rows, percent) { is_just_rounded_up(rows, percent, result) }

  var shares = rows.map(bags => rounded_up(bags, percent))
  if largest(rows) is some(row) { shares[row] += total - least_total(rows, percent) }
  shares
}

// No row is short, and a row with nothing to lay has nothing. Only the first of the largest rows
// may have a whole bag more than the percentage asks for.
pub spec fn has_its_spares(rows: [Int], percent: Int, shares: [Int]) -> Bool {
  shares.size == rows.size and every i, bags in rows {
    shares[i] * 100 >= bags * (100 + percent)
      and (bags > 0 or shares[i] == 0)
      and ((shares[i] - 1) * 100 < bags * (100 + percent)
        or every j, other in rows { other < bags or (other == bags and j >= i) })
  }
}

pub spec fn is_just_rounded_up(rows: [Int], percent: Int, shares: [Int]) -> Bool {
  every i, bags in rows {
    (shares[i] - 1) * 100 < bags * (100 + percent) <= shares[i] * 100
  }
}

fn rounded_up(bags: Int, percent: Percent) -> Int { bags + (bags * percent).ceil_div(100) }

// The first of the rows that have the most bags.
fn largest(rows: [Int]) -> Size? { rows.find(try rows.max()) }
