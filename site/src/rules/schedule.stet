// When things get done. The courses are laid from the bottom up, at the crew's pace.
import ./crew { Pace }

// How many minutes it takes to lay some bags, rounded up. It's none if they'd never be laid.
pub fn minutes_for(bags: Int, pace: Pace) -> Int? {
  require bags >= 0
  claim (result is none) == (pace == 0 and bags > 0)
  claim if result is some(minutes) {
    minutes * pace >= bags * 60 and (minutes == 0 or (minutes - 1) * pace < bags * 60)
  }

  if bags == 0 { return 0 }
  if pace == 0 { return none }
  (bags * 60).ceil_div(pace)
}

expect minutes_for(100, 90) == 67
expect minutes_for(1, 0) is none
