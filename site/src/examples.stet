// Made-up places, which show what the page does before anyone has measured their own.
import ./rules/bag { Bag }
import ./rules/crew { Crew, Rates }
import ./rules/situation { Situation }
import ./rules/survey { Level, Meters, Peg, Survey }

pub fn hollow() -> Situation {
  Situation {
    survey: Survey {
      pegs: [
        peg(95, 5), peg(58, 6), peg(18, 5), peg(0, 4), peg(12, 6), peg(46, 6), peg(32, 5),
        peg(66, 5), peg(100, 5),
      ],
    },
    water: 65,
    margin: 15,
    hours: 9,
    bag: Bag { length: 35, width: 25, thickness: 10 },
    spread: 2,
    sand: 16,
    crew: Crew { filling: 8, carrying: 12, laying: 10 },
    rates: Rates { filling: 12, carrying: 20, laying: 30 },
  }
}

fn peg(ground: Level, to_next: Meters) -> Peg { Peg { ground, to_next } }
