// Made-up places, which show what the page does before anyone has measured their own.
import ./rules/bag { Bag }
import ./rules/crew { Crew, Rates }
import ./rules/situation { Situation }
import ./rules/survey { End, Level, Meters, Peg, Survey }
import ./words { Say }

pub table Example | label: Say {
  hollow          | :example_hollow
  ring            | :example_ring
  open_end        | :example_open_end
  blank           | :example_blank
}

pub fn Example.situation(self) -> Situation {
  match self {
    :hollow => hollow()
    :ring => ring()
    :open_end => open_end()
    :blank => Situation { ..hollow(), survey: Survey { pegs: pegs([(0, 10), (0, 10)]) } }
  }
}

pub fn is_made_up(ground: Survey) -> Bool {
  bare = ground.with_record([])
  Example.all.any(example => example.situation().survey == bare)
}

// There are enough helpers here, but too few of them are filling.
pub fn hollow() -> Situation {
  Situation {
    survey: Survey {
      pegs: pegs([(95, 5), (58, 6), (18, 5), (0, 4), (12, 6), (46, 6), (32, 5), (66, 5), (100, 5)]),
    },
    water: 65,
    margin: 15,
    hours: 10,
    bag: Bag { length: 35, width: 25, thickness: 10 },
    spread: 2,
    sand: 16,
    crew: Crew { filling: 8, carrying: 12, laying: 10 },
    rates: Rates { filling: 12, carrying: 20, laying: 30 },
  }
}

// The sand runs out before the time does.
fn ring() -> Situation {
  Situation {
    ..hollow(),
    survey: Survey {
      pegs: pegs([(42, 9), (30, 9), (8, 6), (0, 6), (14, 9), (36, 9), (24, 12)]),
      wants_ring: true,
      has_way_back: true,
    },
    water: 45,
    hours: 14,
    sand: 11,
    crew: Crew { filling: 12, carrying: 7, laying: 5 },
  }
}

// The barrier is finished in good time, and the water walks round it.
fn open_end() -> Situation {
  Situation {
    ..hollow(),
    survey: Survey {
      pegs: pegs([(30, 6), (10, 5), (0, 7), (22, 6), (35, 5)]),
      start: End { meets_wall: true, wall_top: 120 },
    },
    water: 50,
    crew: Crew { filling: 15, carrying: 9, laying: 6 },
  }
}

fn pegs(measured: [(Level, Meters)]) -> List<Peg> {
  measured.map(((ground, to_next)) => Peg { ground, to_next })
}
