// The ground along the barrier's line. It's measured at pegs, and taken to slope evenly from each
// peg to the next.
import json { Json }
import ./record { Widths }

// The pegs are lettered from A to Z.
pub const most_pegs = 26
pub const fewest_pegs = 2

pub const lowest_level = -500
pub const highest_level = 500

// Centimeters above the one mark that everything is measured from.
pub type Level = Int where lowest_level <= it <= highest_level

pub type Meters = Decimal(1) where 0.1 <= it <= 500

// The last peg's `to_next` only counts in a closed ring, where it's the way back to the first.
// `laid` is the record of the stretch that begins at the peg.
pub data Peg { ground: Level, to_next: Meters, laid: Widths = [] }
pub Peg is Json

// The line stops in the open, unless it meets a wall or a bank. `wall_top` is none until it's
// entered, and is then remembered either way.
pub data End { meets_wall: Bool = false, wall_top: Level? = none }

pub End is Json

// The top of the wall that closes this end. If there's none, the end counts as open.
pub fn End.closed_to(self) -> Level? {
  if @meets_wall { @wall_top } else { none }
}

pub fn End.awaits_top(self) -> Bool { @meets_wall and @wall_top is none }

// A ring has no ends, so `start` and `finish` don't count once it's closed.
pub data Survey {
  pegs: List<Peg>,
  wants_ring: Bool = false,
  has_way_back: Bool = false,  // Whether the last peg's `to_next` was entered as the way back.
  start: End = End {},
  finish: End = End {},
} where fewest_pegs <= pegs.size <= most_pegs

pub Survey is Json {
  version = 2
  fn upgrade(take old: SurveyV1) -> Survey {
    Survey {
      pegs: old.pegs,
      wants_ring: old.is_ring,
      has_way_back: old.is_ring,
      start: old.start.upgraded(),
      finish: old.finish.upgraded(),
    }
  }
}

// Earlier versions of the page saved a top for every end, and a way back for every line. Each is
// kept only where it was switched on.
data SurveyV1 {
  pegs: List<Peg>,
  is_ring: Bool = false,
  start: EndV1 = EndV1 {},
  finish: EndV1 = EndV1 {},
} where fewest_pegs <= pegs.size <= most_pegs

pub SurveyV1 is Json

data EndV1 { meets_wall: Bool = false, wall_top: Level = 150 }
pub EndV1 is Json

fn EndV1.upgraded(self) -> End {
  if @meets_wall { End { meets_wall: true, wall_top: @wall_top } } else { End {} }
}

pub type Length = Int where 1 <= it <= 50_000

// The ground between two neighboring pegs. Its length is in centimeters.
pub data Stretch { from: Level, to: Level, length: Length, laid: Widths = [] }

pub fn Stretch.low(self) -> Level { min(@from, @to) }

pub fn Stretch.high(self) -> Level { max(@from, @to) }

// How much of the stretch lies below a level, measured from its low end and rounded up.
pub fn Stretch.length_below(self, level: Int) -> Int {
  claim 0 <= result <= @length
  claim every along in 0..@length { @is_below(along, level) == (along < result) }

  if level <= @low() { return 0 }
  if level >= @high() { return @length }
  ((level - @low()) * @length).ceil_div(@high() - @low())
}

// Whether the ground is below a level, at `along` centimeters from the stretch's low end. Both
// sides are multiplied by the length, so that nothing is rounded.
pub spec fn Stretch.is_below(self, along: Int, level: Int) -> Bool {
  min(@from, @to) * (@length - along) + max(@from, @to) * along < level * @length
}

// A ring is closed only once its way back has been entered. Until then it's still a line.
pub fn Survey.is_ring(self) -> Bool { @wants_ring and @has_way_back }

pub fn Survey.stretches(self) -> List<Stretch> {
  // A stretch joins each peg to the next, and in a ring one more joins the last to the first.
  claim result.size == if @is_ring() { @pegs.size } else { @pegs.size - 1 }
  claim every i, stretch in result {
    stretch.from == @pegs[i].ground
      and stretch.to == @pegs[if i + 1 == @pegs.size { 0 } else { i + 1 }].ground
      and stretch.length == @pegs[i].to_next.units * 10
      and stretch.laid == @pegs[i].laid
  }

  count = if @is_ring() { @pegs.size } else { @pegs.size - 1 }
  List.filled_by(count, i => Stretch {
    from: @pegs[i].ground,
    to: @pegs[@peg_after(i)].ground,
    length: @pegs[i].to_next.units * 10,
    laid: @pegs[i].laid,
  })
}

pub fn Survey.peg_after(self, peg: Size) -> Size {
  if peg + 1 == @pegs.size { 0 } else { peg + 1 }
}

// The first of the pegs that stand on the lowest ground.
pub fn Survey.lowest_peg(self) -> Size {
  claim result < @pegs.size and every peg in @pegs { @pegs[result].ground <= peg.ground }

  var lowest: Size = 0
  for i, peg in @pegs {
    if peg.ground < @pegs[lowest].ground { lowest = i }
  }

  lowest
}

pub fn Survey.lowest_ground(self) -> Level { @pegs[@lowest_peg()].ground }

// The same ground, with these widths on its first stretches, and nothing on the rest.
pub fn Survey.with_record(self, laid: [Widths]) -> Survey {
  pegs = List.filled_by(@pegs.size, i => Peg { ..@pegs[i], laid: laid.get(i) else [] })
  Survey { ..self, pegs }
}

// Whether a stretch begins at this peg.
pub fn Survey.leads_on(self, peg: Size) -> Bool { @is_ring() or peg + 1 < @pegs.size }

// It's none for a way back that hasn't been entered.
pub fn Survey.distance_after(self, peg: Size) -> Meters? {
  if peg + 1 < @pegs.size or @has_way_back { @pegs[peg].to_next } else { none }
}

pub fn Survey.set_distance_after(edit self, peg: Size, distance: Meters) {
  // No other distance stands in for the way back.
  claim @has_way_back == (old @has_way_back or peg == @pegs.size - 1)

  @pegs[peg].to_next = distance
  if peg + 1 == @pegs.size { @has_way_back = true }
}

// Adds a peg halfway along the stretch after this one, or beyond it if it ends the line. Returns
// none if there's no room.
pub fn Survey.with_peg_after(self, peg: Size) -> Survey? {
  // The other pegs keep their heights, and a new end is open, with no wall's top to remember.
  claim if result is some(more) {
    more.pegs.size == @pegs.size + 1
      and (every i, kept in @pegs {
        more.pegs[if i > peg { i + 1 } else { i }].ground == kept.ground
      })
      and more.wants_ring == @wants_ring
      and more.start == @start
      and if peg == @pegs.size - 1 { is_bare(more.finish) } else { more.finish == @finish }
  }

  // The other pegs also stay where they are, and the ground between them is as it was measured.
  claim if result is some(more) {
    (every i, kept in @pegs {
      i == peg or more.pegs[if i > peg { i + 1 } else { i }].to_next == kept.to_next
    })
      and (not @leads_on(peg)
        or splits(@pegs[peg], @pegs[@peg_after(peg)], more.pegs[peg], more.pegs[peg + 1]))
  }

  // A line that grows at its end forgets its way back, and a new peg never supplies one.
  claim if result is some(more) {
    more.has_way_back == (@has_way_back and (@wants_ring or peg < @pegs.size - 1))
  }

  // It's refused only if the letters have run out, or the stretch is too short to split.
  claim (result is none)
    == (peg >= @pegs.size or @pegs.size == 26 or (@leads_on(peg) and @pegs[peg].to_next.units == 1))

  before = try @pegs.get(peg)
  if @pegs.size == most_pegs { return none }

  var pegs = copy @pegs
  if @leads_on(peg) {
    // An odd number of tenths has no exact middle, so the height goes by where the peg lands.
    whole = before.to_next.units
    near = whole / 2
    rise = @pegs[@peg_after(peg)].ground - before.ground
    pegs[peg].to_next = try meters_from_tenths(near)
    pegs.insert(peg + 1, Peg {
      ground: before.ground + (rise * near).floor_div(whole),
      to_next: try meters_from_tenths(whole - near),
    })
  } else {
    pegs.push(before)
  }

  has_way_back = @has_way_back and @leads_on(peg)
  Survey { ..self, pegs, has_way_back, finish: @finish_after_moving(peg) }
}

// Whether the stretch from `first` to `last` is as long as the two that lead on from `before` and
// `added`, and `added` stands on its slope. It may be under a centimeter too low, but never too
// high, since that would leave out bags.
spec fn splits(first: Peg, last: Peg, before: Peg, added: Peg) -> Bool {
  (near, far) = (before.to_next.units, added.to_next.units)
  near + far == first.to_next.units
    and added.ground * (near + far)
      <= first.ground * far + last.ground * near
      < (added.ground + 1) * (near + far)
}

// Joins the stretches on either side of a peg, so that the other pegs stay where they are. Returns
// none if that would leave too few pegs, or too long a stretch.
pub fn Survey.without_peg(self, peg: Size) -> Survey? {
  // The other pegs keep their heights, and an end that moves is open, and forgets its wall's top.
  claim if result is some(fewer) {
    fewer.pegs.size == @pegs.size - 1
      and (every i, kept in fewer.pegs {
        kept.ground == @pegs[if i >= peg { i + 1 } else { i }].ground
      })
      and fewer.wants_ring == @wants_ring
      and (if peg == 0 { is_bare(fewer.start) } else { fewer.start == @start })
      and if peg == @pegs.size - 1 { is_bare(fewer.finish) } else { fewer.finish == @finish }
  }

  // The other pegs stay where they are, so the one before it takes over its distance.
  spec previous = if peg == 0 { @pegs.size - 1 } else { peg - 1 }
  spec is_joined = @is_ring() or 0 < peg < @pegs.size - 1
  claim if result is some(fewer) {
    every i, kept in fewer.pegs {
      was = if i >= peg { i + 1 } else { i }
      kept.to_next.units
        == @pegs[was].to_next.units
          + if is_joined and was == previous { @pegs[peg].to_next.units } else { 0 }
    }
  }

  // A line that loses an end forgets its way back, and a closed ring stays closed.
  claim if result is some(fewer) {
    fewer.has_way_back == (@has_way_back and (@wants_ring or 0 < peg < @pegs.size - 1))
  }

  // It's refused only if that would leave one peg, or over 500 m between two.
  claim (result is none)
    == (peg >= @pegs.size
      or @pegs.size == 2
      or (is_joined and @pegs[previous].to_next.units + @pegs[peg].to_next.units > 5000))

  removed = try @pegs.get(peg)
  if @pegs.size == fewest_pegs { return none }

  var pegs = copy @pegs
  is_between = @is_ring() or 0 < peg < @pegs.size - 1
  if is_between {
    edit before = pegs[(peg - 1).floor_mod(@pegs.size)]
    before.to_next = try meters_from_tenths(before.to_next.units + removed.to_next.units)
  }

  _ = pegs.remove(peg)
  start = if peg == 0 { End {} } else { @start }
  has_way_back = @has_way_back and is_between
  Survey { ..self, pegs, has_way_back, start, finish: @finish_after_moving(peg) }
}

spec fn is_bare(end: End) -> Bool { not end.meets_wall and end.wall_top is none }

// An end that has moved is taken to be open, since its wall didn't move with it.
fn Survey.finish_after_moving(self, peg: Size) -> End {
  if peg + 1 == @pegs.size { End {} } else { @finish }
}

fn meters_from_tenths(tenths: Int) -> Meters? {
  if 1 <= tenths <= 5000 { Meters.units(tenths) } else { none }
}

pub fn Survey.stretch_name(self, peg: Size) -> Text { "{letter(peg)}–{letter(@peg_after(peg))}" }

pub fn letter(peg: Size) -> Text { "{Char(u8('A') + u8(peg))}" }
