// The ten gloves that a game number stands for.
import random
import ../rules/glove { Glove }
import ../rules/mold { Finger }
import ./forecast

pub const rounds = 10
pub const last_number = 9999

// The palm's coats aren't shown, so they're always the same.
const palm_coats = 3

pub type GameNumber = Int where 1 <= it <= last_number
pub type Dipped = Int where 1 <= it <= mold.max_coats

// The coats are listed from the thumb.
pub data Puzzle { coats: [Dipped; 5], band: Finger? = none }

pub type Level = easy | close | banded

// The first round is 0.
table level_of(round: Int) -> Level {
  0..=2 => :easy
  3..=6 => :close
  else  => :banded
}

// The glove with its water, but with no knot or band yet.
pub fn Puzzle.filled(self) -> Glove {
  claim result.water() == 14_000 and result.wrist == :open

  glove.filled([palm_coats] + @coats.map(count => Int(count)))
}

// Each finger's figure as it's shown, in tenths of a kilopascal, for one coat and up.
const tenths_by_coats: List<List<Int>> = List.filled_by(mold.max_coats, i => {
  even = Puzzle { coats: [i + 1; 5] }.filled()
  Finger.all.map(finger => (forecast.gives_at(even, finger) + 50) / 100)
})

fn Puzzle.gives_at_tenths(self, finger: Finger) -> Int {
  tenths_by_coats[@coats[Int(finger)] - 1][Int(finger)]
}

// Whether the figures point to this finger, by as much as the level asks. They only choose the
// gloves. A round's answer comes from the water.
fn Puzzle.points_to(self, favorite: Finger, level: Level) -> Bool {
  if (@band is not none) != (level == :banded) or @band == favorite { return false }
  lowest = @gives_at_tenths(favorite)
  if @band is some(banded) and @gives_at_tenths(banded) >= lowest { return false }
  var lead = Int.max_value()
  for rival in Finger.all {
    if rival != favorite and rival != @band { lead = min(lead, @gives_at_tenths(rival) - lowest) }
  }

  if level == :easy { lead >= 8 } else { 2 <= lead <= 4 }
}

pub fn deal(number: GameNumber) -> List<Puzzle> {
  claim result.size == 10
  claim every later in 0..10 {
    every earlier in 0..later { result[earlier].coats != result[later].coats }
  }

  var dice = random.new(number), dealt = List<Puzzle>()
  for round in 0..rounds {
    // The finger is drawn before the glove, since far more gloves point to some than to others.
    favorite = Finger.all[dice.below(5)]
    dealt.push(find(edit dice, favorite, level_of(round), dealt))
  }

  dealt
}

// Draws gloves until one will do. The rarest kind is one in about 200.
fn find(edit dice: random.Rng, favorite: Finger, level: Level, dealt: [Puzzle]) -> Puzzle {
  loop {
    var drawn = Puzzle { coats: [1; 5] }
    for edit count in drawn.coats { count = 1 + dice.below(mold.max_coats) }
    if level == :banded {
      drawn.band = Finger.all.min_by(finger => drawn.gives_at_tenths(finger))
    }

    if drawn.points_to(favorite, level) and dealt.all(other => other.coats != drawn.coats) {
      return drawn
    }
  }
}
