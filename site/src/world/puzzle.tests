// These are the "Gives at" figures in tenths of a kilopascal, for each finger with one to five
// coats. They're written out, so that the dealer isn't judged by its own table.
const shown = [
  [22, 30, 37, 45, 52],
  [21, 30, 39, 47, 56],
  [19, 27, 35, 43, 52],
  [22, 31, 40, 49, 58],
  [28, 38, 48, 58, 68],
]

fn shown_for(puzzle: Puzzle, finger: Finger) -> Int {
  shown[Int(finger)][puzzle.coats[Int(finger)] - 1]
}

// The fingers with no band, from the lowest figure.
pub fn ranked(puzzle: Puzzle) -> List<Finger> {
  Finger.all.filter(finger => finger != puzzle.band).sorted_by(finger => shown_for(puzzle, finger))
}

// This is the table of rounds in README.md, under "The game". They count from 1.
pub fn suits(puzzle: Puzzle, round: Int) -> Bool {
  order = ranked(puzzle)
  lead = shown_for(puzzle, order[1]) - shown_for(puzzle, order[0])
  match puzzle.band {
    none => if round <= 3 { lead >= 8 } else { round <= 7 and 2 <= lead <= 4 }
    some(band) => {
      round >= 8 and 2 <= lead <= 4 and shown_for(puzzle, band) <= shown_for(puzzle, order[0])
    }
  }
}

fn levels_for(puzzle: Puzzle) -> List<Level> {
  Level.all.filter(level => Finger.all.any(finger => puzzle.points_to(finger, level)))
}

expect levels_for(Puzzle { coats: [4, 4, 3, 4, 2] }) == [:close]
expect levels_for(Puzzle { coats: [3, 3, 3, 1, 3] }) == [:easy]
expect levels_for(Puzzle { coats: [4, 4, 2, 4, 1] }) == []
expect levels_for(Puzzle { coats: [4, 4, 2, 4, 1], band: each(Finger.all) }) == []
expect levels_for(Puzzle { coats: [3, 3, 3, 3, 3], band: :middle }) == [:banded]
expect levels_for(Puzzle { coats: [3, 3, 3, 3, 3], band: :little }) == []

test "the dealer goes by the figures as they're shown" {
  puzzle = Puzzle { coats: [each(1..=5); 5] }
  for finger in Finger.all {
    expect puzzle.gives_at_tenths(finger) == shown_for(puzzle, finger)
    expect forecast.gives_at_text(puzzle.filled(), finger)
      == "{puzzle.gives_at_tenths(finger) / 10}.{puzzle.gives_at_tenths(finger) % 10} kPa"
  }
}

test "every game suits its rounds and repeats no coats, and always calling one finger doesn't pay" {
  set_time_limit(240s)
  var wins = [[0; 5]; 10], repeats = 0
  for number in 1..=9999 {
    game = deal(number)
    expect Set.of(game.map(puzzle => puzzle.coats)).size == 10
    favorites = game.map(puzzle => ranked(puzzle)[0])
    for i, puzzle in game {
      expect suits(puzzle, i + 1)
      wins[i][Int(favorites[i])] += 1
      if i > 0 and favorites[i] == favorites[i - 1] { repeats += 1 }
    }
  }

  for round in wins {
    expect round.all(count => 17 * 9999 <= 100 * count <= 23 * 9999)
  }

  // Nor does the last answer say anything about the next.
  expect 17 * 9 * 9999 <= 100 * repeats <= 23 * 9 * 9999
}

// People pass numbers to each other, so a number has to mean the same in every version.
test "game 42 is always the same ten gloves" {
  game = deal(42)
  expect game.map(puzzle => puzzle.coats.map(count => "{count}").join("")).join(" ")
    == "24554 55513 45242 44555 25114 25551 43454 44344 13333 13332"
  expect game.filter_map(puzzle => puzzle.band) == [:middle, :thumb, :thumb]
}
