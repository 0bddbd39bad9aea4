// A game of "Which finger?": its calls, its answers and its score.
import ../rules/mold { Finger }
import ./puzzle { GameNumber, Puzzle, rounds }
import ./toy { Move }
import ./trial { Trial }

pub type Game {
  pub readonly number: GameNumber,
  pub readonly is_drawn: Bool,
  puzzles: List<Puzzle>,
  // The first round is 0.
  pub readonly round: Int = 0,
  pub readonly trial: Trial,
  pub readonly calls: List<Finger> = [],
  pub readonly answers: List<Finger> = [],
}
  claim @puzzles.size == 10 and 0 <= @round < 10
  // A round has one call from the moment that its squeeze begins, and one answer once that's over.
  claim @calls.size == @round + if @trial.phase == :hanging { 0 } else { 1 }
  claim @answers.size == @round + if @trial.phase is :done(_) { 1 } else { 0 }
  claim if @trial.phase is :done(first) { @answers[@round] == first }
  // No call or answer is ever changed.
  claim every method {
    every i, call in old @calls { @calls.get(i) == call }
  }
  claim every method {
    every i, answer in old @answers { @answers.get(i) == answer }
  }
  claim every method except [call] { @calls == old @calls }
  claim every method {
    @number == old @number and @is_drawn == old @is_drawn and @puzzles == old @puzzles
  }
  // Only `next` replaces the glove.
  claim every method except [next] {
    @round == old @round and @trial.toy.glove.has_the_rubber_of(old @trial.toy.glove)
  }
  claim every method except [next, set_band] {
    @trial.toy.glove.keeps_the_bands_of(old @trial.toy.glove)
  }
  claim every method except [next, set_band, advance] { @trial.toy.glove == old @trial.toy.glove }

pub fn Game.new(number: GameNumber, is_drawn: Bool) -> Game {
  claim result.number == number and result.is_drawn == is_drawn and result.calls.is_empty()

  puzzles = puzzle.deal(number)
  Game { number, is_drawn, trial: Trial(puzzles[0]), puzzles }
}

pub fn Game.puzzle(self) -> Puzzle { @puzzles[@round] }

pub fn Game.score(self) -> Int {
  claim result == range_list(0, @answers.size).count(i => @calls[i] == @answers[i])
  claim 0 <= result <= @answers.size <= 10

  var score = 0
  for i, answer in @answers {
    if @calls[i] == answer { score += 1 }
  }

  score
}

pub fn Game.is_finished(self) -> Bool { @answers.size == rounds }

pub fn Game.can_call(self, finger: Finger) -> Bool {
  @trial.phase == :hanging and not @trial.toy.glove.finger(finger).is_banded
}

pub fn Game.call(edit self, finger: Finger) {
  // The trial that a call starts is the same for any finger.
  claim if old @trial.phase == :hanging and not old @trial.toy.glove.finger(finger).is_banded {
    @calls == old @calls + [finger] and identical(@trial, started(old @trial))
  } else {
    identical(self, old self)
  }

  if not @can_call(finger) { return }
  @calls.push(finger)
  @trial.start()
}

pub fn Game.advance(edit self, seconds: F64) {
  // What becomes of the glove depends on nothing but the glove and the time.
  claim identical(@trial, advanced(old @trial, seconds))
  claim never panics

  @trial.advance(seconds)
  if @answers.size == @round and @trial.answer() is some(finger) { @answers.push(finger) }
}

pub fn Game.handle(edit self, move: Move) {
  claim if old @trial.phase is not :done(_) { identical(self, old self) }
  claim @calls == old @calls and @answers == old @answers

  @trial.handle(move)
}

pub fn Game.set_band(edit self, finger: Finger, is_on: Bool) {
  claim if old @trial.phase is :done(_) {
    @trial.toy.glove.is_rebanded(old @trial.toy.glove, finger, is_on)
  } else {
    identical(self, old self)
  }

  @trial.set_band(finger, is_on)
}

pub fn Game.next(edit self) {
  claim if old @trial.phase is :done(_) and old @round < 9 {
    @round == old @round + 1 and @trial.phase == :hanging
  } else {
    identical(self, old self)
  }

  if @trial.answer() is none or @is_finished() { return }
  next = Trial(@puzzles[@round + 1])
  @trial = next
  @round += 1
}

// A claim can't call a method that edits, so these run one on a copy.
fn started(take trial: Trial) -> Trial {
  trial.start()
  trial
}

fn advanced(take trial: Trial, seconds: F64) -> Trial {
  trial.advance(seconds)
  trial
}
