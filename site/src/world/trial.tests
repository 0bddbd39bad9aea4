import ./plane { vec }
import ./puzzle { GameNumber, deal, ranked, suits }

type Round = Int where 0 <= it < 10
type FrameRate = Int where 10 <= it <= 240

fn finished(take trial: Trial, frame: F64 = 0.1) -> Trial {
  trial.start()
  var seconds = 0.0
  while trial.answer() is none {
    expect seconds < 3.02
    trial.advance(frame)
    seconds += frame
  }

  expect seconds >= 3.0
  trial
}

fn expect_a_fair_round(puzzle: Puzzle) {
  trial = Trial(puzzle)
  expect trial.toy.glove.balloons() == [] and trial.toy.glove.water() == 14_000
  for part in mold.parts { expect trial.toy.body.blob(part).velocity.length() < 5.0 }
  expect finished(trial).answer() == ranked(puzzle)[0]
}

test "every glove that suits a round hangs still, and its lowest figure goes first" {
  set_time_limit(300s)
  var tried = 0
  for code in 0..3125 {
    var coats: [puzzle.Dipped; 5] = [1; 5]
    for i in 0..5 { coats[i] = 1 + code / (5).pow(i) % 5 }
    for band in [none] + Finger.all.map(finger => some(finger)) {
      drawn = Puzzle { coats, band }
      if not [1, 4, 8].any(round => suits(drawn, round)) { continue }
      expect_a_fair_round(drawn)
      tried += 1
    }
  }

  expect tried == 2863
}

test "the tongs do just what Squeeze does, whenever the call comes and whatever else is tried" (
  number: GameNumber,
  round: Round,
  frames_a_second: FrameRate,
  finger: Finger,
) {
  set_time_limit(120s)
  var trial = Trial(deal(number)[round]), plain = copy trial.toy
  trial.advance(F64(number) / 1000.0)
  meddle(edit trial, finger)
  trial.start()
  plain.squeeze(:palm, seconds: 3.0)
  while trial.answer() is none {
    meddle(edit trial, finger)
    trial.start()
    trial.advance(1.0 / F64(frames_a_second))
    plain.advance(1.0 / F64(frames_a_second))
    expect trial.toy.glove == plain.glove
  }
}

fn meddle(edit trial: Trial, finger: Finger) {
  trial.set_band(finger, not trial.toy.glove.finger(finger).is_banded)
  trial.handle(:squeeze(:finger(finger), none))
  trial.handle(:drag(:palm, vec(100, 100)))
  trial.handle(:perform(:slap))
  trial.handle(:even_out)
  trial.handle(:toggle_cord)
  trial.handle(:let_go)
}

test "any round's glove can be evened out, and then balloons the same finger again" (
  number: GameNumber,
  round: Round,
) {
  set_time_limit(120s)
  dealt = Trial(deal(number)[round])
  var trial = finished(dealt)
  trial.handle(:even_out)
  trial.advance(3.0)
  expect trial.toy.glove.balloons() == []
  trial.advance(7.0)
  for finger in Finger.all {
    expect (trial.toy.glove.finger(finger).water - dealt.toy.glove.finger(finger).water).abs() <= 30
  }

  trial.handle(:squeeze(:palm, 3.0))
  trial.advance(3.0)
  expect trial.toy.glove.balloons() == finished(dealt).toy.glove.balloons()
}

test "of two fingers that balloon in one frame, the answer is the one that went first" {
  trial = Trial(Puzzle { coats: [3, 3, 5, 5, 2] })
  var plain = copy trial.toy
  plain.squeeze(:palm, seconds: 3.0)
  while plain.glove.balloons().is_empty() { plain.advance(tick) }
  leapt = finished(trial, frame: 3.01)
  expect leapt.toy.glove.balloons() == [:thumb, :little]
  expect plain.glove.balloons() == [:little] and leapt.answer() == :little
}

test "a banded finger keeps the drops that it had before the squeeze" {
  trial = Trial(Puzzle { coats: [3, 3, 3, 3, 3], band: :middle })
  (before, after) = (trial.toy.glove.finger(:middle), finished(trial))
  expect before.water > before.room() and after.toy.glove.finger(:middle) == before
  expect after.answer() == :thumb
}
