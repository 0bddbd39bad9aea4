import ./plane { vec }
import ./puzzle { deal, ranked }

type Action =
  | call(Finger)
  | wait
  | wait_long
  | band(Finger)
  | squeeze(Finger)
  | swing
  | even_out
  | next

test "whatever a player does, the score counts first calls that named the lowest figure" (
  number: GameNumber,
  actions: List<Action>,
) {
  set_time_limit(120s)
  dealt = deal(number)
  var game = Game(number, false), round = 0, call: Finger? = none, waited = 0.0, banked = 0
  for action in actions {
    is_judged = waited > 3.0
    match action {
      :call(finger) => {
        game.call(finger)
        if call is none and dealt[round].band != finger { call = finger }
      }
      :wait | :wait_long => {
        seconds = if action == :wait { 0.7 } else { 3.5 }
        game.advance(seconds)
        if call is not none { waited += seconds }
      }
      :band(finger) => game.set_band(finger, not game.trial.toy.glove.finger(finger).is_banded)
      :squeeze(finger) => game.handle(:squeeze(:finger(finger), none))
      :swing => game.handle(:drag(:palm, vec(100, 100)))
      :even_out => game.handle(:even_out)
      :next => {
        game.next()
        if is_judged and round < 9 {
          if call == ranked(dealt[round])[0] { banked += 1 }
          (round, call, waited) = (round + 1, none, 0.0)
        }
      }
    }

    is_right = waited > 3.0 and call == ranked(dealt[round])[0]
    expect game.round == round and game.puzzle() == dealt[round]
    expect game.score() == banked + if is_right { 1 } else { 0 }
  }
}

test "a whole game deals the same gloves and answers whatever is called, and then stops" {
  (number, is_expert) = (each(1, 42, 9999), each(false, true))
  dealt = deal(number)
  var game = Game(number, false)
  for puzzle in dealt {
    expect not game.is_finished() and game.trial.toy.glove == Trial(puzzle).toy.glove
    game.call(ranked(puzzle)[if is_expert { 0 } else { 1 }])
    game.advance(3.1)
    game.next()
  }

  game.call(:thumb)
  game.advance(3.1)
  expect game.is_finished() and game.calls.size == 10
  expect game.answers == dealt.map(puzzle => ranked(puzzle)[0])
  expect game.score() == if is_expert { 10 } else { 0 }
}
