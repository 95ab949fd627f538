import ./helpers { planned_game }
import ./llama

fn own(number: Int) -> CordName { CordName { station: none, number } }

// The stations are the gate, the ford and the lake, and each has the same four cords.
fn sample_game() -> Game {
  four = helpers.groups("brown, white, black, wool")
  planned_game(Journey(3, 1), four + four + four)
}

fn inspected_game() -> Game {
  var state = sample_game()
  for seat in 0..3 { state.get_ready(seat) }
  state
}

test "the caravan waits until everyone is ready at once" {
  var state = sample_game()
  state.get_ready(0)
  state.get_ready(1)
  if each(true, false) {
    state.choose(1, own(1), llama.whole_herd)
  } else {
    state.stand_up(1)
    expect state.sit_down(7) == 1
  }

  state.get_ready(2)
  expect state.pass(0) fails :no_question
  state.get_ready(1)
  expect state.is_asking()
  expect state.choose(0, own(1), llama.whole_herd) fails :already_passed
  expect state.get_ready(0) fails :already_passed
}

test "a counter can't be ready with a cord unchosen" {
  var state = Game(Journey(3, 1))
  expect state.get_ready(state.sit_down(0)) fails :cords_unchosen
}

test "turns go along the road, and each move ends one" {
  var state = inspected_game()
  expect state.reveal_cords(1, [own(1)]) fails :out_of_turn
  expect state.reveal_cords(0, [own(2), own(1), own(2)]).map(it => it.name()) == ["gate2", "gate1"]
  expect state.answer(0, 5) fails :out_of_turn
  state.pass(1)
  expect state.answer(2, 5).shown.size == 2
  expect state.turn == 0
}

test "a reveal with one bad cord reveals none, and keeps the turn" {
  var state = inspected_game()
  _ = state.reveal_cords(0, [own(1)])
  state.pass(1)
  state.pass(2)
  expect state.reveal_cords(0, [own(2), own(1)]) fails :already_shown
  expect state.reveal_cords(0, [own(2), own(5)]) fails :no_such_cord
  expect state.reveal_cords(0, [CordName { station: :ridge, number: 1 }]) fails :no_such_cord
  expect state.reveal_cords(0, [CordName { station: :ford, number: 1 }]) fails :not_your_cord
  expect state.shown().size == 1 and state.turn == 0
}

test "an empty station loses its turns, and anyone may reveal its cords until it's taken" {
  var state = inspected_game()
  state.stand_up(0)
  expect state.reveal_cords(1, [CordName { station: :gate, number: 1 }]).size == 1
  state.pass(2)
  expect state.turn == 1
  expect state.sit_down(7) == 0
  expect state.reveal_cords(1, [CordName { station: :gate, number: 2 }]) fails :not_your_cord
}
