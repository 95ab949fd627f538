import random
import ./game { CordName }
import ./llama

type Guest = Int where 0 <= it < 4
type Position = Int where 0 <= it < 4
type Action = join | leave | look | plan | show(Position) | pass | answer | again

fn commands(action: Action, edit rng: random.Rng) -> List<Command> {
  match action {
    :join => [:new("cusco", 3, rng.below(100)), :join("cusco")]
    :leave => [:leave]
    :look => [:look]
    :plan => {
      choices = List.filled_by(4, i => {
        Command.play(:cord(CordName { station: none, number: i + 1 }, llama.groups[rng.below(49)]))
      })

      choices + [:play(:ready)]
    }
    :show(i) => [:play(:reveal_cords([CordName { station: none, number: i + 1 }]))]
    :pass => [:play(:pass)]
    :answer => [:play(:answer(rng.below(20)))]
    :again => [:play(:again(rng.below(100)))]
  }
}

fn act(edit state: Hall, id: PlayerId, action: Action, edit rng: random.Rng) {
  var tx = Tx.for_test()
  for order in commands(action, edit rng) {
    var draft = copy state
    draft.run(edit tx, id, order) catch _ { continue }
    state = draft
  }

  for player in state.players.keys() { _ = state.take_outbox(player) }
}

test "whatever players do, seats stay straight and the turn is never an empty station's" (
  seed: u32,
  steps: List<(Guest, Action)>,
) {
  var state = Hall {}, tx = Tx.for_test(), rng = random.new(seed)
  for _ in 0..4 { _ = state.arrive(edit tx) }
  for id in 0..3 { act(edit state, id, :join, edit rng) }
  for id in 0..3 { act(edit state, id, :plan, edit rng) }

  for (id, action) in steps {
    act(edit state, id, action, edit rng)
    seated = state.players.keys_where((_, player) => player.table is not none).sorted()
    if state.games.get("cusco") is some(current) {
      expect current.players().sorted() == seated and not seated.is_empty()
      if current.is_asking() { expect current.counters[current.turn].player is not none }
    } else {
      expect seated.is_empty()
    }
  }
}

test "new and again deal the journey of the seed that's given" (first: Seed, second: Seed) {
  counters = each(3..6)
  var state = Hall {}, tx = Tx.for_test()
  for id in 0..counters {
    _ = state.arrive(edit tx)
    state.run(edit tx, id, if id == 0 { :new("cusco", counters, first) } else { :join("cusco") })
  }

  expect state.games.at("cusco").journey.value == Journey(counters, first)
  for id in 0..counters {
    for number in 1..=state.games.at("cusco").journey.cords_each {
      state.run(edit tx, id, :play(:cord(CordName { station: none, number }, llama.whole_herd)))
    }

    state.run(edit tx, id, :play(:ready))
  }

  while state.games.at("cusco").is_asking() {
    state.run(edit tx, state.games.at("cusco").turn, :play(:answer(0)))
  }

  state.run(edit tx, 1, :play(:again(second)))
  expect state.games.at("cusco").journey.value == Journey(counters, second)
}
