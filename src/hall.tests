import random
import ./game { CordName, Foul }
import ./helpers
import ./llama
import ./road { Llama }

type Guest = Int where 0 <= it < 4
type Position = Int where 0 <= it < 4
type Action = join | leave | look | plan | show(Position) | pass | answer | again

fn commands(action: Action, edit rng: random.Rng) -> List<Command> {
  match action {
    :join => [:new(:plain, "cusco", 3, rng.below(100)), :join("cusco", none)]
    :leave => [:leave]
    :look => [:look]
    :plan => {
      choices = List.filled_by(4, i => {
        Command.play(:cord(CordName { station: none, number: i + 1 }, llama.groups[rng.below(49)]))
      })

      choices + [:play(:ready)]
    }
    :show(i) => [:play(:reveal_cords([CordName { station: none, number: i + 1 }]))]
    :pass => [:play(:pass)]
    :answer => [:play(:answer(rng.below(20)))]
    :again => [:play(:again(rng.choice(Sort.all), rng.below(100)))]
  }
}

fn act(edit state: Hall, id: PlayerId, action: Action, edit rng: random.Rng) {
  var tx = Tx.for_test()
  for order in commands(action, edit rng) {
    var draft = copy state
    draft.run(edit tx, id, order) catch _ { continue }
    state = draft
  }

  for player in state.players.keys() { _ = state.take_outbox(player) }
}

test "whatever players do, seats stay straight and the turn is never an empty station's" (
  seed: u32,
  steps: List<(Guest, Action)>,
) {
  var state = Hall {}, tx = Tx.for_test(), rng = random.new(seed)
  for _ in 0..4 { _ = state.arrive(edit tx) }
  for id in 0..3 { act(edit state, id, :join, edit rng) }
  for id in 0..3 { act(edit state, id, :plan, edit rng) }

  for (id, action) in steps {
    act(edit state, id, action, edit rng)
    seated = state.players.keys_where((_, player) => player.table is not none).sorted()
    if state.games.get("cusco") is some(current) {
      expect current.players().sorted() == seated and not seated.is_empty()
      if current.is_asking() { expect current.counters[current.turn].player is not none }
    } else {
      expect seated.is_empty()
    }
  }
}

test "new and again deal the journey of the seed that's given" (first: Seed, second: Seed) {
  counters = each(3..6)
  var state = Hall {}, tx = Tx.for_test()
  for id in 0..counters {
    _ = state.arrive(edit tx)
    state.run(
      edit tx,
      id,
      if id == 0 { :new(:plain, "cusco", counters, first) } else { :join("cusco", none) },
    )
  }

  expect state.games.at("cusco").journey.value == Journey(counters, first)
  for id in 0..counters {
    for number in 1..=state.games.at("cusco").journey.cords_each {
      state.run(edit tx, id, :play(:cord(CordName { station: none, number }, llama.whole_herd)))
    }

    state.run(edit tx, id, :play(:ready))
  }

  while state.games.at("cusco").is_asking() {
    state.run(edit tx, state.games.at("cusco").turn, :play(:answer(0)))
  }

  state.run(edit tx, 1, :play(:again(none, second)))
  expect state.games.at("cusco").journey.value == Journey(counters, second)
}

// Runs a command, and leaves any refusal in its sender's outbox.
fn submit(edit state: Hall, id: PlayerId, order: Command) {
  var tx = Tx.for_test()
  state.hear_from(edit tx, id)
  state.run(edit tx, id, order) catch e {
    match e {
      Refusal(refusal) => state.tell(edit tx, id, "! {refusal.reason}\n")
      Foul(foul) => state.tell(edit tx, id, "! {foul.reason}\n")
    }
  }
}

// Runs a command, and returns what each player is sent, with any refusal.
fn hear(edit state: Hall, id: PlayerId, order: Command) -> List<Text> {
  submit(edit state, id, order)
  List.filled_by(state.players.size(), player => state.take_outbox(player).text)
}

// One player for each station and one more, who all stand beside an empty table.
fn hall_for(take trip: Journey) -> Hall {
  var state = Hall {}, tx = Tx.for_test()
  for _ in 0..=trip.stations.size { _ = state.arrive(edit tx) }
  state.games.put("cusco", Game(trip))
  state
}

// A whole game, with drop-outs and mistakes, by whoever the generator picks.
fn draw_session(trip: Journey, edit rng: random.Rng) -> List<(PlayerId, Command)> {
  counters = trip.stations.size
  var session = List.filled_by(counters, id => (id, Command.join("cusco", none)))
  for id in 0..counters {
    for number in 1..=trip.cords_each {
      kind = llama.kinds[rng.below(9)]
      group = if rng.below(3) == 0 { kind.coat.group() } else { kind.group() }
      session.push((id, :play(:cord(CordName { station: none, number }, group))))
    }

    // Drawn cords seldom settle a listed question, so most of an audit's follow its plan.
    if trip.sort is :audit {
      for i, tally in trip.winning_plan.filter(it => it.trail == trip.stations[id]) {
        name = CordName { station: none, number: i + 1 }
        if rng.below(8) > 0 { session.push((id, :play(:cord(name, tally.group)))) }
      }
    }

    wanted = helpers.crowded_tallies(1, edit rng)[0]
    session.append([(id, :look), (id, :check(none)), (id, :check(wanted)), (id, :play(:ready))])
    session.push((id, :recap))
  }

  for _ in 0..80 {
    station = if rng.below(4) == 0 { rng.choice(trip.stations) } else { none }
    name = CordName { station, number: 1 + rng.below(4) }
    order: Command = match rng.below(14) {
      0 => :leave
      1 => :join("cusco", none)
      2 => :tables
      3 | 4 => :look
      5 => :play(:pass)
      6 | 7 => :play(:answer(rng.below(20)))
      8 => :play(if rng.below(2) == 0 { :ready } else { :cord(name, llama.whole_herd) })
      9 | 10 => :recap
      else => :play(:reveal_cords([name]))
    }

    session.push((rng.below(counters + 1), order))
    if station is some(called) {
      session.push((counters, :call_from_outside("cusco", called)))
    }
  }

  session
}

// Whether the rules have just let the player in this seat see a count that includes this llama.
fn may_learn_of(animal: Llama, was: Game, now: Game, seat: Int) -> Bool {
  current = now.inspection else return false
  if current.marks.size == current.questions.size { return true }

  var seen =
    current.cords.filter(it => it.tally.trail == now.counters[seat].station) + current.shown
  if was.inspection is some(earlier) and earlier.marks.size < current.marks.size {
    for way in current.questions[earlier.marks.size].ways.first_items(6) {
      seen.append(way.terms.map(term => term.cord))
    }
  }

  seen.any(cord => cord.tally.includes(animal))
}

// A recap repeats the answers in earlier verdicts, even to a player who wasn't there for them.
fn is_in_an_answer(animal: Llama, state: Game) -> Bool {
  current = state.inspection else return false
  current.questions[..current.marks.size].any(question => question.wanted.includes(animal))
}

test "nobody can tell that there's one more llama, until they may see a count with it" (seed: u32) {
  var rng = random.new(seed)
  trip = Journey(each(3..6), seed, each(Sort.all))
  extra = trip.possible[rng.below(trip.possible.size)]
  var one = hall_for(trip), other = hall_for(trip.with_caravan(trip.caravan + [extra]))
  var may_know = Set<PlayerId>()

  for (id, order) in draw_session(trip, edit rng) {
    was = copy one.games.at("cusco")
    (heard, otherwise) = (hear(edit one, id, order), hear(edit other, id, order))
    now = one.games.get("cusco") else return
    for seat, counter in now.counters {
      if counter.player is some(player) and may_learn_of(extra, was, now, seat) {
        may_know.add(player)
      }
    }

    if order is :recap and now.players().has(id) and is_in_an_answer(extra, now) {
      may_know.add(id)
    }

    for player, text in heard {
      if not may_know.has(player) { expect text == otherwise[player] }
    }
  }
}

// A whole game with long messages all through it, which often come to more than an outbox holds.
fn draw_noisy_session(trip: Journey, edit rng: random.Rng) -> List<(PlayerId, Command)> {
  var session = List<(PlayerId, Command)>()
  noise = 1 + rng.below(8)
  for step in draw_session(trip, edit rng) {
    session.push(step)
    for _ in 0..rng.below(noise) {
      session.push((rng.below(trip.stations.size), :say("ña".repeat(1 + rng.below(340)))))
    }
  }

  session
}

test "whatever is sent, a player who reads late stays, and misses only old lines" (seed: u32) {
  var rng = random.new(seed)
  trip = Journey(3 + rng.below(3), seed)
  var on_time = hall_for(trip), late = hall_for(trip)
  var heard = List.filled(on_time.players.size(), Text())
  for (id, order) in draw_noisy_session(trip, edit rng) {
    for player, text in hear(edit on_time, id, order) { heard[player].add(text) }
    submit(edit late, id, order)
  }

  for player, everything in heard {
    outbox = late.take_outbox(player)
    expect not outbox.is_last
    expect late.players.at(player).table == on_time.players.at(player).table
    if everything.size <= 64 << 10 {
      expect outbox.text == everything
    } else {
      (warning, rest) = outbox.text.cut('\n')
      newest = rest else panic("an outbox holds whole lines")
      expect warning.starts_with("! ") and everything.ends_with("\n{newest}")
      expect 30 << 10 <= newest.size <= 64 << 10
    }
  }
}
