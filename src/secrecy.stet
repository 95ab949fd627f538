// Proves that no text in view.stet gives away a hidden count or the seed. Nothing calls this code.
part of view

// The two games differ only in their seeds and their caravans.
spec fn are_alike(a: Game, b: Game) -> Bool {
  a.counters == b.counters
    and a.turn == b.turn
    and a.journey.sort == b.journey.sort
    and a.journey.list == b.journey.list
    and a.journey.possible == b.journey.possible
    and a.journey.road == b.journey.road
    and a.journey.stations == b.journey.stations
    and match (a.inspection, b.inspection) {
      (some(one), some(other)) => one.cords == other.cords
        and one.questions == other.questions
        and one.marks == other.marks
        and one.shown == other.shown
      (none, none) => true
      else => false
    }
}

spec fn agree(a: Game, b: Game, tally: Tally) -> Bool {
  tally.agrees(a.journey.caravan, b.journey.caravan)
}

spec fn agree_on_visible_cords(a: Game, b: Game, seat: Int) -> Bool {
  if a.inspection is some(current) {
    every cord in current.cords {
      if cord.tally.trail == a.counters[seat].station or current.shown.has(cord) {
        agree(a, b, cord.tally)
      }
    }
  } else {
    true
  }
}

spec fn is_over(state: Game) -> Bool {
  state.inspection is some(current) and current.marks.size >= current.questions.size
}

// Until the game is over, a player is shown only their own counts and those that are out.
pub proof fn look_keeps_secrets(a: Game, b: Game, seat: Int) {
  require are_alike(a, b) and 0 <= seat < a.counters.size and not is_over(a)
  require agree_on_visible_cords(a, b, seat)

  claim look(a, seat) == look(b, seat)

  if a.inspection is some(one) and b.inspection is some(other) {
    prove if a.readings(seat, one.cords) returns mine
        and b.readings(seat, other.cords) returns theirs {
      mine == theirs
    }

    prove if prompt(a, seat) returns mine and prompt(b, seat) returns theirs { mine == theirs }
  }
}

// A reveal tells only the counts of its own cords.
pub proof fn reveal_keeps_secrets(a: Game, b: Game, seat: Int, cords: [Cord]) {
  require are_alike(a, b) and 0 <= seat < a.counters.size
  require every cord in cords { agree(a, b, cord.tally) }
  claim revealed(a, seat, cords) == revealed(b, seat, cords)
}

// A verdict tells only the answer and the counts in the sums that it lists, unless it's the last.
pub proof fn verdict_keeps_secrets(a: Game, b: Game, seat: Int, judged: Verdict) {
  require are_alike(a, b) and 0 <= seat < a.counters.size and not is_over(a)
  require agree(a, b, judged.question.wanted)
  require every way in judged.question.ways.first_items(max_ways_listed) {
    every term in way.terms { agree(a, b, term.cord.tally) }
  }

  claim verdict(a, seat, judged) == verdict(b, seat, judged)

  if a.inspection is some(one) and b.inspection is some(other) {
    prove if listed_workings(one, judged.question) returns mine
        and listed_workings(other, judged.question) returns theirs {
      mine == theirs
    }
  }
}

// Until the game is over, a recap tells only the answers that verdicts gave, and counts that `look`
// shows the same player.
pub proof fn recap_keeps_secrets(a: Game, b: Game, seat: Int) {
  require are_alike(a, b) and 0 <= seat < a.counters.size and not is_over(a)
  require agree_on_visible_cords(a, b, seat)
  require if a.inspection is some(current) {
    every i in 0..current.marks.size { agree(a, b, current.questions[i].wanted) }
  }

  claim if recap(a, seat) returns mine and recap(b, seat) returns theirs { mine == theirs }

  if a.inspection is some(one) and b.inspection is some(other) {
    prove if a.readings(seat, one.cords) returns mine
        and b.readings(seat, other.cords) returns theirs {
      mine == theirs
    }

    prove if game.answered(one) returns mine and game.answered(other) returns theirs {
      mine == theirs
    }

    prove if a.struck(seat, one.questions) returns mine
        and b.struck(seat, other.questions) returns theirs {
      mine == theirs
    }
  }
}

// A check tells no count at all.
pub proof fn check_keeps_secrets(a: Game, b: Game, wanted: Tally?) {
  require are_alike(a, b)
  claim if check(a, wanted) returns one and check(b, wanted) returns other { one == other }
}

// The other texts tell no count at all. Add each new one here.
pub proof fn news_keeps_secrets(
  a: Game,
  b: Game,
  seat: Int,
  number: Int,
  name: Str,
  station: Trail,
) {
  require are_alike(a, b) and 0 <= seat < a.counters.size
  claim prompt(a, seat) == prompt(b, seat)
  claim choice(a, seat, number) == choice(b, seat, number)
  claim readiness(a, seat) == readiness(b, seat)
  claim passed(a, seat) == passed(b, seat)
  claim arrival(a, seat) == arrival(b, seat)
  claim departure(a, seat) == departure(b, seat)
  claim call(a, seat, station, number) == call(b, seat, station, number)
  claim presence(a, seat) == presence(b, seat)
  claim silence(a, seat) == silence(b, seat)
  claim way_back(name, a, seat) == way_back(name, b, seat)
  claim vacancy(name, a) == vacancy(name, b)
}
