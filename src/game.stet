// One table's game: who stands where, and what they may do. Nothing here makes text or waits.
part recap

import ./arithmetic { Cord }
import ./inspection { Inspection, Mark, Verdict }
import ./inspector { Finding, Question, count_the_same }
import ./journey { Journey, PartySize, Seed, Sort }
import ./llama { Group }
import ./road { Llama, Tally, Trail }

pub type PlayerId = Int

// A station, with its player if it has one, and what each of its cords will total.
pub data Counter {
  station: Trail,
  player: PlayerId? = none,
  choices: List<Group?>,
  is_ready: Bool = false,
}

// A seat is a position in `counters`, which are in order along the road.
pub type Game {
  pub readonly journey: Frozen<Journey>,
  pub readonly counters: List<Counter>,
  pub readonly inspection: Inspection? = none,  // There's none until the caravan has passed.
  pub readonly turn: Int = 0,                   // the seat that the inspector is waiting for
}
  // There's a counter for each of the journey's stations, with that journey's number of cords.
  claim @counters.size == @journey.stations.size
  claim every seat, counter in @counters {
    counter.station == @journey.stations[seat] and counter.choices.size == @journey.cords_each
  }

  // The inspector looks at this game's caravan, and at just the cords that the counters chose.
  claim if @inspection is some(current) {
    identical(current.journey, @journey) and are_chosen_by(current.cords, @counters)
  }

  // The caravan passes as soon as everyone is ready, and nobody is ready too soon.
  claim every counter in @counters {
    if counter.is_ready { counter.player is not none and not counter.choices.has(none) }
  }
  claim if @inspection is none {
    @turn == 0 and any counter in @counters { not counter.is_ready }
  }

  // The inspector never waits for an empty station while anyone is at the table.
  claim 0 <= @turn < @counters.size
  claim if @inspection is some(current) and current.marks.size < current.questions.size {
    @counters[@turn].player is not none or every counter in @counters { counter.player is none }
  }

  // A mistake changes nothing.
  claim every method {
    if fails { identical(self, old self) }
  }

  // Only `choose` changes a choice, and only a new game has another road or caravan.
  claim every method except [choose, start_again] {
    identical(@journey, old @journey)
      and every seat, counter in old @counters { @counters[seat].choices == counter.choices }
  }

  // Only an answer closes a question or earns a mark, and the questions stay as they were asked.
  claim every method except [answer, start_again] { @marks() == (old self).marks() }
  claim every method except [start_again] {
    if (old @inspection) is some(was) {
      @inspection is some(current) and current.questions == was.questions
    }
  }

spec fn Game.marks(self) -> List<Mark> {
  if @inspection is some(current) { current.marks } else { [] }
}

// Each cord is one of a counter's choices, at that counter's station, and each choice has its cord.
pub spec fn are_chosen_by(cords: [Cord], counters: [Counter]) -> Bool {
  (every cord in cords {
    any counter in counters { counter.chose(cord) }
  })
    and (every counter in counters {
      every i in 0..counter.choices.size {
        any cord in cords { cord.number == i + 1 and counter.chose(cord) }
      }
    })
}

pub spec fn Counter.chose(self, cord: Cord) -> Bool {
  cord.tally.trail == @station
    and 1 <= cord.number <= @choices.size
    and @choices[cord.number - 1] == cord.tally.group
}

// `next` is the first seat with a player after `seat`, going along the road and round again. If
// there's no other, it's `seat` itself.
pub spec fn is_next(next: Int, seat: Int, counters: [Counter]) -> Bool {
  0 <= next < counters.size
    and (next == seat or counters[next].player is not none)
    and every other, counter in counters {
      is_skipped = if seat < next { seat < other < next } else { seat < other or other < next }
      if is_skipped { counter.player is none }
    }
}

pub table Foul    | reason: Str {
  table_full      | "Every station at that table is taken."
  station_taken   | "That station is taken."
  no_such_station | "That road has no such station."
  no_such_cord    | "There's no such cord. Type look to see them."
  not_your_cord   | "That cord is another counter's."
  cords_unchosen  | "Choose a group for each of your cords first."
  already_passed  | "The caravan has already passed."
  no_question     | "The inspector isn't asking anything now."
  out_of_turn     | "It isn't your turn."
  already_shown   | "That cord has already been revealed."
  not_over        | "This game isn't over yet."
}

// A cord as a player names it. With no station, it's one of their own.
pub data CordName { station: Trail?, number: Int }

pub spec fn CordName.means(self, cord: Cord, own_station: Trail) -> Bool {
  cord.tally.trail == (@station else own_station) and cord.number == @number
}

pub fn Game.new(take trip: Journey) -> Game {
  counters = trip.stations.map(station => {
    Counter { station, choices: List.filled(trip.cords_each, none) }
  })

  Game { journey: Frozen.of(trip), counters }
}

pub fn Game.players(self) -> List<PlayerId> { @counters.filter_map(counter => counter.player) }

pub fn Game.seat_of(self, player: PlayerId) -> Int {
  claim 0 <= result < @counters.size and @counters[result].player == player

  @counters.find_where(counter => counter.player == player)
    else panic("the player is at this table")
}

pub fn Game.seat_at(self, station: Trail) -> Int {
  @journey.stations.find(station) else fail Foul.no_such_station
}

// Gives the player that station, or else the first empty one, with whatever cords were left there.
pub fn Game.sit_down(edit self, player: PlayerId, station: Trail? = none) -> Int {
  claim if station is some(wanted) {
    succeeds == (@journey.stations.find(wanted) is some(at) and (old @counters)[at].player is none)
      and if succeeds { @counters[result].station == wanted }
  } else {
    succeeds == (any counter in old @counters { counter.player is none })
      and if succeeds {
        (old @counters).find_where(counter => counter.player is none) == result
      }
  }

  // Nobody is displaced, and no cord, question or mark changes.
  claim if succeeds {
    (old @counters)[result].player is none
      and @counters
        == (old @counters).with_item_at(result, Counter { ..(old @counters)[result], player })
      and identical(@inspection, old @inspection)
  }

  // A newcomer takes nobody's turn.
  claim if (old @counters)[old @turn].player is not none { @turn == old @turn }

  seat = if station is some(wanted) {
    @seat_at(wanted)
  } else {
    @counters.find_where(counter => counter.player is none) else fail Foul.table_full
  }

  if @counters[seat].player is not none { fail Foul.station_taken }
  @counters[seat].player = player

  // If everyone had left, the turn was left with an empty station.
  if @counters[@turn].player is none and @inspection is not none { @turn = seat }
  seat
}

pub fn Game.stand_up(edit self, seat: Int) {
  require 0 <= seat < @counters.size
  claim @counters == (old @counters).with_item_at(seat, Counter {
    ..(old @counters)[seat],
    player: none,
    is_ready: false,
  })

  claim identical(@inspection, old @inspection)
  claim if @is_asking() and seat == old @turn {
    is_next(@turn, seat, @counters)
  } else {
    @turn == old @turn
  }

  if @is_asking() and @turn == seat { @turn = @next_turn() }
  @counters[seat].player = none
  @counters[seat].is_ready = false
}

pub fn Game.choose(edit self, seat: Int, name: CordName, group: Group) {
  require 0 <= seat < @counters.size

  // A counter can choose any of their own cords, but never after seeing the caravan.
  claim succeeds
    == ((old @inspection) is none
      and (name.station is none or name.station == @journey.stations[seat])
      and 1 <= name.number <= @journey.cords_each)

  // The named cord gets the group, and its counter is no longer ready. Nothing else changes.
  spec counter_was = old @counters[seat]
  claim if succeeds {
    identical(self, Game { ..old self, counters: @counters })
      and @counters == (old @counters).with_item_at(seat, @counters[seat])
      and @counters[seat].choices == counter_was.choices.with_item_at(name.number - 1, group)
      and @counters[seat].player == counter_was.player
      and not @counters[seat].is_ready
  }

  if @inspection is not none { fail Foul.already_passed }
  edit counter = @counters[seat]
  if (name.station else counter.station) != counter.station { fail Foul.not_your_cord }
  if not (1 <= name.number <= counter.choices.size) { fail Foul.no_such_cord }
  counter.choices[name.number - 1] = group
  counter.is_ready = false
}

// The caravan passes once every station has a counter who is ready.
pub fn Game.get_ready(edit self, seat: Int) {
  require 0 <= seat < @counters.size and @counters[seat].player is not none
  claim succeeds == ((old @inspection) is none and not (old @counters)[seat].choices.has(none))
  claim if succeeds {
    @counters
        == (old @counters).with_item_at(seat, Counter { ..(old @counters)[seat], is_ready: true })
      and (@inspection is not none) == (every counter in @counters { counter.is_ready })
      and @turn == 0
      and @shown().is_empty()
  }

  // An audit asks just the listed questions that a check would have called settled a moment ago.
  claim if succeeds
      and @journey.sort is :audit
      and @inspection is some(current)
      and (old self).check(@journey.list) returns checks {
    current.questions.map(question => question.wanted)
      == checks.filter(it => it.finding is :settled).map(it => it.wanted)
  }

  if @inspection is not none { fail Foul.already_passed }
  if @counters[seat].choices.has(none) { fail Foul.cords_unchosen }
  @counters[seat].is_ready = true
  if @counters.all(counter => counter.is_ready) {
    // Getting ready changes no cord, so the inspector sees those that a check went by.
    prove if chosen_cords(old @counters) returns checked
        and chosen_cords(@counters) returns knotted {
      checked == knotted
    }

    @inspection = Inspection(@journey, chosen_cords(@counters))
  }
}

// The cords that have been chosen so far, in order along the road.
fn chosen_cords(counters: [Counter]) -> List<Cord> {
  claim every cord: Cord {
    result.has(cord) == any counter in counters { counter.chose(cord) }
  }

  counters.flat_map(counter => counter.cords())
}

fn Counter.cords(self) -> List<Cord> {
  claim every cord: Cord { result.has(cord) == @chose(cord) }
  claim if not @choices.has(none) {
    result.size == @choices.size
      and every i, cord in result { cord.number == i + 1 and @chose(cord) }
  }

  var cords = List<Cord>()
  for i, choice in @choices {
    group = choice else continue
    cords.push(Cord { number: i + 1, tally: Tally { trail: @station, group } })
  }

  cords
}

pub data Check { wanted: Tally, finding: Finding }

// Judges each count against the cords that have been chosen so far.
pub fn Game.check(self, counts: [Tally]) -> List<Check> {
  claim succeeds == (@inspection is none)
  claim if succeeds {
    result.size == counts.size and every i, wanted in counts {
      result[i].wanted == wanted
        and result[i].finding == inspector.judge(wanted, chosen_cords(@counters), @journey.possible)
    }
  }

  if @inspection is not none { fail Foul.already_passed }
  cords = chosen_cords(@counters)
  counts.map(wanted => Check { wanted, finding: inspector.judge(wanted, cords, @journey.possible) })
}

pub fn Game.is_asking(self) -> Bool {
  claim result == (@inspection is some(current) and current.marks.size < current.questions.size)

  @inspection is some(current) and current.open_question() is not none
}

// The cords that are out for the open question.
pub fn Game.shown(self) -> List<Cord> {
  if @inspection is some(current) { current.shown } else { [] }
}

// A counter can read their own cords, and those that are out, but no others.
pub fn Game.visible_count(self, seat: Int, cord: Cord) -> Int? {
  require 0 <= seat < @counters.size
  claim (result is not none)
    == (@inspection is not none
      and (cord.tally.trail == @counters[seat].station or @shown().has(cord)))
  claim if result is some(count) {
    count == @journey.caravan.count(it => {
      it.passes(cord.tally.trail) and cord.tally.group.has(it.kind)
    })
  }

  current = try @inspection
  if cord.tally.trail != @counters[seat].station and not current.shown.has(cord) { return none }
  current.count(cord.tally)
}

// A cord as one counter sees it.
pub data Reading { cord: Cord, count: Int?, is_shown: Bool }

pub fn Game.readings(self, seat: Int, cords: [Cord]) -> List<Reading> {
  require 0 <= seat < @counters.size
  claim result.size == cords.size
  claim every i, cord in cords {
    result[i].cord == cord
      and result[i].count == @visible_count(seat, cord)
      and result[i].is_shown == @shown().has(cord)
  }

  shown = @shown()
  cords.map(cord => Reading { cord, count: @visible_count(seat, cord), is_shown: shown.has(cord) })
}

fn Game.check_turn(self, seat: Int) {
  if not @is_asking() { fail Foul.no_question }
  if seat != @turn { fail Foul.out_of_turn }
}

// The seat whose turn comes after the current one.
fn Game.next_turn(self) -> Int {
  claim is_next(result, @turn, @counters)

  for step in 1..@counters.size {
    seat = (@turn + step) % @counters.size
    if @counters[seat].player is not none { return seat }
  }

  @turn
}

// Cords that were left at an empty station are anyone's to reveal, or a question could be stuck.
fn Game.may_reveal(self, seat: Int, station: Trail) -> Bool {
  station == @counters[seat].station
    or not @counters.any(counter => counter.station == station and counter.player is not none)
}

// Reveals the named cords, and returns them. That ends the turn.
pub fn Game.reveal_cords(edit self, seat: Int, names: [CordName]) -> List<Cord> {
  require 0 <= seat < @counters.size
  claim if succeeds {
    (old self).is_asking() and seat == old @turn and is_next(@turn, seat, @counters)
  }

  claim @counters == old @counters

  // In their turn, a counter can reveal any of their own cords that aren't out yet.
  claim if (old self).is_asking() and seat == old @turn and every name in names {
    name.station is none
      and 1 <= name.number <= @journey.cords_each
      and every cord in (old self).shown() {
        cord.tally.trail != @journey.stations[seat] or cord.number != name.number
      }
  } {
    succeeds
  }

  // The named cords come out, and no others.
  claim if succeeds {
    (every cord: Cord {
      @shown().has(cord) == ((old self).shown().has(cord) or result.has(cord))
    })
      and (every cord in result {
        any name in names { name.means(cord, @journey.stations[seat]) }
      })
      and (every name in names {
        any cord in result { name.means(cord, @journey.stations[seat]) }
      })
  }

  // Nobody reveals a cord whose counter is another player at the table.
  claim every cord in @shown() {
    (old self).shown().has(cord)
      or cord.tally.trail == (old @counters)[seat].station
      or every counter in old @counters {
        if counter.station == cord.tally.trail { counter.player is none }
      }
  }

  @check_turn(seat)
  var cords = List<Cord>()
  for name in names {
    invariant every cord in cords { @may_reveal(seat, cord.tally.trail) }

    // Only cords that were named come out.
    invariant every cord in cords {
      any named in names { named.means(cord, @journey.stations[seat]) }
    }

    cords.push_unique(@cord_to_reveal(seat, name))
  }

  edit current = @inspection else panic("a question is open")
  current.show(cords)
  @turn = @next_turn()
  cords
}

fn Game.cord_to_reveal(self, seat: Int, name: CordName) -> Cord {
  current = @inspection else panic("a question is open")
  station = name.station else @counters[seat].station
  cord = current.cords.first_where(it => it.tally.trail == station and it.number == name.number)
    else fail Foul.no_such_cord
  if not @may_reveal(seat, station) { fail Foul.not_your_cord }
  if current.shown.has(cord) { fail Foul.already_shown }
  cord
}

pub fn Game.pass(edit self, seat: Int) {
  claim succeeds == ((old self).is_asking() and seat == old @turn)
  claim if succeeds { is_next(@turn, seat, @counters) }
  claim identical(self, Game { ..old self, turn: @turn })

  @check_turn(seat)
  @turn = @next_turn()
}

pub fn Game.answer(edit self, seat: Int, given: Int) -> Verdict {
  claim succeeds == ((old self).is_asking() and seat == old @turn)
  claim if succeeds { is_next(@turn, seat, @counters) and @shown().is_empty() }
  claim @counters == old @counters

  // It's the open question that's marked, and it's wrong just when it isn't this caravan's count.
  claim if succeeds and (old @inspection) is some(was) and @inspection is some(current) {
    result.question == was.questions[was.marks.size]
      and current.marks == was.marks + [result.mark]
      and (result.mark == :wrong)
        == (given != @journey.caravan.count(it => result.question.wanted.includes(it)))
  }

  @check_turn(seat)
  edit current = @inspection else panic("a question is open")
  verdict = current.answer(given)
  @turn = @next_turn()
  verdict
}

// Starts a new game, in which everyone keeps their place in the order.
pub fn Game.start_again(edit self, seed: Seed, sort: Sort) {
  claim succeeds == ((old @inspection) is not none and not (old self).is_asking())
  claim if succeeds {
    @journey.seed == seed and @journey.sort == sort and @inspection is none
  }

  claim @counters.size == (old @counters).size
  claim every seat, counter in old @counters { @counters[seat].player == counter.player }

  if @inspection is none or @is_asking() { fail Foul.not_over }
  size = PartySize.of(@counters.size) else panic("a journey has a station for each counter")
  var next = Game(Journey(size, seed, sort))
  for seat, counter in @counters { next.counters[seat].player = counter.player }
  self = next
}
