// One table's game: who stands where, and what they may do. Nothing here makes text or waits.
import ./journey { Journey }
import ./llama { Group }
import ./road { Trail }

pub type PlayerId = Int

// A station, with its player if it has one, and what each of its cords will total.
pub data Counter { station: Trail, player: PlayerId? = none, choices: List<Group?> }

// A seat is a position in `counters`, which are in order along the road.
pub type Game { pub readonly journey: Frozen<Journey>, pub readonly counters: List<Counter> }

pub table Foul  | reason: Str {
  table_full    | "Every station at that table is taken."
  no_such_cord  | "There's no such cord. Type look to see them."
  not_your_cord | "That cord is another counter's."
}

// A cord as a player names it. With no station, it's one of their own.
pub data CordName { station: Trail?, number: Int }

pub fn Game.new(take trip: Journey) -> Game {
  counters = trip.stations.map(station => {
    Counter { station, choices: List.filled(trip.cords_each, none) }
  })

  Game { journey: Frozen.of(trip), counters }
}

pub fn Game.players(self) -> List<PlayerId> { @counters.filter_map(counter => counter.player) }

pub fn Game.seat_of(self, player: PlayerId) -> Int {
  @counters.find_where(counter => counter.player == player)
    else panic("the player is at this table")
}

// Gives the player the first empty station, with whatever cords were left there.
pub fn Game.sit_down(edit self, player: PlayerId) -> Int {
  seat = @counters.find_where(counter => counter.player is none) else fail Foul.table_full
  @counters[seat].player = player
  seat
}

pub fn Game.stand_up(edit self, seat: Int) { @counters[seat].player = none }

pub fn Game.choose(edit self, seat: Int, name: CordName, group: Group) {
  edit counter = @counters[seat]
  if (name.station else counter.station) != counter.station { fail Foul.not_your_cord }
  if not (1 <= name.number <= counter.choices.size) { fail Foul.no_such_cord }
  counter.choices[name.number - 1] = group
}
