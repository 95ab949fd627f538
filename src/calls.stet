// A call to a player, from its start to their answer or their time-out. It also ends if they stand
// up. timekeeper.stet watches the clock.
part of hall

// A call that hasn't ended yet. It has a visitor if it came from outside the table.
pub data Call { visitor: PlayerId? }

fn Hall.call(edit self, edit tx: Tx, caller: PlayerId, station: Trail, now: MonotonicTime) {
  claim identical(@games, old @games)

  (name, seat) = @place_of(caller)
  state = @games.at(name)
  if state.counters[seat].station == station { fail Refusal.calling_self }
  news = view.call(state, seat, station, time_to_answer.seconds())
  @start_call(edit tx, name, station, Call { visitor: none }, news, now)
}

fn Hall.call_from_outside(
  edit self,
  edit tx: Tx,
  visitor: PlayerId,
  name: TableName,
  station: Trail,
  now: MonotonicTime,
) {
  claim identical(@games, old @games)

  if @players.at(visitor).table is not none { fail Refusal.not_a_visitor }
  news = view.call_from_outside(station, time_to_answer.seconds())
  @start_call(edit tx, name, station, Call { visitor }, news, now)
}

fn Hall.start_call(
  edit self,
  edit tx: Tx,
  name: TableName,
  station: Trail,
  call: Call,
  news: Str,
  now: MonotonicTime,
) {
  state = @games.get(name) else fail Refusal.no_such_table
  id = state.counters[state.seat_at(station)].player else fail Refusal.nobody_there
  if @is_called(id) { fail Refusal.already_called }

  @calls.start(edit tx, id, call, now)
  @tell_of_call(edit tx, id, name, news)
}

pub fn Hall.is_called(self, id: PlayerId) -> Bool { @calls.has(id) }

pub fn Hall.is_overdue(self, id: PlayerId, now: MonotonicTime) -> Bool {
  @calls.get(id) is some(timer) and timer.deadline <= now
}

// Leaves an overdue call to its player's connection, which alone can tell if an answer has come.
pub fn Hall.hand_over_call(edit self, edit tx: Tx, id: PlayerId) {
  @calls.silence(id)
  tx.wake_all(doorbell(id))
}

// Notes that the player has sent a line, which answers any call to them.
pub fn Hall.hear_from(edit self, edit tx: Tx, id: PlayerId) {
  claim identical(@games, old @games)
  claim @deadline_of(id) is none

  if not @is_called(id) { return }
  name = @players.at(id).table else panic("a call ends when its player stands up")
  state = @games.at(name)
  @tell_of_call(edit tx, id, name, view.presence(state, state.seat_of(id)))
  @calls.stop(id)
}

// Makes the player leave their table, if they should have answered a call by now.
pub fn Hall.time_out(edit self, edit tx: Tx, id: PlayerId, now: MonotonicTime) {
  // A player who isn't being called, or who still has time, loses nothing.
  claim match (old self).deadline_of(id) {
    some(due) if due <= now => @table_of(id) is none
    else => identical(self, old self)
  }

  claim if (old self).table_of(id) is some(name) and (old @games).has(name) {
    @has_game_of(old self, name)
  }

  if not @is_overdue(id, now) { return }
  name = @players.at(id).table else panic("a call ends when its player stands up")
  state = @games.at(name)
  seat = state.seat_of(id)
  way_back = view.way_back(name, state, seat)
  @tell_of_call(edit tx, id, name, view.silence(state, seat))
  @drop_out(edit tx, id, name, now)
  @tell(edit tx, id, view.leaving + way_back)
}

fn Hall.tell_of_call(edit self, edit tx: Tx, called: PlayerId, name: TableName, text: Str) {
  @tell_table(edit tx, name, text)
  @tell_visitor(edit tx, called, text)
}

// Tells whoever is calling this player from outside, if they're still here and still unseated.
fn Hall.tell_visitor(edit self, edit tx: Tx, called: PlayerId, text: Str) {
  visitor = @calls.get(called)?.value.visitor else return
  if @players.get(visitor) is some(player) and player.table is none {
    @tell(edit tx, visitor, text)
  }
}
