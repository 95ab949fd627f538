// The state that all connections share: who is here, their tables, and what each has yet to be
// sent. A change runs on a draft, so one that fails or panics leaves everything as it was.
part calls

import shared_state { SharedState, Table, Tx, Visitor }
import tasks
import ./command { Command, Move, TableName, time_to_answer }
import ./game { Game, PlayerId }
import ./journey { Journey, PartySize, Seed, Sort }
import ./road { Trail }
import ./timers { Timers }
import ./view

const max_backlog = 64 << 10  // A player who falls further behind than this misses some lines.
const max_tables_listed = 50
const max_tables_kept = 100
const time_to_come_back = 10m
const output_added = tasks.Notify.new()
pub const call_made = tasks.Notify.new()
pub const table_kept = tasks.Notify.new()

// What a player has yet to be sent. If `is_last` is set, the connection ends after that.
pub data Outbox { text: Text = "", is_last: Bool = false }

// A full outbox loses its older half. It mustn't end the connection, since other players fill it.
fn Outbox.add(edit self, lines: Str) {
  @text.add(lines)
  if @text.size <= max_backlog { return }
  newest = @text.last_bytes(max_backlog / 2).cut('\n').1 else panic("every text ends a line")
  @text = "! You fell behind, and missed some lines. Type look to catch up.\n{newest}"
}

data Player { outbox: Outbox = Outbox {}, table: TableName? = none }

pub shared port Shared = SharedState<Hall>

// A call is a timer for the player who is called, and a table that has no player has one in `kept`.
// Only so many tables are kept, and the number of connections bounds the rest.
pub type Hall {
  players: Table<PlayerId, Player> = Table(),
  games: Table<TableName, Game> = Table(),
  pub readonly calls: Timers<PlayerId, Call> = Timers(time_to_answer, call_made),
  pub readonly kept: Timers<TableName, ()> = Timers(time_to_come_back, table_kept),
  next_id: PlayerId = 0,
}

spec fn Hall.table_of(self, id: PlayerId) -> TableName? { @players.get(id)?.table }
spec fn Hall.deadline_of(self, id: PlayerId) -> MonotonicTime? { @calls.get(id)?.deadline }

// The table is still there, with every cord, count, question and mark that it had.
spec fn Hall.has_game_of(self, was: Hall, name: TableName) -> Bool {
  @games.get(name) is some(now)
    and was.games.get(name) is some(then)
    and identical(now.journey, then.journey)
    and identical(now.inspection, then.inspection)
    and now.counters.size == then.counters.size
    and every seat, counter in then.counters { now.counters[seat].choices == counter.choices }
}

pub table Refusal | reason: Str {
  seated          | "You're already at a table. Type leave first."
  not_seated      | "You aren't at a table. Start one with new, or join one."
  name_taken      | "There's already a table of that name."
  no_such_table   | "There's no table of that name."
  not_a_visitor   | "You're at a table, so call with just a station, as in \"call ford\"."
  calling_self    | "That's your own station."
  nobody_there    | "Nobody is at that station."
  already_called  | "That counter is already being called."
}

fn Hall.visit_tables(edit self, edit visitor: Visitor) {
  @players.visit(edit visitor)
  @games.visit(edit visitor)
  @calls.visit(edit visitor)
  @kept.visit(edit visitor)
}

pub fn new() -> SharedState<Hall> { shared_state.new(Hall {}, Hall.visit_tables) }

// Wakes a connection when there's something in its player's outbox, or their call is overdue.
pub fn doorbell(id: PlayerId) -> tasks.Notify { output_added.derive(id) }

pub fn Hall.arrive(edit self, edit tx: Tx) -> PlayerId {
  id = @next_id
  @next_id += 1
  @players.put(id, Player {})
  @tell(edit tx, id, view.welcome)
  id
}

// This is a connection's cleanup, which may run twice.
pub fn Hall.depart(edit self, edit tx: Tx, id: PlayerId) {
  claim if (old self).table_of(id) is some(name) { @has_game_of(old self, name) }

  if copy @players.get(id)?.table is some(name) {
    state = @games.at(name)
    @tell_visitor(edit tx, id, view.silence(state, state.seat_of(id)))
    @drop_out(edit tx, id, name, Clock.monotonic())
  }

  @players.remove(id)
}

pub fn Hall.has_output(self, id: PlayerId) -> Bool { @players.at(id).outbox.text != "" }

pub fn Hall.has_quit(self, id: PlayerId) -> Bool { @players.at(id).outbox.is_last }

pub fn Hall.take_outbox(edit self, id: PlayerId) -> Outbox {
  replace(edit @players.at_to_edit(id).outbox, Outbox {})
}

pub fn Hall.tell(edit self, edit tx: Tx, id: PlayerId, text: Str) {
  claim every other: PlayerId { @table_of(other) == (old self).table_of(other) }
  claim every other: PlayerId { @deadline_of(other) == (old self).deadline_of(other) }

  edit outbox = @players.at_to_edit(id).outbox
  if outbox.is_last { return }
  outbox.add(text)
  tx.wake_all(doorbell(id))
}

fn Hall.tell_table(edit self, edit tx: Tx, name: TableName, text: Str) {
  claim every other: PlayerId { @table_of(other) == (old self).table_of(other) }
  claim every other: PlayerId { @deadline_of(other) == (old self).deadline_of(other) }

  for id in @games.at(name).players() { @tell(edit tx, id, text) }
}

// Tells each player at the table what `text_for` gives for their seat.
fn Hall.tell_each(edit self, edit tx: Tx, name: TableName, text_for: fn(Game, Int) -> Text) {
  claim every other: PlayerId { @table_of(other) == (old self).table_of(other) }

  for id in @games.at(name).players() {
    state = @games.at(name)
    text = text_for(state, state.seat_of(id))
    @tell(edit tx, id, text)
  }
}

pub fn Hall.run(edit self, edit tx: Tx, id: PlayerId, order: Command) {
  // A recap changes no game, moves nobody, and starts or ends no call.
  claim if order is :recap {
    identical(@games, old @games) and every other: PlayerId {
      @table_of(other) == (old self).table_of(other)
        and @deadline_of(other) == (old self).deadline_of(other)
    }
  }

  match order {
    :new(sort, name, counters, seed) => @open_table(edit tx, id, sort, name, counters, seed)
    :tables => @tell(edit tx, id, @vacancies())
    :join(name, station) => @sit_down(edit tx, id, name, station)
    :look => {
      (name, seat) = @place_of(id)
      @tell(edit tx, id, view.look(@games.at(name), seat))
    }
    :check(wanted) => @tell(edit tx, id, view.check(@games.at(@place_of(id).0), wanted))
    :recap => {
      (name, seat) = @place_of(id)
      @tell(edit tx, id, view.recap(@games.at(name), seat))
    }
    :play(move) => @play(edit tx, id, move)
    :say(message) => {
      (name, seat) = @place_of(id)
      @tell_table(edit tx, name, "<{@games.at(name).counters[seat].station}> {message}\n")
    }
    :call(station) => @call(edit tx, id, station, Clock.monotonic())
    :call_from_outside(name, station) => {
      @call_from_outside(edit tx, id, name, station, Clock.monotonic())
    }
    :leave => {
      @leave(edit tx, id, @place_of(id).0)
      @tell(edit tx, id, view.leaving)
    }
    :rules => @tell(edit tx, id, view.rules)
    :help => @tell(edit tx, id, command.help)
    :quit => {
      if @players.at(id).table is some(name) { @leave(edit tx, id, name) }
      @tell(edit tx, id, "Safe travels.\n")
      @players.at_to_edit(id).outbox.is_last = true
    }
  }
}

fn Hall.play(edit self, edit tx: Tx, id: PlayerId, move: Move) {
  (name, seat) = @place_of(id)
  edit state = @games.at_to_edit(name)
  news = match move {
    :cord(cord, group) => {
      state.choose(seat, cord, group)
      view.choice(state, seat, cord.number)
    }
    :ready => {
      state.get_ready(seat)
      view.readiness(state, seat)
    }
    :reveal_cords(names) => {
      cords = state.reveal_cords(seat, names)
      view.revealed(state, seat, cords)
    }
    :pass => {
      state.pass(seat)
      view.passed(state, seat)
    }
    :answer(count) => {
      verdict = state.answer(seat, count)
      view.verdict(state, seat, verdict)
    }
    :again(sort, seed) => {
      state.start_again(seed else fresh_seed(), sort else state.journey.sort)
      "You set out for another road.\n"
    }
  }

  is_new_scene = move is :again(_, _) or (move is :ready and state.inspection is not none)
  @tell_table(edit tx, name, news)
  if is_new_scene {
    @tell_each(edit tx, name, view.look)
  } else {
    @tell_each(edit tx, name, view.prompt)
  }
}

fn Hall.vacancies(self) -> Text {
  names = @games.keys_where((_, state) => state.counters.any(it => it.player is none)).sorted()
  if names.is_empty() {
    return "No table has an empty station. Start one with new.\n"
  }

  var text = ""
  for name in names.first_items(max_tables_listed) { text.add(view.vacancy(name, @games.at(name))) }
  if names.size > max_tables_listed { text.add("  and {names.size - max_tables_listed} more\n") }
  text
}

// Returns the player's table and seat.
fn Hall.place_of(self, id: PlayerId) -> (TableName, Int) {
  name = @players.at(id).table else fail Refusal.not_seated
  (name, @games.at(name).seat_of(id))
}

// A seed that nobody chose is short, so that it's easy to pass on.
fn fresh_seed() -> Seed { Random.below(1_000_000) }

fn Hall.open_table(
  edit self,
  edit tx: Tx,
  id: PlayerId,
  sort: Sort,
  name: TableName,
  counters: PartySize,
  seed: Seed?,
) {
  if @games.has(name) and not @kept.has(name) { fail Refusal.name_taken }
  @check_unseated(id)

  // Nothing can be refused from here on, so a kept game of that name may go.
  @games.put(name, Game(Journey(counters, seed else fresh_seed(), sort)))
  @sit_down(edit tx, id, name, none)
}

fn Hall.check_unseated(self, id: PlayerId) {
  if @players.at(id).table is not none { fail Refusal.seated }
}

fn Hall.sit_down(edit self, edit tx: Tx, id: PlayerId, name: TableName, station: Trail?) {
  claim if succeeds { @has_game_of(old self, name) }

  @check_unseated(id)
  edit state = @games.get_to_edit(name) else fail Refusal.no_such_table
  others = state.players()
  seat = state.sit_down(id, station)
  @players.at_to_edit(id).table = name
  @kept.stop(name)

  for other in others { @tell(edit tx, other, view.arrival(@games.at(name), seat)) }
  @tell(edit tx, id, view.look(@games.at(name), seat))
}

// The player has chosen to go, so if they're the last, the table goes too.
fn Hall.leave(edit self, edit tx: Tx, id: PlayerId, name: TableName) {
  claim @table_of(id) is none

  @stand_up(edit tx, id, name)
  if @is_deserted(name) { @clear_table(name) }
}

// The player hasn't chosen to go, so if they're the last, the table is kept.
fn Hall.drop_out(edit self, edit tx: Tx, id: PlayerId, name: TableName, now: MonotonicTime) {
  claim @table_of(id) is none
  claim @has_game_of(old self, name)

  @stand_up(edit tx, id, name)
  if @is_deserted(name) { @keep(edit tx, name, now) }
}

fn Hall.is_deserted(self, name: TableName) -> Bool { @games.at(name).players().is_empty() }

fn Hall.stand_up(edit self, edit tx: Tx, id: PlayerId, name: TableName) {
  claim @table_of(id) is none
  claim @has_game_of(old self, name)

  @calls.stop(id)
  @players.at_to_edit(id).table = none
  edit state = @games.at_to_edit(name)
  seat = state.seat_of(id)
  state.stand_up(seat)
  @tell_table(edit tx, name, view.departure(@games.at(name), seat))
  @tell_each(edit tx, name, view.prompt)
}

fn Hall.keep(edit self, edit tx: Tx, name: TableName, now: MonotonicTime) {
  require not @kept.has(name)  // So it isn't this table that's cleared to make room.

  if @kept.size() == max_tables_kept and @kept.next_alarm() is some(oldest) {
    @clear_table(oldest.key)
  }

  @kept.start(edit tx, name, (), now)
}

pub fn Hall.clear_table(edit self, name: TableName) {
  @games.remove(name)
  @kept.stop(name)
}
