// Times out the players who don't answer a call, and clears the tables that nobody comes back to.
//
// An answer in time is never lost, because no timer times a player out. When a call is overdue,
// `run` only wakes the player's connection, and that reads whatever has arrived before it decides.
import shared_state { Tx }
import tasks
import server/listener
import ./game { PlayerId }
import ./hall { Hall, Shared }
import ./input { Input, Line }
import ./timers { Alarm }

// Waits for the player's next line, like `Input.read_line`. But once a call to them is overdue, it
// takes only a line that's already here, and times them out if there's none. A busy server may get
// here long after an answer that came in time, so the clock alone can't decide.
pub fn read_line_or_time_out(
  edit connection: listener.Connection,
  edit reader: Input,
  id: PlayerId,
  should_stop: concurrent nonblocking fn() -> Bool,
) -> Line? {
  if not is_overdue(id) {
    return reader.read_line(edit connection, () => should_stop() or is_overdue(id))
  }

  answer = reader.read_arrived_line(edit connection)
  if answer is none {
    shared_state.change(Shared, (state, tx) => state.time_out(edit tx, id, Clock.monotonic()))
  }

  answer
}

pub fn is_overdue(id: PlayerId) -> Bool {
  shared_state.read(Shared, state => state.is_overdue(id, Clock.monotonic()))
}

pub fn run() { _ = tasks.all(watch_calls, watch_kept_tables) }

fn watch_calls() {
  watch(
    hall.call_made,
    state => state.calls.next_alarm(),
    (state, tx, id) => state.hand_over_call(edit tx, id),
  )
}

fn watch_kept_tables() {
  watch(
    hall.table_kept,
    state => state.kept.next_alarm(),
    (state, _, name) => state.clear_table(name),
  )
}

// Acts on each alarm as it falls due. Things may change during a sleep, so it then looks again.
fn watch<K: Copy + Owned>(
  bell: tasks.Notify,
  next_alarm: pure fn(Hall) -> Alarm<K>?,
  act: pure fn(edit Hall, edit Tx, K),
) {
  while bell.wait_for_item(() => shared_state.read(Shared, next_alarm)) is :ok(alarm) {
    time_left = alarm.deadline - Clock.monotonic()
    if time_left <= 0s {
      shared_state.change(Shared, (state, tx) => act(edit state, edit tx, alarm.key))
    } else {
      _ = tasks.sleep(time_left)
    }
  }
}
