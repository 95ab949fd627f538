// Times out the players who don't answer a call, and clears the tables that nobody comes back to.
//
// An answer in time is never lost, because no timer times a player out. When a call is overdue,
// `run` only wakes the player's connection, and that reads whatever has arrived before it decides.
import shared_state
import tasks
import server/listener
import ./game { PlayerId }
import ./hall { Call, KeptTable, Shared }
import ./input { Input, Line }

// Waits for the player's next line, like `Input.read_line`. But once a call to them is overdue, it
// takes only a line that's already here, and times them out if there's none. A busy server may get
// here long after an answer that came in time, so the clock alone can't decide.
pub fn read_line_or_time_out(
  edit connection: listener.Connection,
  edit reader: Input,
  id: PlayerId,
  should_stop: concurrent nonblocking fn() -> Bool,
) -> Line? {
  if not is_overdue(id) {
    return reader.read_line(edit connection, () => should_stop() or is_overdue(id))
  }

  answer = reader.read_arrived_line(edit connection)
  if answer is none {
    shared_state.change(Shared, (state, tx) => state.time_out(edit tx, id, Clock.monotonic()))
  }

  answer
}

pub fn is_overdue(id: PlayerId) -> Bool {
  shared_state.read(Shared, state => state.is_overdue(id, Clock.monotonic()))
}

// Things may change during a sleep, so each loop looks again before it acts.
pub fn run() { _ = tasks.all(watch_calls, watch_kept_tables) }

fn watch_calls() {
  while hall.call_made.wait_for_item(oldest_call) is :ok(call) {
    time_left = call.deadline - Clock.monotonic()
    if time_left <= 0s {
      shared_state.change(Shared, (state, tx) => state.hand_over_call(edit tx, call.player))
    } else {
      _ = tasks.sleep(time_left)
    }
  }
}

fn oldest_call() -> Call? { shared_state.read(Shared, state => state.oldest_call()) }

fn watch_kept_tables() {
  while hall.table_kept.wait_for_item(oldest_kept_table) is :ok(kept) {
    time_left = kept.deadline - Clock.monotonic()
    if time_left <= 0s {
      shared_state.change(Shared, (state, _) => state.clear_table(kept.name))
    } else {
      _ = tasks.sleep(time_left)
    }
  }
}

fn oldest_kept_table() -> KeptTable? {
  shared_state.read(Shared, state => state.oldest_kept_table())
}
