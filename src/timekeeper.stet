// Wakes a player's connection when their call is overdue, and clears the tables that nobody comes
// back to. Things may change during a sleep, so each loop looks again before it acts.
import shared_state
import tasks
import ./hall { Call, KeptTable, Shared }

pub fn run() { _ = tasks.all(watch_calls, watch_kept_tables) }

fn watch_calls() {
  while hall.call_made.wait_for_item(oldest_call) is :ok(call) {
    time_left = call.deadline - Clock.monotonic()
    if time_left <= 0s {
      shared_state.change(Shared, (state, tx) => state.hand_over_call(edit tx, call.player))
    } else {
      _ = tasks.sleep(time_left)
    }
  }
}

fn oldest_call() -> Call? { shared_state.read(Shared, state => state.oldest_call()) }

fn watch_kept_tables() {
  while hall.table_kept.wait_for_item(oldest_kept_table) is :ok(kept) {
    time_left = kept.deadline - Clock.monotonic()
    if time_left <= 0s {
      shared_state.change(Shared, (state, _) => state.clear_table(kept.name))
    } else {
      _ = tasks.sleep(time_left)
    }
  }
}

fn oldest_kept_table() -> KeptTable? {
  shared_state.read(Shared, state => state.oldest_kept_table())
}
