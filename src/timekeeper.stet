// Ends the calls that nobody answers, and clears the tables that nobody comes back to. It's a task
// of its own, since a silent player's connection may be stuck, and everyone else may have gone.
import shared_state
import tasks
import ./hall { Call, KeptTable, Shared }

pub fn run() { _ = tasks.all(watch_calls, watch_kept_tables) }

fn watch_calls() {
  while hall.call_made.wait_for_item(oldest_call) is :ok(call) {
    if tasks.sleep(call.deadline - Clock.monotonic()) is not :woke { return }
    now = Clock.monotonic()

    // If the server has been busy, an answer that came in time may still be waiting to be read.
    if tasks.sleep(1ms) is not :woke { return }
    end_overdue_calls(now)
  }
}

fn oldest_call() -> Call? { shared_state.read(Shared, state => state.oldest_call()) }

fn end_overdue_calls(now: MonotonicTime) {
  while oldest_call() is some(call) and call.deadline <= now {
    // A panic in this task itself would end the server.
    tasks.isolated(() => {
      shared_state.change(Shared, (state, tx) => state.time_out(edit tx, call.player, now))
    }) catch why {
      Log.line("couldn't end a call: {why}")
      shared_state.change(Shared, (state, _) => state.end_call(call.player))
    }
  }
}

fn watch_kept_tables() {
  while hall.table_kept.wait_for_item(oldest_kept_table) is :ok(kept) {
    time_left = kept.deadline - Clock.monotonic()
    if time_left <= 0s {
      shared_state.change(Shared, (state, _) => state.clear_table(kept.name))
    } else {
      _ = tasks.sleep(time_left)  // Someone may come back meanwhile, so the loop looks again.
    }
  }
}

fn oldest_kept_table() -> KeptTable? {
  shared_state.read(Shared, state => state.oldest_kept_table())
}
