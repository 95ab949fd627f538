// Does for the models' players what their connections would, with no network.
import shared_state
import ../dispatch
import ../game { PlayerId }
import ../hall { Shared }
import ../timekeeper

pub fn arrive() -> PlayerId {
  shared_state.change(Shared, (state, tx) => state.arrive(edit tx))
}

pub fn depart(id: PlayerId) {
  shared_state.change(Shared, (state, tx) => state.depart(edit tx, id))
}

pub fn take_outbox(id: PlayerId) -> Text {
  shared_state.change(Shared, (state, _) => state.take_outbox(id)).text
}

// Runs a line, and returns only what its sender is sent after that.
pub fn reply_to(id: PlayerId, line: Str) -> Text {
  _ = take_outbox(id)
  _ = dispatch.run_line(id, :typed(copy line.bytes))
  take_outbox(id)
}

// Sends nothing for that long, or until a call times the player out.
pub fn stay_silent(id: PlayerId, time: Duration) {
  if hall.doorbell(id).wait_until(time, () => timekeeper.is_overdue(id)) {
    shared_state.change(Shared, (state, tx) => state.time_out(edit tx, id, Clock.monotonic()))
  }
}
