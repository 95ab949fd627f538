// Runs a player's line against the hall. Any reply is left in their outbox.
import shared_state
import ./command
import ./game { Foul, PlayerId }
import ./hall { Refusal, Shared }
import ./input { Line, max_line_size }

// Returns whether there's a reply, as there is to any line that isn't blank.
pub fn run_line(id: PlayerId, line: Line) -> Bool {
  answer_any_call(id)
  match line {
    :too_long => refuse(id, "A line can be at most {max_line_size} bytes.")
    :typed(bytes) if bytes.trim().is_empty() => return false
    :typed(bytes) => run_command(id, bytes)
  }

  true
}

// This is a change of its own, so that it stands even if the line is then refused.
fn answer_any_call(id: PlayerId) {
  if shared_state.read(Shared, state => state.is_called(id)) {
    shared_state.change(Shared, (state, tx) => state.hear_from(edit tx, id))
  }
}

fn run_command(id: PlayerId, text: [u8]) {
  order = command.parse(text) catch bad { return refuse(id, bad.advice()) }
  shared_state.change(Shared, (state, tx) => state.run(edit tx, id, order)) catch e {
    match e {
      Refusal(refusal) => refuse(id, refusal.reason)
      Foul(foul) => refuse(id, foul.reason)
    }
  }
}

// A mistake doesn't close the connection, since it's people who type these lines.
fn refuse(id: PlayerId, reason: Str) {
  shared_state.change(Shared, (state, tx) => state.tell(edit tx, id, "! {reason}\n"))
}
