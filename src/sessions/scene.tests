// What the tests in this folder share. They run the real main on a simulated network and clock.
// Each player is a named connection, which opens when it's first used. At the table cusco, ann has
// the gate, bo the ford and cy the lake.
import server/scenarios { close, wait, write_bytes }
import ../main

pub const port = 8090

pub fn with_server(scenario: fn()) {
  scenarios.run(main.main, settings: ["--listen", "127.0.0.1:{port}"], scenario)
}

// Replies that several tests expect.
pub const unknown_verb = "! That isn't a command. Type help to list them.\n"
pub const too_long = "! A line can be at most 1024 bytes.\n"
pub const not_seated = "! You aren't at a table. Start one with new, or join one.\n"
pub const already_seated = "! You're already at a table. Type leave first.\n"
pub const no_such_table = "! There's no table of that name.\n"
pub const table_full = "! Every station at that table is taken.\n"
pub const not_your_cord = "! That cord is another counter's.\n"
pub const out_of_turn = "! It isn't your turn.\n"
pub const already_called = "! That counter is already being called.\n"
pub const ford_is_called = "The gate calls the ford, who has 60 seconds to press Enter.\n"
pub const ford_is_here = "The ford is here.\n"
pub const ford_is_silent = "The ford didn't answer.\n"
pub const ford_leaves = "The counter at the ford leaves.\n"

// Sends just this text, and returns all that the player then has to read.
pub fn exchange(player: Str, text: Str, patience: Duration = 1s) -> Text {
  write_bytes(player, text, patience).bytes().utf8_lossy()
}

pub fn receive(player: Str) -> Text { exchange(player, "") }

// Like `receive`, but it lets almost no time pass.
pub fn glance(player: Str) -> Text { exchange(player, "", 10ms) }

// Sends a line, at just that time if one is given, and returns only what arrives after it.
pub fn send(player: Str, line: Str, at: MonotonicTime? = none) -> Text {
  _ = receive(player)
  if at is some(time) { wait_until(time) }
  exchange(player, "{line}\r\n")
}

pub fn skip_unread(players: [Str]) {
  for player in players { _ = receive(player) }
}

pub fn expect_no_news(players: [Str]) {
  for player in players { expect receive(player) == "" }
}

// Expects one line that begins with "! ", and that nothing changes for the table.
pub fn expect_mistake(sender: Str, line: Str) {
  before = send("ann", "look")
  skip_unread(["bo", "cy"])
  reply = send(sender, line)
  expect reply.starts_with("! ") and reply.lines().size == 1
  expect_no_news(["ann", "bo", "cy"])
  expect send("ann", "look") == before
}

pub fn wait_until(time: MonotonicTime) {
  expect Clock.monotonic() <= time
  wait(time - Clock.monotonic())
}

// Closes the players' connections, and returns when the last one closed.
pub fn drop_out(players: [Str]) -> MonotonicTime {
  for player in players { close(player) }
  Clock.monotonic()
}

pub fn seat_ann(verb: Str = "new") { _ = send("ann", "{verb} cusco 3 1") }

// Seats ann, bo and cy, with nothing left to read.
pub fn seat_three(verb: Str = "new") {
  seat_ann(verb)
  for player in ["bo", "cy"] { _ = send(player, "join cusco") }
  skip_unread(["ann", "bo", "cy"])
}

// A player, and their groups in the order of their cords.
pub type Choices = (Text, List<Text>)

// These cords determine the whole caravan.
pub const full_plan: List<Choices> = [
  ("ann", ["brown", "black", "brown wool", "black wool"]),
  ("bo", ["brown salt", "white salt", "black salt", "brown"]),
  ("cy", ["white", "white wool", "black", "brown wool"]),
]

// These determine three kinds. The five answers are 33, 17, 24, 31 and 12.
pub const simple_plan: List<Choices> = [
  ("ann", ["brown", "white", "black", "salt"]),
  ("bo", ["salt", "white", "black", "brown"]),
  ("cy", ["white salt", "white wool", "white maize", "all"]),
]

// These settle all five of an audit's questions.
pub const audit_plan: List<Choices> = [
  ("ann", ["brown/black maize", "brown/black salt/maize"]),
  ("bo", ["maize", "brown/black salt/maize"]),
  ("cy", ["maize", "brown/black salt/maize"]),
]

// Every cord totals white llamas carrying salt, which settles no question on cusco's first road.
pub fn useless_plan(cords_each: Size) -> List<Choices> {
  ["ann", "bo", "cy"].map(player => ("{player}", List.filled(cords_each, "white salt")))
}

pub fn choose_cords(player: Str, groups: [Text]) {
  for i, group in groups { _ = send(player, "cord {i + 1} {group}") }
}

pub fn choose_plan(plan: [Choices]) {
  for (player, groups) in plan { choose_cords(player, groups) }
}

// Has each player in the plan choose their cords and get ready.
pub fn knot(plan: [Choices]) {
  for (player, groups) in plan {
    choose_cords(player, groups)
    _ = send(player, "ready")
  }
}

// Seats three, and plays on until the caravan has passed.
pub fn start_game(plan: [Choices], verb: Str = "new") {
  seat_three(verb)
  knot(plan)
}

// Has the gate, the ford and the lake type these lines in turn.
pub fn take_turns(lines: [Str]) {
  for i, line in lines { _ = send(["ann", "bo", "cy"][i % 3], line) }
}

// Has the gate, the ford and the lake each make their move, and then gives the answer. If every
// question goes this way, each begins one station further along, which is what `index` is for.
pub fn play_question(index: Int, moves: [Str], answer: Int) {
  players = ["ann", "bo", "cy"]
  for turn in index..index + 3 { _ = send(players[turn % 3], moves[turn % 3]) }
  _ = send(players[index % 3], "answer {answer}")
}

// Has the gate call a station. Returns when that was.
pub fn gate_calls(station: Str) -> MonotonicTime {
  _ = receive("ann")
  called = Clock.monotonic()
  expect exchange("ann", "call {station}\n")
    == "The gate calls the {station.lower_ascii()}, who has 60 seconds to press Enter.\n"
  called
}

// Reads a station's counts from a table of cords, as in "31 ? ? ?".
pub fn counts_at(station: Str, text: Str) -> Text {
  rows = text.lines().filter(line => line.starts_with("  {station}"))
  rows.join(" ").words().filter(word => word == "?" or word.to_int() is not none).join(" ")
}

// Reads the seed from the end of a game.
pub fn seed_told(ending: Str) -> Text {
  ending.cut_text("That was seed ").1?.cut('.').0 else panic("no seed was told")
}
