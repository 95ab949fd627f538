// Puts a game into words. Every text here is whole lines, each of which ends in a newline.
//
// A function that writes counts out is handed just those, and not the game that they came from.
// That's what lets secrecy.stet prove that the text gives no other count away.
part secrecy

import unicode
import ./arithmetic { Cord }
import ./game { Check, Counter, Game, Reading, Recap }
import ./inspection {
  Inspection, Mark, Verdict, Working, best_audit_score, best_score, whole_caravan,
}
import ./inspector { Finding, Question, struck_off }
import ./journey { Journey }
import ./llama
import ./road { Fork, Llama, Road, Tally, Trail }

const max_ways_listed = 6

pub const rules: Str = embed "rules.txt"
pub const welcome = """
  Counting the Llama Train
  Three to five counters, a few knotted cords, and one inspector.
  Type "new TABLE 3" to start a table, tables to find one, rules, or help.

  """

pub const leaving = "You leave the table.\n"

fn lines(texts: [Text]) -> Text { texts.map(text => "{text}\n").join("") }

fn indented_table(rows: [List<Text>]) -> Text {
  lines(unicode.format_table(rows, []).lines().map(line => "  {line.trim_end()}"))
}

fn signpost(stations: [Trail], trail: Trail) -> Text {
  name = if stations.has(trail) { "[{trail}]" } else { " {trail} " }
  "--{name}".pad_end(12, '-')
}

fn road_map(along: Road, stations: [Trail]) -> Text {
  margin = " ".repeat(14)
  drawing = lines([
    margin + Fork.all.map(fork => ".{signpost(stations, fork.high)}.").join("    "),
    "  {signpost(stations, :gate)}" + "<            >----".repeat(3) + "> market",
    margin + Fork.all.map(fork => "'{signpost(stations, fork.low)}'").join("    "),
  ])

  customs = along.customs.map(it => "  No {it.barred.phrase()} go by the {it.trail}.")
  "\n{drawing}\n  A counter stands at each [station].\n{lines(customs)}\n"
}

// An audit's list, which goes wherever the road is shown.
fn posted_list(list: [Tally], struck: [Tally]) -> Text {
  if list.is_empty() { return "" }
  rows = List.filled_by(list.size, i => {
    "  {i + 1}. {how_many(list[i])}{if struck.has(list[i]) { " (struck off)" } else { "" }}"
  })

  "The inspector's list:\n{lines(rows)}\n"
}

// While the cords are being chosen.
fn planning_table(counters: [Counter], seat: Int) -> Text {
  rows: List<List<Text>> = counters.flat_map(counter => {
    notes = station_notes(counter, counters[seat].station, counter.is_ready)
    List.filled_by(counter.choices.size, i => {
      [
        "{counter.station}{i + 1}",
        counter.choices[i]?.label() else "-",
        if i == 0 { notes } else { "" },
      ]
    })
  })

  indented_table(rows) + lines([
    "",
    "You count at the {counters[seat].station}.",
    "Choose what each cord totals, as in \"cord 1 brown salt\", and then type ready.",
  ])
}

// Once the caravan has passed.
fn knotted_table(counters: [Counter], seat: Int, readings: [Reading]) -> Text {
  rows: List<List<Text>> = counters.flat_map(counter => {
    notes = station_notes(counter, counters[seat].station, false)
    readings.filter(it => it.cord.tally.trail == counter.station).map(it => [
      it.cord.name(),
      it.cord.tally.group.label(),
      count_if_known(it.count),
      if it.is_shown { "revealed" } else { "" },
      if it.cord.number == 1 { notes } else { "" },
    ])
  })

  indented_table(rows)
}

fn count_if_known(count: Int?) -> Text {
  if count is some(known) { "{known}" } else { "?" }
}

fn station_notes(counter: Counter, own_station: Trail, is_waiting: Bool) -> Text {
  var notes = List<Text>()
  if counter.station == own_station { notes.push("you") }
  if counter.player is none { notes.push("empty") }
  if is_waiting { notes.push("ready") }
  if notes.is_empty() { "" } else { "({notes.join(", ")})" }
}

// All that the player in this seat may see.
pub fn look(state: Game, seat: Int) -> Text {
  drawing = road_map(state.journey.road, state.journey.stations)
  list = state.journey.list
  current = state.inspection
    else return drawing + posted_list(list, []) + planning_table(state.counters, seat)
  posted = posted_list(list, struck_off(list, current.questions))
  cords = knotted_table(state.counters, seat, state.readings(seat, current.cords))
  drawing + posted + cords + question(current) + prompt(state, seat)
}

// Says whose turn it is, if it's anyone's.
pub fn prompt(state: Game, seat: Int) -> Text {
  if not state.is_asking() { return "" }
  if state.turn != seat {
    return "It's the {state.counters[state.turn].station}'s turn.\n"
  }

  left = state.counters.first_where(counter => counter.player is none)
  hint = if left is some(counter) {
    "You may also reveal an empty station's cords, as in \"reveal {counter.station}1\".\n"
  } else {
    ""
  }

  "Your turn: reveal NUMBER..., pass, or answer COUNT.\n{hint}"
}

// The open question, or else the end of the game.
fn question(current: Inspection) -> Text {
  asked = current.open_question() else return ending(current)
  ask(asked.wanted, current.number_of(current.marks.size), current.last_number())
}

fn ask(wanted: Tally, number: Int, question_count: Int) -> Text {
  lines(["", "Question {number} of {question_count}. The inspector asks:", "  {how_many(wanted)}"])
}

fn how_many(wanted: Tally) -> Text {
  Tally { trail, group } = wanted
  place = if trail == :gate { "were in the caravan" } else { "went by the {trail}" }
  "How many {group.phrase()} {place}?"
}

pub fn choice(state: Game, seat: Int, number: Int) -> Text {
  counter = state.counters[seat]
  group = counter.choices[number - 1] else panic("the cord has just been chosen")
  is_open = llama.kinds.any(kind => {
    group.has(kind) and state.journey.road.is_open(counter.station, kind)
  })

  warning = if is_open { "" } else { " None of those go that way!" }
  "{counter.station}{number} will total all {group.phrase()}.{warning}\n"
}

// Judges one count, or else all that the game is scored on. It fails once the caravan has passed.
pub fn check(state: Game, wanted: Tally?) -> Text {
  if wanted is some(tally) { return check_lines(state.check([tally])) }
  match state.journey.sort {
    :plain => check_lines(state.check(llama.kinds.map(whole_caravan)))
    :audit => check_lines(state.check(state.journey.list), is_numbered: true)
  }
}

fn check_lines(checks: [Check], is_numbered: Bool = false) -> Text {
  lines(List.filled_by(checks.size, i => {
    Check { wanted, finding } = checks[i]
    number = if is_numbered { "{i + 1}. " } else { "" }
    "  {number}{briefly(wanted)}: {worded(finding)}"
  }))
}

fn briefly(wanted: Tally) -> Text { "{wanted.trail} {wanted.group.label()}" }

fn worded(finding: Finding) -> Text {
  match finding {
    :always_zero => "always 0"
    :counted_by(cord) => "counted by {cord.name()}"
    :settled => "settled"
    :not_settled => "not settled"
  }
}

pub fn readiness(state: Game, seat: Int) -> Text {
  awaited = state.counters.filter(counter => not counter.is_ready).map(it => "the {it.station}")
  next = if awaited.is_empty() {
    "\n\nBells on the road! The caravan passes, and you knot your cords."
  } else {
    " Waiting for {awaited.join(", ")}."
  }

  news = "The {state.counters[seat].station} is ready.{next}\n"
  current = state.inspection else return news
  news + strikes(state.journey.list, current.questions, current.cords, state.journey.possible)
}

// Says why each listed question that won't be asked is struck off.
fn strikes(list: [Tally], questions: [Question], cords: [Cord], possible: [Llama]) -> Text {
  struck = struck_off(list, questions)
  var text = ""
  for i, wanted in list {
    if not struck.has(wanted) { continue }
    finding = inspector.judge(wanted, cords, possible)
    text.add("Question {i + 1} is struck off: {worded(finding)}.\n")
  }

  text
}

pub fn revealed(state: Game, seat: Int, cords: [Cord]) -> Text {
  read_aloud(state.counters[seat].station, state.readings(seat, cords))
}

fn read_aloud(station: Trail, readings: [Reading]) -> Text {
  lines(readings.map(it => {
    count = it.count else panic("anyone can read a revealed cord")
    "The {station} reveals {it.cord.name()}, {it.cord.tally.group.label()}: {count}"
  }))
}

pub fn passed(state: Game, seat: Int) -> Text { "The {state.counters[seat].station} passes.\n" }

// Shows the sum in cords and then in numbers, as in "gate1 - ridge2 = 19 - 7 = 12".
fn written(working: Working) -> Text {
  Working { way, counts, total } = working
  sum = "{way.formula(way.names())} = {way.formula(counts.map(count => "{count}"))}"
  if way.terms.size == 1 { sum } else { "{sum} = {total}" }
}

// Gives the mark, the ways that would have worked, and the next question.
pub fn verdict(state: Game, seat: Int, judged: Verdict) -> Text {
  current = state.inspection else panic("a verdict comes from an inspection")
  workings = listed_workings(current, judged.question)
  marking(state.counters[seat].station, judged, current.count(judged.question.wanted), workings)
    + question(current)
}

fn listed_workings(current: Inspection, asked: Question) -> List<Working> {
  asked.ways.first_items(max_ways_listed).map(way => current.work_out(way, asked.wanted))
}

fn marking(station: Trail, judged: Verdict, true_count: Int, workings: [Working]) -> Text {
  remark = match judged.mark {
    :wrong => "No, it was {true_count}."
    :unsupported => "Right, but the revealed cords don't settle it."
    :roundabout => "Right, but {judged.question.fewest_cords()} cords were enough."
    :perfect => "Right, and with no cord to spare!"
  }

  var text = lines([
    "The {station} answers {judged.given}.",
    "{remark} {points_for(judged.mark)}.",
    "What would have worked:",
  ])
  for working in workings { text.add("  {written(working)}\n") }
  unlisted = judged.question.ways.size - workings.size
  if unlisted > 0 { text.add("  and {unlisted} more\n") }
  text
}

fn points_for(mark: Mark) -> Text { mark.points.with_noun("point", "points") }

// The questions that are finished with, and the points so far.
pub fn recap(state: Game, seat: Int) -> Text { recap_lines(state.recap(seat)) }

fn recap_lines(so_far: Recap) -> Text {
  rows = so_far.outcomes.map(it => {
    fate = if it.mark is some(mark) { points_for(mark) } else { "struck off" }
    "  {it.number}. {briefly(it.wanted)}: {count_if_known(it.count)}, {fate}"
  })

  "{lines(rows)}Points for answers: {so_far.points}.\n"
}

fn ending(current: Inspection) -> Text {
  match current.journey.sort {
    :plain => plain_report(current)
    :audit => audit_report(current)
  }
}

// The end of a plain game: what the cords say of the whole caravan, and the score.
fn plain_report(current: Inspection) -> Text {
  asked = current.questions.size
  farewell = if asked == inspector.question_count {
    "The inspector has no more questions."
  } else {
    "Your cords combine to settle {asked.with_noun("question", "questions")}, so the inspector stops there."
  }

  census: List<List<Text>> = llama.kinds.map(kind => {
    wanted = whole_caravan(kind)
    finding = if current.way_to_count(kind) is some(way) {
      written(current.work_out(way, wanted))
    } else {
      "not determined (it was {current.count(wanted)})"
    }

    [wanted.group.label(), finding]
  })

  score = current.score()
  total = score.answers + score.kinds
  lines(["", farewell, "", "The whole caravan had {current.journey.caravan.size} llamas:"])
    + indented_table(census)
    + (if score.kinds < llama.kinds.size { winning_plan(current.journey) } else { "" })
    + lines([
      "",
      "Score: {score.answers} for answers + {score.kinds} for kinds = {total} of {best_score}.",
      praise(total),
      seed_line(current.journey),
    ])
}

fn audit_report(current: Inspection) -> Text {
  trip = current.journey
  lines(["", "The audit is over."])
    + (if current.questions.size < trip.list.size { winning_plan(trip) } else { "" })
    + lines(["", "Score: {current.points_for_answers()} of {best_audit_score}.", seed_line(trip)])
}

fn seed_line(trip: Journey) -> Text {
  "That was seed {trip.seed}. Type again for a new road, or again SEED."
}

fn winning_plan(trip: Journey) -> Text {
  rows: List<List<Text>> = trip.stations.map(station => {
    tallies = trip.winning_plan.filter(tally => tally.trail == station)
    ["{station}", tallies.map(tally => tally.group.label()).join(", ")]
  })

  feat = if trip.sort is :audit { "settled all five" } else { "determined it all" }
  "\nThese cords would have {feat}:\n{indented_table(rows)}"
}

fn praise(total: Int) -> Str {
  if total == best_score {
    return "Not a llama unaccounted for. Your cords go to Cusco as a model!"
  }

  if total >= 18 { return "The inspector nods, and ties off the record." }
  if total >= 10 { return "The inspector frowns, but lets the record stand." }
  "The inspector sighs. Even the llamas look doubtful."
}

// One line of the list of tables.
pub fn vacancy(name: Str, state: Game) -> Text {
  stage = if state.inspection is none {
    "planning"
  } else if state.is_asking() {
    "before the inspector"
  } else {
    "between games"
  }

  sort = if state.journey.sort is :audit { ", audit" } else { "" }
  "  {name}: {state.players().size} of {state.counters.size} counters, {stage}{sort}\n"
}

pub fn arrival(state: Game, seat: Int) -> Text {
  "A counter arrives at the {state.counters[seat].station}.\n"
}

pub fn departure(state: Game, seat: Int) -> Text {
  "The counter at the {state.counters[seat].station} leaves.\n"
}

pub fn call(state: Game, seat: Int, called: Trail, seconds: Int) -> Text {
  "The {state.counters[seat].station} calls the {called}, who has {seconds} seconds to press Enter.\n"
}

// A visitor reads this too, and then `presence` or `silence`.
pub fn call_from_outside(called: Trail, seconds: Int) -> Text {
  "A visitor calls the {called}, who has {seconds} seconds to press Enter.\n"
}

pub fn presence(state: Game, seat: Int) -> Text { "The {state.counters[seat].station} is here.\n" }

pub fn silence(state: Game, seat: Int) -> Text {
  "The {state.counters[seat].station} didn't answer.\n"
}

pub fn way_back(name: Str, state: Game, seat: Int) -> Text {
  "Type \"join {name} {state.counters[seat].station}\" to come back.\n"
}
