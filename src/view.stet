// Puts a game into words. Every text here is whole lines, each of which ends in a newline.
import unicode
import ./arithmetic { Cord, Way }
import ./game { Counter, Game }
import ./inspection { Inspection, Verdict, best_score, whole_caravan }
import ./inspector { Question }
import ./journey { Journey }
import ./llama
import ./road { Fork, Tally, Trail }

const max_ways_listed = 6

pub const rules: Str = embed "rules.txt"
pub const welcome = """
  Counting the Llama Train
  Three to five counters, a few knotted cords, and one inspector.
  Type "new TABLE 3" to start a table, tables to find one, rules, or help.

  """

fn lines(texts: [Text]) -> Text { texts.map(text => "{text}\n").join("") }

fn indented_table(rows: [List<Text>]) -> Text {
  lines(unicode.format_table(rows, []).lines().map(line => "  {line.trim_end()}"))
}

fn signpost(trip: Journey, trail: Trail) -> Text {
  name = if trip.stations.has(trail) { "[{trail}]" } else { " {trail} " }
  "--{name}".pad_end(12, '-')
}

fn road_map(trip: Journey) -> Text {
  margin = " ".repeat(14)
  drawing = lines([
    margin + Fork.all.map(fork => ".{signpost(trip, fork.high)}.").join("    "),
    "  {signpost(trip, :gate)}" + "<            >----".repeat(3) + "> market",
    margin + Fork.all.map(fork => "'{signpost(trip, fork.low)}'").join("    "),
  ])

  customs = trip.road.customs.map(it => "  No {it.barred.phrase()} go by the {it.trail}.")
  "\n{drawing}\n  A counter stands at each [station].\n{lines(customs)}\n"
}

fn cord_row(state: Game, seat: Int, counter: Counter, number: Int) -> List<Text> {
  name = "{counter.station}{number}"
  notes = if number == 1 { station_notes(state, seat, counter) } else { "" }
  group = counter.choices[number - 1] else return [name, "-", notes]
  if state.inspection is none { return [name, group.label(), notes] }

  cord = Cord { number, tally: Tally { trail: counter.station, group } }
  count = if state.visible_count(seat, cord) is some(knots) { "{knots}" } else { "?" }
  [name, group.label(), count, if state.shown().has(cord) { "revealed" } else { "" }, notes]
}

fn station_notes(state: Game, seat: Int, counter: Counter) -> Text {
  var notes = List<Text>()
  if counter.station == state.counters[seat].station { notes.push("you") }
  if counter.player is none { notes.push("empty") }
  if counter.is_ready and state.inspection is none { notes.push("ready") }
  if notes.is_empty() { "" } else { "({notes.join(", ")})" }
}

// All that the player in this seat may see.
pub fn look(state: Game, seat: Int) -> Text {
  rows = state.counters.flat_map(counter => {
    List.filled_by(counter.choices.size, i => cord_row(state, seat, counter, i + 1))
  })

  ending = if state.inspection is some(current) {
    question(current) + prompt(state, seat)
  } else {
    lines([
      "",
      "You count at the {state.counters[seat].station}.",
      "Choose what each cord totals, as in \"cord 1 brown salt\", and then type ready.",
    ])
  }

  road_map(state.journey) + indented_table(rows) + ending
}

// Says whose turn it is, if it's anyone's.
pub fn prompt(state: Game, seat: Int) -> Text {
  if not state.is_asking() { return "" }
  if state.turn != seat {
    return "It's the {state.counters[state.turn].station}'s turn.\n"
  }

  left = state.counters.first_where(counter => counter.player is none)
  hint = if left is some(counter) {
    "You may also reveal an empty station's cords, as in \"reveal {counter.station}1\".\n"
  } else {
    ""
  }

  "Your turn: reveal NUMBER..., pass, or answer COUNT.\n{hint}"
}

fn question(current: Inspection) -> Text {
  asked = current.open_question() else return report(current)
  Tally { trail, group } = asked.wanted
  place = if trail == :gate { "were in the caravan" } else { "went by the {trail}" }
  lines([
    "",
    "Question {current.marks.size + 1} of {current.questions.size}. The inspector asks:",
    "  How many {group.phrase()} {place}?",
  ])
}

pub fn choice(state: Game, seat: Int, number: Int) -> Text {
  counter = state.counters[seat]
  group = counter.choices[number - 1] else panic("the cord has just been chosen")
  is_open = llama.kinds.any(kind => {
    group.has(kind) and state.journey.road.is_open(counter.station, kind)
  })

  warning = if is_open { "" } else { " None of those go that way!" }
  "{counter.station}{number} will total all {group.phrase()}.{warning}\n"
}

pub fn readiness(state: Game, seat: Int) -> Text {
  awaited = state.counters.filter(counter => not counter.is_ready).map(it => "the {it.station}")
  next = if awaited.is_empty() {
    "\n\nBells on the road! The caravan passes, and you knot your cords."
  } else {
    " Waiting for {awaited.join(", ")}."
  }

  "The {state.counters[seat].station} is ready.{next}\n"
}

pub fn revealed(state: Game, seat: Int, cords: [Cord]) -> Text {
  lines(cords.map(cord => {
    count = state.visible_count(seat, cord) else panic("anyone can read a revealed cord")
    "The {state.counters[seat].station} reveals {cord.name()}, {cord.tally.group.label()}: {count}"
  }))
}

pub fn passed(state: Game, seat: Int) -> Text { "The {state.counters[seat].station} passes.\n" }

// Shows the sum in cords and then in numbers, as in "gate1 - ridge2 = 19 - 7 = 12".
fn working(current: Inspection, way: Way, wanted: Tally) -> Text {
  names = way.formula(cord => cord.name())
  counts = way.formula(cord => "{current.count(cord.tally)}")
  if way.terms.size == 1 { return "{names} = {counts}" }
  "{names} = {counts} = {current.count(wanted)}"
}

// Gives the mark, the ways that would have worked, and the next question.
pub fn verdict(state: Game, seat: Int, judged: Verdict) -> Text {
  current = state.inspection else panic("a verdict comes from an inspection")
  Question { wanted, ways } = judged.question
  remark = match judged.mark {
    :wrong => "No, it was {current.count(wanted)}."
    :unsupported => "Right, but the revealed cords don't settle it."
    :roundabout => "Right, but {judged.question.fewest_cords()} cords were enough."
    :perfect => "Right, and with no cord to spare!"
  }

  var text = lines([
    "The {state.counters[seat].station} answers {judged.given}.",
    "{remark} {judged.mark.points.with_noun("point", "points")}.",
    "What would have worked:",
  ])
  for way in ways.first_items(max_ways_listed) { text.add("  {working(current, way, wanted)}\n") }
  if ways.size > max_ways_listed { text.add("  and {ways.size - max_ways_listed} more\n") }
  text + question(current)
}

// The end of the game: what the cords say of the whole caravan, and the score.
fn report(current: Inspection) -> Text {
  asked = current.questions.size
  farewell = if asked == inspector.question_count {
    "The inspector has no more questions."
  } else {
    "Your cords combine to settle {asked.with_noun("question", "questions")}, so the inspector stops there."
  }

  census: List<List<Text>> = llama.kinds.map(kind => {
    wanted = whole_caravan(kind)
    finding = if current.way_to_count(kind) is some(way) {
      working(current, way, wanted)
    } else {
      "not determined (it was {current.count(wanted)})"
    }

    [wanted.group.label(), finding]
  })

  score = current.score()
  total = score.answers + score.kinds
  lines(["", farewell, "", "The whole caravan had {current.journey.caravan.size} llamas:"])
    + indented_table(census)
    + (if score.kinds < llama.kinds.size { winning_plan(current.journey) } else { "" })
    + lines([
      "",
      "Score: {score.answers} for answers + {score.kinds} for kinds = {total} of {best_score}.",
      praise(total),
      "That was seed {current.journey.seed}. Type again for a new road, or again SEED.",
    ])
}

fn winning_plan(trip: Journey) -> Text {
  rows: List<List<Text>> = trip.stations.map(station => {
    tallies = trip.winning_plan.filter(tally => tally.trail == station)
    ["{station}", tallies.map(tally => tally.group.label()).join(", ")]
  })

  "\nThese cords would have determined it all:\n{indented_table(rows)}"
}

fn praise(total: Int) -> Str {
  if total == best_score {
    return "Not a llama unaccounted for. Your cords go to Cusco as a model!"
  }

  if total >= 18 { return "The inspector nods, and ties off the record." }
  if total >= 10 { return "The inspector frowns, but lets the record stand." }
  "The inspector sighs. Even the llamas look doubtful."
}

// One line of the list of tables.
pub fn vacancy(name: Str, state: Game) -> Text {
  stage = if state.inspection is none {
    "planning"
  } else if state.is_asking() {
    "before the inspector"
  } else {
    "between games"
  }

  "  {name}: {state.players().size} of {state.counters.size} counters, {stage}\n"
}

pub fn arrival(state: Game, seat: Int) -> Text {
  "A counter arrives at the {state.counters[seat].station}.\n"
}

pub fn departure(state: Game, seat: Int) -> Text {
  "The counter at the {state.counters[seat].station} leaves.\n"
}
