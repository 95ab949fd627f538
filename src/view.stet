// Puts a game into words. Every text here is whole lines, each of which ends in a newline.
import unicode
import ./game { Counter, Game }
import ./journey { Journey }
import ./llama
import ./road { Fork, Trail }

fn lines(texts: [Text]) -> Text { texts.map(text => "{text}\n").join("") }

fn indented_table(rows: [List<Text>]) -> Text {
  lines(unicode.format_table(rows, []).lines().map(line => "  {line.trim_end()}"))
}

fn signpost(trip: Journey, trail: Trail) -> Text {
  name = if trip.stations.has(trail) { "[{trail}]" } else { " {trail} " }
  "--{name}".pad_end(12, '-')
}

fn road_map(trip: Journey) -> Text {
  margin = " ".repeat(14)
  drawing = lines([
    margin + Fork.all.map(fork => ".{signpost(trip, fork.high)}.").join("    "),
    "  {signpost(trip, :gate)}" + "<            >----".repeat(3) + "> market",
    margin + Fork.all.map(fork => "'{signpost(trip, fork.low)}'").join("    "),
  ])

  customs = trip.road.customs.map(it => "  No {it.barred.phrase()} go by the {it.trail}.")
  "\n{drawing}\n  A counter stands at each [station].\n{lines(customs)}\n"
}

fn cord_rows(counter: Counter, is_mine: Bool) -> List<List<Text>> {
  holder = if is_mine { "(you)" } else if counter.player is none { "(empty)" } else { "" }
  List.filled_by(counter.choices.size, i => [
    "{counter.station}{i + 1}",
    counter.choices[i]?.label() else "-",
    if i == 0 { holder } else { "" },
  ])
}

// All that the player in this seat may see.
pub fn look(state: Game, seat: Int) -> Text {
  mine = state.counters[seat].station
  rows = state.counters.flat_map(counter => cord_rows(counter, counter.station == mine))
  road_map(state.journey)
    + indented_table(rows)
    + "\nYou count at the {mine}. Choose what each cord totals, as in \"cord 1 brown salt\".\n"
}

pub fn choice(state: Game, seat: Int, number: Int) -> Text {
  counter = state.counters[seat]
  group = counter.choices[number - 1] else panic("the cord has just been chosen")
  is_open = llama.kinds.any(kind => {
    group.has(kind) and state.journey.road.is_open(counter.station, kind)
  })

  warning = if is_open { "" } else { " None of those go that way!" }
  "{counter.station}{number} will total all {group.phrase()}.{warning}\n"
}

pub fn arrival(state: Game, seat: Int) -> Text {
  "A counter arrives at the {state.counters[seat].station}.\n"
}

pub fn departure(state: Game, seat: Int) -> Text {
  "The counter at the {state.counters[seat].station} leaves.\n"
}
