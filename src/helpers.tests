// Lets tests write groups, tallies and cords as a player would say them, and set up a game.
import random
import ./arithmetic { Cord }
import ./game { CordName, Game }
import ./journey { Journey }
import ./llama { Group }
import ./road { Custom, Road, Tally, Trail }

pub fn group(text: Str) -> Group { llama.parse_group(text) else panic("not a group") }

// Reads groups with commas between them.
pub fn groups(text: Str) -> List<Group> { text.split(',').map(group) }

// Reads a trail and a group, as in "ridge brown salt".
pub fn tally(text: Str) -> Tally {
  (trail, words) = text.cut(' ')
  Tally { trail: Trail.from_name(trail) else panic("not a trail"), group: group(words else "") }
}

pub fn cords_for(tallies: [Tally]) -> List<Cord> {
  List.filled_by(tallies.size, i => Cord {
    number: tallies[..i].count(earlier => earlier.trail == tallies[i].trail) + 1,
    tally: tallies[i],
  })
}

// Reads tallies with commas between them.
pub fn cords(text: Str) -> List<Cord> { cords_for(text.split(',').map(it => tally(it.trim()))) }

pub const open_road = Road { customs: [] }

pub const dry_salt_road = Road {
  customs: [Custom { trail: :river, barred: llama.Load.salt.group() }],
}

// Draws tallies from around one fork, so that they often overlap.
pub fn crowded_tallies(count: Size, edit rng: random.Rng) -> List<Tally> {
  trails: [Trail; 4] = [:gate, :gate, :ridge, :river]
  choices = if rng.below(2) == 0 { 7 } else { llama.groups.size }
  List.filled_by(count, _ => Tally {
    trail: trails[rng.below(4)],
    group: llama.groups[llama.groups.size - 1 - rng.below(choices)],
  })
}

// Seats a player at each station, and gives each cord in turn the next of these groups.
pub fn planned_game(take trip: Journey, choices: [Group]) -> Game {
  cords_each = trip.cords_each
  var state = Game(trip)
  for player in 0..state.counters.size {
    seat = state.sit_down(player)
    for i in 0..cords_each {
      state.choose(seat, CordName { station: none, number: i + 1 }, choices[seat * cords_each + i])
    }
  }

  state
}
