// Lets tests write tallies and cords as a player would say them.
import random
import ./arithmetic { Cord }
import ./llama
import ./road { Custom, Road, Tally, Trail }

// Reads a trail and a group, as in "ridge brown salt".
pub fn tally(text: Str) -> Tally {
  (trail, group) = text.cut(' ')
  Tally {
    trail: Trail.from_name(trail) else panic("not a trail"),
    group: llama.parse_group(group else "") else panic("not a group"),
  }
}

pub fn cords_for(tallies: [Tally]) -> List<Cord> {
  List.filled_by(tallies.size, i => Cord {
    number: tallies[..i].count(earlier => earlier.trail == tallies[i].trail) + 1,
    tally: tallies[i],
  })
}

// Reads tallies with commas between them.
pub fn cords(text: Str) -> List<Cord> { cords_for(text.split(',').map(it => tally(it.trim()))) }

pub const open_road = Road { customs: [] }

pub const dry_salt_road = Road {
  customs: [Custom { trail: :river, barred: llama.Load.salt.group() }],
}

// Draws tallies from around one fork, so that they often overlap.
pub fn crowded_tallies(count: Size, edit rng: random.Rng) -> List<Tally> {
  trails: [Trail; 4] = [:gate, :gate, :ridge, :river]
  choices = if rng.below(2) == 0 { 7 } else { llama.groups.size }
  List.filled_by(count, _ => Tally {
    trail: trails[rng.below(4)],
    group: llama.groups[llama.groups.size - 1 - rng.below(choices)],
  })
}
