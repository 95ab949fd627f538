// All that a seed decides: the road, where the counters stand, and the caravan.
import random
import ./llama { Kind }
import ./road { Fork, Llama, Road, Tally, Trail }

pub type PartySize = Int where 3 <= it <= 5
pub type Seed = Int where it >= 0

pub type Journey {
  pub readonly seed: Seed,
  pub readonly road: Road,
  pub readonly stations: List<Trail>,
  pub readonly cords_each: Size,
  pub readonly winning_plan: List<Tally>,  // Cords that would determine the whole caravan.
  pub readonly possible: List<Llama>,
  pub readonly caravan: List<Llama>,
}
  // What the cords settle is worked out from `possible`, and what players are shown is `road`.
  claim every animal: Llama { @possible.has(animal) == @road.allows(animal) }
  claim every animal in @caravan { @possible.has(animal) }

// Draws roads until there's one that the party can win, and that it needs every counter for. It
// uses no clock or other port, so the same arguments give the same journey.
pub fn Journey.new(counters: PartySize, seed: Seed) -> Journey uses nothing {
  claim result.seed == seed and result.stations.size == counters

  cords_each = if counters == 3 { 4 } else { 3 }
  var rng = random.new(seed)
  loop {
    drawn = road.draw_road(edit rng)
    stations = rng.sample(Trail.all, counters).sorted_by(trail => Int(trail))
    winning_plan = find_plan(drawn, stations, cords_each) else continue
    has_idler = stations.any(idler => {
      find_plan(drawn, stations.filter(trail => trail != idler), cords_each) is not none
    })

    if has_idler { continue }

    possible = drawn.possible_llamas()
    caravan = road.draw_caravan(possible, edit rng)
    return Journey { seed, road: drawn, stations, cords_each, winning_plan, possible, caravan }
  }
}

// Looks for a plan that counts each kind by itself, at stations that it can't get around.
fn find_plan(along: Road, stations: [Trail], cords_each: Size) -> List<Tally>? {
  var plan = List<Tally>()
  options = llama.kinds.map(kind => checkpoints(along, stations, kind))
  if complete_plan(edit plan, options, cords_each) { plan } else { none }
}

// Lists each set of cords that sees every llama of this kind once: one at the gate, or one on each
// side of a fork that's open to it.
fn checkpoints(along: Road, stations: [Trail], kind: Kind) -> List<List<Tally>> {
  var crossings: List<List<Trail>> = [[:gate]]
  for fork in Fork.all {
    crossings.push([fork.high, fork.low].filter(trail => along.is_open(trail, kind)))
  }

  crossings
    .filter(trails => trails.all(trail => stations.has(trail)))
    .map(trails => trails.map(trail => Tally { trail, group: kind.group() }))
}

// Adds one option for each kind that's left, or returns false and leaves the plan as it was.
// allow(deep-input): it goes one level deep for each of the nine kinds.
fn complete_plan(edit plan: List<Tally>, options: [List<List<Tally>>], cords_each: Size) -> Bool {
  claim terminates

  if options.is_empty() { return true }

  size = plan.size
  for option in options[0] {
    if option.any(tally => plan.count(other => other.trail == tally.trail) == cords_each) {
      continue
    }

    plan.extend(option)
    if complete_plan(edit plan, options[1..], cords_each) { return true }
    plan.truncate(size)
  }

  false
}
