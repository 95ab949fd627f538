// All that a seed decides: the road, where the counters stand, the caravan, and an audit's list.
import random
import ./audit { Audit, wins }
import ./llama { Kind }
import ./planner { find_plan, fits, is_census }
import ./road { Llama, Road, Tally, Trail }

pub type PartySize = Int where 3 <= it <= 5
pub type Seed = Int where it >= 0

// An audit's questions are posted before the cords are chosen.
pub type Sort = plain | audit

pub type Journey {
  pub readonly sort: Sort,
  pub readonly seed: Seed,
  pub readonly road: Road,
  pub readonly stations: List<Trail>,
  pub readonly cords_each: Size,
  pub readonly list: List<Tally>,          // An audit's questions. A plain game has none.
  pub readonly winning_plan: List<Tally>,  // Cords that would settle those, or the whole caravan.
  pub readonly possible: List<Llama>,
  pub readonly caravan: List<Llama>,
}
  // What the cords settle is worked out from `possible`, and what players are shown is `road`.
  claim every animal: Llama { @possible.has(animal) == @road.allows(animal) }
  claim every animal in @caravan { @possible.has(animal) }

  claim 3 <= @stations.size <= 5
  claim every j in 0..@stations.size {
    every i in 0..j { Int(@stations[i]) < Int(@stations[j]) }
  }
  claim @cords_each == if @sort is :audit { 2 } else if @stations.size == 3 { 4 } else { 3 }

  // Every game can be won.
  claim fits(@winning_plan, @stations, @cords_each)
  claim if @sort is :plain { is_census(@winning_plan, @road) and @list.is_empty() }
  claim if @sort is :audit { wins(@winning_plan, @list, @possible) }

// In a plain game, the plan's cords for a kind add up to that kind's number in any caravan that
// keeps the customs.
pub proof fn plan_determines_the_caravan(trip: Journey, caravan: [Llama], kind: Kind) {
  require trip.sort is :plain
  require every animal in caravan { trip.road.allows(animal) }
  claim trip.winning_plan.sum(tally => {
    if tally.group == kind.group() { caravan.count(animal => tally.includes(animal)) } else { 0 }
  }) == caravan.count(animal => animal.kind == kind)

  sum_by_rows_or_columns(
    trip.winning_plan,
    caravan,
    (tally, animal) => if tally.group == kind.group() and tally.includes(animal) { 1 } else { 0 },
    tally => if tally.group == kind.group() {
      caravan.count(animal => tally.includes(animal))
    } else {
      0
    },
    animal => if animal.kind == kind { 1 } else { 0 },
  )
}

// Draws roads until there's one that the party can win, and that it needs every counter for. It
// uses no clock or other port, so the same arguments give the same journey. An audit takes the
// plain game's road, stations and caravan.
pub fn Journey.new(counters: PartySize, seed: Seed, sort: Sort = :plain) -> Journey uses nothing {
  claim result.seed == seed and result.stations.size == counters and result.sort == sort

  cords_each = if counters == 3 { 4 } else { 3 }
  var rng = random.new(seed)
  loop {
    drawn = road.draw_road(edit rng)
    stations = rng.sample(Trail.all, counters).sorted_by(trail => Int(trail))
    winning_plan = find_plan(drawn, stations, cords_each) else continue
    has_idler = stations.any(idler => {
      find_plan(drawn, stations.filter(trail => trail != idler), cords_each) is not none
    })

    if has_idler { continue }

    possible = drawn.possible_llamas()
    caravan = road.draw_caravan(possible, edit rng)
    trip = Journey {
      sort: :plain,
      seed,
      road: drawn,
      stations,
      cords_each,
      list: [],
      winning_plan,
      possible,
      caravan,
    }

    return if sort is :audit { trip.audited() } else { trip }
  }
}

fn Journey.audited(take self) -> Journey {
  Audit { list, plan } = audit.draw(@stations, @possible, @seed)
  Journey { ..self, sort: :audit, cords_each: audit.cords_each, list, winning_plan: plan }
}

// An audit's list gives nothing away, since any other caravan would get the same one.
pub proof fn list_ignores_the_caravan(a: Journey, b: Journey) {
  require a.seed == b.seed and a.stations == b.stations and a.possible == b.possible
  claim if a.audited() returns one and b.audited() returns other { one.list == other.list }
}

pub fn Journey.number_on_list(self, wanted: Tally) -> Int {
  (@list.find(wanted) else panic("an audit keeps to its list")) + 1
}

// The same journey with another caravan, so that tests can compare what players are told of each.
pub fn Journey.with_caravan(self, take caravan: List<Llama>) -> Journey {
  require caravan.all(animal => @possible.has(animal))

  Journey { ..self, caravan }
}
