// Checks drawn audits against the rules for a list, by trying everything. It shares none of the
// shortcuts that drawing takes.
import ./helpers { tally }
import ./journey { Journey, PartySize, Seed }
import ./planner
import ./road { Custom, Road }

fn is_settled(wanted: Tally, plan: [Tally], possible: [Llama]) -> Bool {
  arithmetic.find_way(wanted, helpers.cords_for(plan), possible) is not none
}

// Whether adding and subtracting at most `terms` of the rows gives `rest`.
fn is_short_sum(rest: [Int], rows: [List<Int>], terms: Int) -> Bool {
  at = rest.find_where(count => count != 0) else return true
  if terms == 0 { return false }
  for i, row in rows {
    if row[at] == 0 { continue }  // Some row has to cancel this llama, and it may as well be next.
    others = rows[..i] + rows[i + 1..]
    for sign in [1, -1] {
      left = List.filled_by(rest.size, j => rest[j] - sign * row[j])
      if is_short_sum(left, others, terms - 1) { return true }
    }
  }

  false
}

// Tries every set of stations for each kind, and keeps each way of using the counters' cords.
fn can_one_kind_cords_settle(list: [Tally], stations: [Trail], possible: [Llama]) -> Bool {
  var usages: List<List<Int>> = [List.filled(stations.size, 0)]
  for kind in llama.kinds {
    routes = possible.filter(animal => animal.kind == kind)
    var next = Set<List<Int>>(), enough = List<Int>()
    for bits in 0..(1 << stations.size) {
      if enough.any(fewer => (bits & fewer) == fewer) { continue }
      var plan = List<Tally>()
      for i, trail in stations {
        if ((bits >> i) & 1) == 1 { plan.push(Tally { trail, group: kind.group() }) }
      }

      if not list.all(wanted => is_settled(wanted, plan, routes)) { continue }
      enough.push(bits)
      for usage in usages {
        more = List.filled_by(stations.size, i => usage[i] + ((bits >> i) & 1))
        if more.all(used => used <= 2) { next.add(more) }
      }
    }

    usages = next.keys()
    if usages.is_empty() { return false }
  }

  true
}

fn expect_sound(drawn: Audit, stations: [Trail], possible: [Llama]) {
  Audit { list, plan } = drawn
  asked = list.map(wanted => possible.map(animal => wanted.count([animal])))
  counted = plan.map(cord => possible.map(animal => cord.count([animal])))
  expect list.size == 5 and Set.of(asked).size == 5 and asked.all(row => row.has(1))
  expect not can_one_kind_cords_settle(list, stations, possible)

  expect plan.size == 2 * stations.size
  expect asked.all(row => not counted.has(row) and is_short_sum(row, counted, 4))
  sums = list.count(wanted => {
    arithmetic.all_ways(wanted, helpers.cords_for(plan), possible)
      .any(way => way.terms.all(term => term.weight > 0))
  })

  expect sums <= 3
  for station in stations {
    others = plan.filter(cord => cord.trail != station)
    expect others.size == plan.size - 2
    expect not list.all(wanted => is_settled(wanted, others, possible))
  }
}

test "the slow checks can tell an easy list, and a sum that's too long" {
  trip = Journey(3, 1)
  list: List<Tally> = [tally("gate white"), tally("bridge brown wool")]
  expect can_one_kind_cords_settle(list, trip.stations, trip.possible)
  expect not can_one_kind_cords_settle(list + [tally("gate black")], trip.stations, trip.possible)

  rows: List<List<Int>> = [[1, 1, 1], [0, 1, 0], [0, 0, 1]]
  expect is_short_sum([1, 0, 0], rows, 3) and not is_short_sum([1, 0, 0], rows, 2)
}

fn sound_list(counters: PartySize, seed: Seed) -> List<Tally> {
  trip = Journey(counters, seed, :audit)
  expect_sound(Audit { list: trip.list, plan: trip.winning_plan }, trip.stations, trip.possible)
  trip.list
}

test "the first 200 seeds and the last give sound lists, and most of them differ" {
  set_time_limit(120s)
  counters = each(3..6)
  seeds = List.filled_by(200, seed => seed) + [Int.max_value()]
  lists = seeds.map(seed => sound_list(counters, seed).map(wanted => "{wanted}").sorted())
  expect Set.of(lists).size >= 150
}

test "any seed gives a sound list" (counters: PartySize, seed: Seed) {
  _ = sound_list(counters, seed)
}

// Renaming the coats, loads, forks and sides turns any road into one of these two.
test "every shape of road that can be dealt has an audit" (seed: Seed) {
  set_time_limit(120s)
  barred = [tally("ridge brown"), tally("bridge white"), tally("shrine {each("black", "salt")}")]
  along = Road { customs: barred.map(it => Custom { trail: it.trail, barred: it.group }) }
  possible = along.possible_llamas()
  for bits in 0..128 {
    stations = Trail.all.filter(trail => ((bits >> Int(trail)) & 1) == 1)
    if 3 <= stations.size <= 5 and planner.find_plan(along, stations, 4) is not none {
      expect_sound(draw(stations, possible, seed), stations, possible)
    }
  }
}
