import ./arithmetic
import ./helpers

test "every road can be won, with the cords that its counters have" (
  counters: PartySize,
  seed: Seed,
) {
  journey = Journey(counters, seed)
  plan = journey.winning_plan
  expect Set.of(journey.stations).size == counters
  expect plan.all(tally => journey.stations.has(tally.trail))
  for station in journey.stations {
    expect 1 <= plan.count(tally => tally.trail == station) <= journey.cords_each
  }

  for kind in llama.kinds {
    wanted = Tally { trail: :gate, group: kind.group() }
    expect arithmetic.find_way(wanted, helpers.cords_for(plan), journey.possible) is not none
  }
}

test "a seed gives the same journey each time, and another seed gives another" {
  counters = each(3..6)
  expect Journey(counters, 7) == Journey(counters, 7)
  expect Journey(counters, 7).caravan != Journey(counters, 8).caravan
}
