import codec
import sha256
import ./arithmetic
import ./helpers

test "every road can be won, with the cords that its counters have" (
  counters: PartySize,
  seed: Seed,
) {
  journey = Journey(counters, seed)
  plan = journey.winning_plan
  expect Set.of(journey.stations).size == counters
  expect plan.all(tally => journey.stations.has(tally.trail))
  for station in journey.stations {
    expect 1 <= plan.count(tally => tally.trail == station) <= journey.cords_each
  }

  for kind in llama.kinds {
    wanted = Tally { trail: :gate, group: kind.group() }
    expect arithmetic.find_way(wanted, helpers.cords_for(plan), journey.possible) is not none
  }
}

test "a seed gives the same journey each time, and another seed gives another" {
  counters = each(3..6)
  expect Journey(counters, 7) == Journey(counters, 7)
  expect Journey(counters, 7).caravan != Journey(counters, 8).caravan
}

// The stations, the customs, and how many llamas take each trail.
fn outline(counters: PartySize, seed: Seed) -> Text {
  trip = Journey(counters, seed)
  customs = trip.road.customs.map(custom => "{custom.barred.label()} {custom.trail}")
  traffic = Trail.all.map(trail => trip.caravan.count(animal => animal.passes(trail)))
  "{trip.stations.map(station => "{station}").join(" ")}; no {customs.join(", ")}; {traffic}"
}

// Players pass seeds on, so a change that fails these tests breaks a rule. Don't just update them.
test outline {
  3, 0               => "gate river shrine; no maize ridge, brown bridge, white lake; [90, 29, 61, 27, 63, 69, 21]"
  4, 0               => "gate ridge shrine lake; no black river, brown bridge, maize shrine; [67, 51, 16, 24, 43, 22, 45]"
  5, 0               => "ridge river bridge ford shrine; no maize ridge, salt bridge, black lake; [87, 24, 63, 29, 58, 54, 33]"
  3, Int.max_value() => "gate ford shrine; no white river, black bridge, brown lake; [88, 57, 31, 21, 67, 64, 24]"
  4, Int.max_value() => "gate ridge shrine lake; no salt river, white bridge, black lake; [83, 53, 30, 26, 57, 51, 32]"
  5, Int.max_value() => "ridge river bridge shrine lake; no brown ridge, maize ford, white lake; [74, 23, 51, 51, 23, 53, 21]"
}

// Stands for all that the first 40 seeds deal, down to each llama's route.
fn fingerprint(counters: PartySize) -> Text {
  var dealt = ""
  for seed in 0..40 {
    dealt.add(outline(counters, seed))
    for animal in Journey(counters, seed).caravan {
      Llama { kind, first, second, third } = animal
      dealt.add("{kind.coat} {kind.load} {first} {second} {third}\n")
    }
  }

  codec.hex(sha256.sha256(dealt)[..8])
}

test fingerprint {
  3 => "05462d4baa0200ef"
  4 => "ec484cd39eda5374"
  5 => "62dd7e6a1defef54"
}

test "an audit has the plain game's road, stations and caravan" (counters: PartySize, seed: Seed) {
  (plain, audited) = (Journey(counters, seed), Journey(counters, seed, :audit))
  expect audited.road == plain.road and audited.stations == plain.stations
  expect audited.caravan == plain.caravan
}

// The same for the lists of their audits.
fn list_fingerprint(counters: PartySize) -> Text {
  var dealt = ""
  for seed in 0..40 {
    for wanted in Journey(counters, seed, :audit).list {
      dealt.add("{wanted.trail} {wanted.group.label()}\n")
    }
  }

  codec.hex(sha256.sha256(dealt)[..8])
}

test list_fingerprint {
  3 => "70a4f7dc383185a8"
  4 => "ff316209295f0454"
  5 => "0f82a756553d5aff"
}
