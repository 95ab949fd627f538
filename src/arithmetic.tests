import random
import ./helpers { cords, dry_salt_road, open_road, tally }

fn solve(wanted: Str, knotted: Str, on: road.Road = open_road) -> Text? {
  way = try find_way(tally(wanted), cords(knotted), on.possible_llamas())
  way.formula(way.names())
}

expect solve("gate brown", "ridge brown, river brown") == "ridge1 + river1"
expect solve("river salt", "ridge salt, gate salt") == "gate1 - ridge1"
expect solve("ford all", "ridge all, river all, bridge all") == "ridge1 + river1 - bridge1"
expect solve("gate black", "gate all, lake all, gate brown, gate white") == "gate1 - gate2 - gate3"

expect solve("gate white", "gate brown/white, gate white/black, gate brown/black")
  == "(gate1 + gate2 - gate3) / 2"

expect solve("gate white/black", "gate all, gate brown/white, gate brown/black")
  == "2 * gate1 - gate2 - gate3"

expect solve("gate white/black", "gate brown, gate brown/white, gate brown/black")
  == "gate2 + gate3 - 2 * gate1"

// Two totals don't say how they overlap, and one fork says nothing of the next.
expect solve("gate brown salt", "gate brown, gate salt, gate all") is none
expect solve("gate brown", "ridge brown, ford brown") is none

// A custom is something that everyone knows, so a way may rely on it.
expect solve("gate salt", "ridge salt") is none
expect solve("gate salt", "ridge salt", dry_salt_road) == "ridge1"

test "the check refuses a wrong weight, a missing cord and a divisor of 0" {
  knotted = cords("gate salt, ridge salt")
  wanted = tally("river salt")
  possible = open_road.possible_llamas()
  terms = [Term { weight: 1, cord: knotted[0] }, Term { weight: -1, cord: knotted[1] }]
  expect check(Way { terms: copy terms[..], divisor: 1 }, wanted, knotted, possible)
  expect not check(Way { terms: copy terms[..1], divisor: 1 }, wanted, knotted, possible)
  expect not check(Way { terms: copy terms[..], divisor: 1 }, wanted, knotted[..1], possible)
  expect not check(Way { terms: [], divisor: 0 }, wanted, knotted, possible)
}

// The model: a tally is settled if it adds nothing to the cords' rank. This works modulo a prime
// that's larger than any determinant of these rows, so the rank is the true one.
fn rank(tallies: [Tally], possible: [Llama]) -> Int {
  prime = 1_000_000_007
  var rows = tallies.map(it => possible.map(animal => if it.includes(animal) { 1 } else { 0 }))
  var found = 0
  for column in 0..possible.size {
    top = rows.swap_remove(rows.find_where(row => row[column] != 0) else continue)
    found += 1
    for edit row in rows {
      lead = row[column]
      for i in 0..top.size {
        row[i] = (row[i] * top[column] - top[i] * lead).floor_mod(prime)
      }
    }
  }

  found
}

test "a way is found whenever there is one" (seed: u32) {
  var rng = random.new(seed)
  possible = road.draw_road(edit rng).possible_llamas()
  tallies = helpers.crowded_tallies(rng.between(0, 15), edit rng)
  wanted = helpers.crowded_tallies(1, edit rng)[0]
  is_settled = rank(tallies + [wanted], possible) == rank(tallies, possible)
  expect (find_way(wanted, helpers.cords_for(tallies), possible) is not none) == is_settled
}

test "every way is listed, shortest first" {
  knotted = cords("ridge all, river all, gate all, bridge all, lake wool")
  ways = all_ways(tally("ford all"), knotted, open_road.possible_llamas())
  expect ways.map(way => way.formula(way.names()))
    == ["gate1 - bridge1", "ridge1 + river1 - bridge1"]
}

test "the ways are just the sets of cords that settle a count with none to spare" (seed: u32) {
  var rng = random.new(seed)
  possible = road.draw_road(edit rng).possible_llamas()
  knotted = helpers.cords_for(helpers.crowded_tallies(6, edit rng))
  wanted = helpers.crowded_tallies(1, edit rng)[0]

  sets = List.filled_by(64, bits => knotted.filter(cord => {
    ((bits >> (knotted.find(cord) else panic("it's in the list"))) & 1) == 1
  }))

  enough = sets.filter(set => find_way(wanted, set, possible) is not none)
  least = enough.filter(set => {
    not enough.any(other => other.size < set.size and other.all(cord => set.has(cord)))
  })

  listed =
    all_ways(wanted, knotted, possible).map(way => way.terms.map(it => it.cord.name()).sorted())
  expect listed.sorted() == least.map(set => set.map(cord => cord.name()).sorted()).sorted()
}
