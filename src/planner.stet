// Finds cords that would determine the whole caravan, which shows that a road can be won.
import ./llama { Kind }
import ./road { Fork, Llama, Road, Tally, Trail }

// Every cord of the plan hangs at a station, and no counter needs more cords than they have.
pub spec fn fits(plan: [Tally], stations: [Trail], cords_each: Int) -> Bool {
  (every tally in plan { stations.has(tally.trail) })
    and (every trail: Trail { plan.count(tally => tally.trail == trail) <= cords_each })
}

// Each cord totals one kind, and each llama that the road allows is counted on just one cord.
pub spec fn is_census(plan: [Tally], along: Road) -> Bool {
  (every tally in plan { is_of_one_kind(tally) })
    and (every animal: Llama {
      if along.allows(animal) { times_counted(plan, animal) == 1 }
    })
}

spec fn is_of_one_kind(tally: Tally) -> Bool {
  any kind: Kind { tally.group == kind.group() }
}

spec fn times_counted(plan: [Tally], animal: Llama) -> Int {
  plan.count(tally => tally.includes(animal))
}

// Looks for a plan that counts each kind by itself, at stations that it can't get around.
pub fn find_plan(along: Road, stations: [Trail], cords_each: Size) -> List<Tally>? {
  claim if result is some(plan) { fits(plan, stations, cords_each) and is_census(plan, along) }

  var plan = List<Tally>()
  needs = llama.kinds.map(kind => Need { kind, options: checkpoints(along, stations, kind) })
  if complete_plan(edit plan, needs, cords_each, proof_only(along), proof_only(copy stations)) {
    plan
  } else {
    none
  }
}

// A kind that a plan has to count, and the sets of cords that would each do it.
data Need { kind: Kind, options: List<List<Tally>> }

// These cords hang at different stations, and between them count each llama of this kind once.
spec fn is_checkpoint(option: [Tally], along: Road, stations: [Trail], kind: Kind) -> Bool {
  fits(option, stations, 1)
    and (every tally in option { tally.group == kind.group() })
    and (every animal: Llama {
      if along.allows(animal) {
        times_counted(option, animal) == if animal.kind == kind { 1 } else { 0 }
      }
    })
}

// Lists each set of cords that sees every llama of this kind once: one at the gate, or one on each
// side of a fork that's open to it.
fn checkpoints(along: Road, stations: [Trail], kind: Kind) -> List<List<Tally>> {
  claim every option in result { is_checkpoint(option, along, stations, kind) }

  var crossings: List<List<Trail>> = [[:gate]]
  for fork in Fork.all {
    invariant every trails in crossings { is_crossing(trails, along, kind) }

    crossings.push([fork.high, fork.low].filter(trail => along.is_open(trail, kind)))
  }

  crossings
    .filter(trails => trails.all(trail => stations.has(trail)))
    .map(trails => trails.map(trail => Tally { trail, group: kind.group() }))
}

// Each llama of this kind takes just one of these trails.
spec fn is_crossing(trails: [Trail], along: Road, kind: Kind) -> Bool {
  (every trail: Trail { trails.count(other => other == trail) <= 1 })
    and (every animal: Llama {
      if along.allows(animal) and animal.kind == kind {
        trails.count(trail => animal.passes(trail)) == 1
      }
    })
}

// Adds one option for each kind that's left, or returns false and leaves the plan as it was.
// allow(deep-input): it goes one level deep for each of the nine kinds.
fn complete_plan(
  edit plan: List<Tally>,
  needs: [Need],
  cords_each: Size,
  along: ProofOnly<Road>,
  stations: ProofOnly<List<Trail>>,
) -> Bool {
  proved require every need in needs {
    every option in need.options { is_checkpoint(option, along, stations, need.kind) }
  }

  proved require fits(plan, stations, cords_each) and every tally in plan { is_of_one_kind(tally) }
  claim terminates
  claim result or plan == old plan
  claim fits(plan, stations, cords_each) and every tally in plan { is_of_one_kind(tally) }
  claim every animal: Llama {
    if result and along.allows(animal) {
      times_counted(plan, animal)
        == times_counted(old plan, animal) + needs.count(need => need.kind == animal.kind)
    }
  }

  if needs.is_empty() { return true }

  size = plan.size
  for option in needs[0].options {
    invariant plan == old plan

    if option.any(tally => plan.count(other => other.trail == tally.trail) == cords_each) {
      continue
    }

    plan.extend(option)
    if complete_plan(edit plan, needs[1..], cords_each, along, stations) { return true }
    plan.truncate(size)
  }

  false
}
