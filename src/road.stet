// The mountain road, the caravan that walks it, and what can be counted along the way.
import random
import ./llama { Group, Kind }

// Every llama comes through the gate. Then the road splits in two and rejoins, three times.
pub type Trail = gate | ridge | river | bridge | ford | shrine | lake
pub type Side = high | low

pub table Fork | high: Trail | low: Trail {
  first        | :ridge      | :river
  second       | :bridge     | :ford
  third        | :shrine     | :lake
}

// A llama, with the side that it takes at each fork.
pub data Llama { kind: Kind, first: Side, second: Side, third: Side }

pub fn Llama.passes(self, trail: Trail) -> Bool {
  match trail {
    :gate => true
    :ridge => @first == :high
    :river => @first == :low
    :bridge => @second == :high
    :ford => @second == :low
    :shrine => @third == :high
    :lake => @third == :low
  }
}

// Something to count: the llamas of one group on one trail.
pub data Tally { trail: Trail, group: Group }

pub fn Tally.includes(self, animal: Llama) -> Bool {
  animal.passes(@trail) and @group.has(animal.kind)
}

pub fn Tally.count(self, caravan: [Llama]) -> Int {
  claim result == caravan.count(animal => animal.passes(@trail) and @group.has(animal.kind))

  caravan.count(animal => @includes(animal))
}

// The tally can't tell these caravans apart.
pub spec fn Tally.agrees(self, one: [Llama], other: [Llama]) -> Bool {
  one.count(animal => @includes(animal)) == other.count(animal => @includes(animal))
}

// Of any group, as many llamas take the two sides of a fork as came through the gate.
pub proof fn forks_lose_nobody(caravan: [Llama], fork: Fork, group: Group) {
  claim Tally { trail: fork.high, group }.count(caravan)
      + Tally { trail: fork.low, group }.count(caravan)
    == Tally { trail: :gate, group }.count(caravan)
  claim Tally { trail: :gate, group }.count(caravan)
    == caravan.count(animal => group.has(animal.kind))
}

// A rule that all the counters know: no llama of this group ever takes this trail.
pub data Custom { trail: Trail, barred: Group }
pub data Road { customs: List<Custom> }

// The llama's route breaks none of the customs.
pub spec fn Road.allows(self, animal: Llama) -> Bool {
  every custom in @customs {
    not (animal.passes(custom.trail) and custom.barred.has(animal.kind))
  }
}

pub fn Road.is_open(self, trail: Trail, kind: Kind) -> Bool {
  not @customs.any(custom => custom.trail == trail and custom.barred.has(kind))
}

// One llama for each kind and each route that the customs leave it. Whatever is true of each of
// these is true of every llama in every caravan.
pub fn Road.possible_llamas(self) -> List<Llama> {
  claim every animal: Llama { result.has(animal) == @allows(animal) }

  prove every animal: Llama { all_llamas.has(animal) } by { is_listed(animal) }
  all_llamas.filter(animal => {
    not @customs.any(custom => Tally { trail: custom.trail, group: custom.barred }.includes(animal))
  })
}

const all_llamas: List<Llama> = llama.kinds.flat_map(kind => {
  Side.all.flat_map(first => {
    Side.all.flat_map(second => Side.all.map(third => Llama { kind, first, second, third }))
  })
})

proof fn is_listed(animal: Llama) {
  claim all_llamas.has(animal)

  spec at = Int(animal.kind.coat) * 24
    + Int(animal.kind.load) * 8
    + Int(animal.first) * 4
    + Int(animal.second) * 2
    + Int(animal.third)
  prove all_llamas[at] == animal  // `at` is its place in the list.
}

// Bars one coat or load from one side of each fork, so every llama still has a way through.
pub fn draw_road(edit rng: random.Rng) -> Road {
  var traits = llama.Coat.all.map(coat => coat.group()) + llama.Load.all.map(load => load.group())
  rng.shuffle(edit traits)

  var customs = List<Custom>()
  for i, fork in Fork.all {
    trail = if rng.below(2) == 0 { fork.high } else { fork.low }
    customs.push(Custom { trail, barred: traits[i] })
  }

  Road { customs }
}

// Draws 3 to 14 llamas of each kind, which keeps the sums small enough to do in one's head.
pub fn draw_caravan(possible: [Llama], edit rng: random.Rng) -> List<Llama> {
  claim every animal in result { possible.has(animal) }

  var caravan = List<Llama>()
  for kind in llama.kinds {
    routes = possible.filter(animal => animal.kind == kind)

    // `below` gives the same numbers in every release of Stet, which isn't promised of `between`.
    for _ in 0..3 + rng.below(12) { caravan.push(routes[rng.below(routes.size)]) }
  }

  caravan
}
