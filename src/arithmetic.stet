// Works out a count that nobody took from the cords that were knotted. None of this looks at the
// caravan, so a way that it finds works for every caravan that the road allows.
import ./road { Llama, Tally }

// A counter's cord. It hangs at its tally's trail, and is numbered from 1 there.
pub data Cord { number: Int, tally: Tally }
pub data Term { weight: Int, cord: Cord }

// Add up each cord's count times its weight, and divide by `divisor`. Most ways are plain sums
// and differences, but three cords that overlap in pairs, say, count each llama twice.
pub data Way { terms: List<Term>, divisor: Int }

pub fn Cord.name(self) -> Text { "{@tally.trail}{@number}" }

pub fn Way.names(self) -> List<Text> { @terms.map(term => term.cord.name()) }

pub fn Way.is_plain(self) -> Bool { @divisor == 1 and @terms.all(term => term.weight.abs() == 1) }

// The way uses only these cords, and counts each possible llama once if it's wanted and not at all
// if it isn't.
pub spec fn settles(way: Way, wanted: Tally, cords: [Cord], possible: [Llama]) -> Bool {
  way.divisor >= 1
    and (every term in way.terms { cords.has(term.cord) })
    and (every animal in possible {
      way.terms.sum(term => share(term, animal))
        == if wanted.includes(animal) { way.divisor } else { 0 }
    })
}

spec fn share(term: Term, animal: Llama) -> Int {
  if term.cord.tally.includes(animal) { term.weight } else { 0 }
}

// The way's arithmetic on what the cords hold comes to the wanted count, with no remainder.
pub spec fn adds_up(way: Way, wanted: Tally, caravan: [Llama]) -> Bool {
  way.terms.sum(term => term.weight * caravan.count(animal => term.cord.tally.includes(animal)))
    == way.divisor * caravan.count(animal => wanted.includes(animal))
}

pub proof fn settled_ways_add_up(
  way: Way,
  wanted: Tally,
  cords: [Cord],
  possible: [Llama],
  caravan: [Llama],
) {
  require settles(way, wanted, cords, possible)
  require every animal in caravan { possible.has(animal) }
  claim adds_up(way, wanted, caravan)

  prove every term in way.terms {
    caravan.sum(animal => share(term, animal))
      == term.weight * caravan.count(animal => term.cord.tally.includes(animal))
  } by {
    sum_of_weights(caravan, term.cord.tally, term.weight)
  }

  // Adding up the shares cord by cord gives the left side, and llama by llama gives the right.
  sum_of_weights(caravan, wanted, way.divisor)
  sum_by_rows_or_columns(
    way.terms,
    caravan,
    (term, animal) => share(term, animal),
    term => term.weight * caravan.count(animal => term.cord.tally.includes(animal)),
    animal => if wanted.includes(animal) { way.divisor } else { 0 },
  )
}

// Caravans that leave the same counts on the cords agree on whatever those cords settle.
pub proof fn settled_counts_agree(
  way: Way,
  wanted: Tally,
  cords: [Cord],
  possible: [Llama],
  one: [Llama],
  other: [Llama],
) {
  require settles(way, wanted, cords, possible)
  require every animal in one { possible.has(animal) }
  require every animal in other { possible.has(animal) }
  require every cord in cords { cord.tally.agrees(one, other) }
  claim wanted.agrees(one, other)

  settled_ways_add_up(way, wanted, cords, possible, one)
  settled_ways_add_up(way, wanted, cords, possible, other)
  prove way.terms.sum(term => term.weight * one.count(animal => term.cord.tally.includes(animal)))
    == way.terms.sum(term => term.weight * other.count(animal => term.cord.tally.includes(animal)))
}

proof fn sum_of_weights(caravan: [Llama], tally: Tally, weight: Int) {
  claim caravan.sum(animal => if tally.includes(animal) { weight } else { 0 })
    == weight * caravan.count(animal => tally.includes(animal))
}

fn check(way: Way, wanted: Tally, cords: [Cord], possible: [Llama]) -> Bool {
  claim result == settles(way, wanted, cords, possible)

  way.divisor >= 1 and way.terms.all(term => cords.has(term.cord)) and possible.all(animal => {
    total = way.terms.sum(term => if term.cord.tally.includes(animal) { term.weight } else { 0 })
    total == if wanted.includes(animal) { way.divisor } else { 0 }
  })
}

// Returns a way that needs every cord in it, or none if these cords don't settle the count.
pub fn find_way(wanted: Tally, cords: [Cord], possible: [Llama]) -> Way? {
  claim if result is some(way) { settles(way, wanted, cords, possible) }

  way = try eliminate(wanted, cords, possible)
  if not check(way, wanted, cords, possible) { panic("elimination is exact") }
  way
}

// Lists every way that has no cord to spare, with the shortest first.
pub fn all_ways(wanted: Tally, cords: [Cord], possible: [Llama]) -> List<Way> {
  claim every way in result { settles(way, wanted, cords, possible) }

  // Any other way lacks some cord of the one just found, so try without each in turn. The cords
  // that came before are then `kept`, which stops two searches from covering the same ground.
  var ways = List<Way>()
  var searches: List<Search> = [Search { dropped: [], kept: [] }]
  while searches.pop() is some(search) {
    way = find_way(wanted, cords.filter(cord => not search.dropped.has(cord)), possible)
      else continue
    var kept = copy search.kept
    for term in way.terms {
      if kept.has(term.cord) { continue }
      searches.push(Search { dropped: search.dropped + [term.cord], kept })
      kept.push(term.cord)
    }

    ways.push_unique(way)
  }

  ways.sorted_by(way => (way.terms.size, not way.is_plain()))
}

data Search { dropped: List<Cord>, kept: List<Cord> }

// A combination of tallies. `counts` is how often it counts each possible llama, and `weights` is
// how much of each tally went into it.
data Row { counts: List<Int>, weights: List<Int> }

// Gaussian elimination in whole numbers. The wanted tally comes last, and the cords settle it if
// they cancel it out.
fn eliminate(wanted: Tally, cords: [Cord], possible: [Llama]) -> Way? {
  var basis = List<(Int, Row)>()
  for i, cord in cords {
    row = reduce(Row(cord.tally, i, cords.size + 1, possible), basis)
    if row.counts.find_where(count => count != 0) is some(pivot) { basis.push((pivot, row)) }
  }

  rest = reduce(Row(wanted, cords.size, cords.size + 1, possible), basis)
  if rest.counts.any(count => count != 0) { return none }

  scale = rest.weights[cords.size]
  var terms = List<Term>()
  for i, cord in cords {
    if rest.weights[i] != 0 {
      terms.push(Term { weight: -scale.sign() * rest.weights[i], cord })
    }
  }

  terms.sort_by(term => term.weight < 0)
  Way { terms, divisor: scale.abs() }
}

fn Row.new(tally: Tally, position: Int, tally_count: Size, possible: [Llama]) -> Row {
  Row {
    counts: possible.map(animal => if tally.includes(animal) { 1 } else { 0 }),
    weights: List.filled_by(tally_count, i => if i == position { 1 } else { 0 }),
  }
}

fn reduce(take row: Row, basis: [(Int, Row)]) -> Row {
  for (pivot, other) in basis {
    if row.counts[pivot] != 0 { row.cancel(other, pivot) }
  }

  row
}

// Takes away enough of `other` to leave 0 at `pivot`. In lowest terms, the weights divide
// determinants of 0s and 1s, which stay below a million for a table's 15 cords.
fn Row.cancel(edit self, other: Row, pivot: Int) {
  mine = other.counts[pivot]
  theirs = @counts[pivot]
  for i, count in other.counts { @counts[i] = @counts[i] * mine - count * theirs }
  for i, weight in other.weights { @weights[i] = @weights[i] * mine - weight * theirs }

  var factor = 0
  for weight in @weights { factor = factor.gcd(weight) }
  if factor == 1 { return }
  for edit count in @counts { count /= factor }
  for edit weight in @weights { weight /= factor }
}

// Writes a way out, with an operand for each term, as in "gate1 - ridge2" or "(9 + 7 - 4) / 2".
pub fn Way.formula(self, operands: [Text]) -> Text {
  require operands.size == @terms.size

  var text = ""
  for i, term in @terms {
    if term.weight < 0 { text.add(" - ") } else if i > 0 { text.add(" + ") }
    if term.weight.abs() > 1 { text.add("{term.weight.abs()} * ") }
    text.add(operands[i])
  }

  if @divisor == 1 { text } else { "({text}) / {@divisor}" }
}
