// Draws an audit's list of questions, with a plan that wins it. Nothing here sees the caravan.
import random
import ./arithmetic { Cord }
import ./inspector { is_askable, judge, question_count }
import ./llama
import ./planner { fits }
import ./road { Llama, Tally, Trail }

pub const cords_each = 2
const max_terms = 4        // in one of the plan's answers
const min_differences = 2  // among its five answers

// A plan's cords share this many groups, since unrelated ones seldom add up to anything.
const groups_in_plan = 4

// The plan has `cords_each` tallies for each station, in order along the road.
pub data Audit { list: List<Tally>, plan: List<Tally> }

// There are five questions, and the plan's cords settle each without counting it directly.
pub spec fn wins(plan: [Tally], list: [Tally], possible: [Llama]) -> Bool {
  list.size == 5 and any cords: List<Cord> {
    cords.map(cord => cord.tally) == plan
      and every wanted in list { is_askable(wanted, cords, possible) }
  }
}

// Draws a plan and five of the counts that it settles, until they make a hard enough audit. That
// takes about a millisecond. A change to what's drawn changes the lists that players' seeds deal.
pub fn draw(stations: [Trail], possible: [Llama], seed: Int) -> Audit {
  proved require every trail: Trail { stations.count(it => it == trail) <= 1 }
  claim fits(result.plan, stations, cords_each) and wins(result.plan, result.list, possible)

  // The generator that dealt the road won't do, since its state depends on the caravan's size.
  var rng = random.stream(seed, 2)
  askable = Map.of(inspector.distinct_tallies(possible), tally => (digits(tally, possible), tally))
  loop {
    plan = draw_plan(stations, edit rng)
    counted = plan.map(tally => digits(tally, possible))
    wastes_a_cord = counted.has(0) or Set.of(counted).size < counted.size
    if wastes_a_cord { continue }

    list = rng.sample(short_sums(counted, askable), question_count)
    if list.size < question_count or not is_hard(list, cords_of(plan), possible) { continue }
    if not check(plan, list, possible) { panic("a sum of digits is exact") }
    return Audit { list, plan }
  }
}

fn check(plan: [Tally], list: [Tally], possible: [Llama]) -> Bool {
  claim if result { wins(plan, list, possible) }

  cords = cords_of(plan)
  list.size == question_count and list.all(wanted => judge(wanted, cords, possible) is :settled)
}

fn draw_plan(stations: [Trail], edit rng: random.Rng) -> List<Tally> {
  claim every tally in result { stations.has(tally.trail) }
  claim every place: Trail {
    result.count(tally => tally.trail == place) <= cords_each * stations.count(it => it == place)
  }

  groups = rng.sample(llama.groups, groups_in_plan)
  var plan = List<Tally>()
  for trail in stations {
    plan.append(rng.sample(groups, cords_each).map(group => Tally { trail, group }))
  }

  plan
}

fn cords_of(plan: [Tally]) -> List<Cord> {
  claim result.map(cord => cord.tally) == plan

  List.filled_by(plan.size, i => Cord { number: i % cords_each + 1, tally: plan[i] })
}

// A number with an octal digit for each possible llama, which is 1 if the tally includes it. Four
// cords can't carry into the next digit, so they add up to a tally just if their numbers do. Three
// customs leave at most 40 llamas possible, and 42 would fit.
fn digits(tally: Tally, possible: [Llama]) -> i128 {
  var number: i128 = 0
  for animal in possible {
    number = number * 8 + if tally.includes(animal) { 1 } else { 0 }
  }

  number
}

// The counts that no cord holds, but that come of adding and subtracting a few.
fn short_sums(counted: [i128], askable: Map<i128, Tally>) -> List<Tally> {
  var sums: List<(i128, Int)> = [(0, 0)]  // each with its number of terms
  for cord in counted {
    for i in 0..sums.size {
      (total, terms) = sums[i]
      if terms < max_terms {
        sums.extend([(total + cord, terms + 1), (total - cord, terms + 1)])
      }
    }
  }

  var found = List<Tally>()
  for (total, _) in sums {
    if askable.get(total) is some(wanted) and not counted.has(total) { found.push_unique(wanted) }
  }

  found
}

fn is_hard(list: [Tally], cords: [Cord], possible: [Llama]) -> Bool {
  min_cords_of_one_kind(list, possible) > cords.size
    and cords.chunks(cords_each).all(own => {
      others = cords.filter(cord => not own.has(cord))
      list.any(wanted => judge(wanted, others, possible) is :not_settled)
    })
    and list.count(wanted => needs_difference(wanted, cords, possible)) >= min_differences
}

// A plan with one kind on each cord needs at least this many to settle the list. Such a cord says
// nothing of other kinds, so a kind takes one if it's asked about, and two if the questions ask
// about different sets of its routes.
fn min_cords_of_one_kind(list: [Tally], possible: [Llama]) -> Int {
  llama.kinds.sum(kind => {
    routes = possible.filter(animal => animal.kind == kind)
    asked = list.map(wanted => digits(wanted, routes)).filter(number => number != 0)
    min(Set.of(asked).size, 2)
  })
}

fn needs_difference(wanted: Tally, cords: [Cord], possible: [Llama]) -> Bool {
  arithmetic.all_ways(wanted, cords, possible).all(way => way.terms.any(term => term.weight < 0))
}
