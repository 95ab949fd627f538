// Chooses what the inspector asks. The inspector sees what each cord totals, but not its count.
import random
import ./arithmetic { Cord, Way, settles }
import ./llama
import ./road { Llama, Tally, Trail }

pub const question_count = 5

// The shortest of its ways comes first.
pub data Question { wanted: Tally, ways: List<Way> }

pub fn Question.fewest_cords(self) -> Int { @ways[0].terms.size }

// The cords settle the question, and none of them counted just those llamas.
pub spec fn is_fair(question: Question, cords: [Cord], possible: [Llama]) -> Bool {
  question.ways.size >= 1
    and (every way in question.ways { settles(way, question.wanted, cords, possible) })
    and is_uncounted(question.wanted, cords, possible)
}

spec fn is_uncounted(wanted: Tally, cords: [Cord], possible: [Llama]) -> Bool {
  every cord in cords {
    any animal in possible { cord.tally.includes(animal) != wanted.includes(animal) }
  }
}

// The cords give this count in any caravan, though none of them holds it, and it needn't be 0.
pub spec fn is_askable(wanted: Tally, cords: [Cord], possible: [Llama]) -> Bool {
  (any animal in possible { wanted.includes(animal) })
    and is_uncounted(wanted, cords, possible)
    and (any way: Way { settles(way, wanted, cords, possible) })
}

// What some cords say of a count. The inspector can only ask for one that's `settled`.
pub type Finding = always_zero | counted_by(Cord) | settled | not_settled

// Returns the first finding that applies.
pub fn judge(wanted: Tally, cords: [Cord], possible: [Llama]) -> Finding {
  claim (result is :always_zero) == (every animal in possible { not wanted.includes(animal) })
  claim match result {
    :always_zero => true
    :counted_by(cord) => cords.has(cord)
      and every animal in possible { cord.tally.includes(animal) == wanted.includes(animal) }
    :settled => is_askable(wanted, cords, possible)
    :not_settled => is_uncounted(wanted, cords, possible)
  }

  if not possible.any(animal => wanted.includes(animal)) { return :always_zero }
  if cords.first_where(it => count_the_same(it.tally, wanted, possible)) is some(cord) {
    return :counted_by(cord)
  }

  if arithmetic.find_way(wanted, cords, possible) is none { :not_settled } else { :settled }
}

// An audit's questions are the listed counts that are `settled`, in order.
pub fn listed_questions(list: [Tally], cords: [Cord], possible: [Llama]) -> List<Question> {
  claim every question in result { is_fair(question, cords, possible) }
  claim result.map(question => question.wanted)
    == list.filter(wanted => judge(wanted, cords, possible) is :settled)

  var questions = List<Question>()
  for wanted in list {
    if judge(wanted, cords, possible) is :settled { questions.push(pose(wanted, cords, possible)) }
  }

  questions
}

pub fn struck_off(list: [Tally], questions: [Question]) -> List<Tally> {
  list.filter(wanted => not questions.any(asked => asked.wanted == wanted))
}

fn pose(wanted: Tally, cords: [Cord], possible: [Llama]) -> Question {
  claim result.wanted == wanted
  claim if is_uncounted(wanted, cords, possible) { is_fair(result, cords, possible) }

  ways = arithmetic.all_ways(wanted, cords, possible)
  if ways.is_empty() { panic("a count that's settled has a way") }
  Question { wanted, ways }
}

// Returns a plain game's questions, easiest first. There are fewer than `question_count` only if
// the cords settle no others.
pub fn choose_questions(cords: [Cord], possible: [Llama], edit rng: random.Rng) -> List<Question> {
  claim every question in result { is_fair(question, cords, possible) }

  var leads = List<Lead>()
  for wanted in distinct_tallies(possible) {
    if cords.any(cord => count_the_same(cord.tally, wanted, possible)) { continue }
    way = arithmetic.find_way(wanted, cords, possible) else continue
    leads.push(Lead { wanted, way })
  }

  rng.shuffle(edit leads)
  var chosen = List<Question>()
  while chosen.size < question_count {
    invariant every lead in leads { is_uncounted(lead.wanted, cords, possible) }

    best = leads.remove(leads.find_max_by(lead => appeal(lead, chosen)) else break)
    chosen.push(pose(best.wanted, cords, possible))
  }

  chosen.sorted_by(question => question.fewest_cords())
}

// Something that could be asked, with one way to answer it. Listing every way is slow when many
// cords overlap, so that waits until a lead is chosen.
data Lead { wanted: Tally, way: Way }

pub fn count_the_same(a: Tally, b: Tally, possible: [Llama]) -> Bool {
  possible.all(animal => a.includes(animal) == b.includes(animal))
}

// Customs make some tallies empty, and some the same as others. This leaves out the empty ones,
// and keeps the simplest wording of the rest: at the gate if it can be, and in the fewest words.
pub fn distinct_tallies(possible: [Llama]) -> List<Tally> {
  var seen = Set<List<Bool>>(), tallies = List<Tally>()
  groups = llama.groups.sorted_by(group => group.phrase().words().count())
  for trail in Trail.all {
    for group in groups {
      tally = Tally { trail, group }
      included = possible.map(animal => tally.includes(animal))
      if included.has(true) and seen.add(included) { tallies.push(tally) }
    }
  }

  tallies
}

// A good question is short, takes several counters, and has something that the earlier ones lack.
fn appeal(lead: Lead, earlier: [Question]) -> Int {
  terms = lead.way.terms
  used = earlier.flat_map(other => other.ways[0].terms.map(term => term.cord))
  merits = [
    terms.size <= 4,
    terms.any(term => term.cord.tally.trail != terms[0].cord.tally.trail),
    terms.any(term => term.weight < 0),
    terms.any(term => not used.has(term.cord)),
    terms.any(term => not used.any(cord => cord.tally.trail == term.cord.tally.trail)),
    not earlier.any(other => other.wanted.trail == lead.wanted.trail),
    not earlier.any(other => other.wanted.group == lead.wanted.group),
  ]

  merits.count(has_merit => has_merit)
}
