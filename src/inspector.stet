// Chooses what the inspector asks. The inspector sees what each cord totals, but not its count.
import random
import ./arithmetic { Cord, Way, settles }
import ./llama
import ./road { Llama, Tally, Trail }

pub const question_count = 5

// How many fair questions are weighed against each other. Listing the ways for each takes time.
const shortlist_size = 30

// The shortest of its ways comes first.
pub data Question { wanted: Tally, ways: List<Way> }

pub fn Question.fewest_cords(self) -> Int { @ways[0].terms.size }

// The cords settle the question, and none of them counted just those llamas.
pub spec fn is_fair(question: Question, cords: [Cord], possible: [Llama]) -> Bool {
  question.ways.size >= 1
    and (every way in question.ways { settles(way, question.wanted, cords, possible) })
    and (every cord in cords {
      any animal in possible {
        cord.tally.includes(animal) != question.wanted.includes(animal)
      }
    })
}

// Returns the questions, easiest first. There are fewer than `question_count` only if the cords
// settle no others.
pub fn choose_questions(cords: [Cord], possible: [Llama], edit rng: random.Rng) -> List<Question> {
  claim every question in result { is_fair(question, cords, possible) }

  var candidates = distinct_tallies(possible), shortlist = List<Question>()
  rng.shuffle(edit candidates)
  for wanted in candidates {
    invariant every question in shortlist { is_fair(question, cords, possible) }

    if shortlist.size == shortlist_size { break }
    if fair_question(wanted, cords, possible) is some(question) { shortlist.push(question) }
  }

  var chosen = List<Question>()
  while chosen.size < question_count {
    invariant every question in shortlist { is_fair(question, cords, possible) }
    invariant every question in chosen { is_fair(question, cords, possible) }

    best = shortlist.find_max_by(question => appeal(question, chosen)) else break
    chosen.push(shortlist.remove(best))
  }

  chosen.sorted_by(question => question.fewest_cords())
}

fn fair_question(wanted: Tally, cords: [Cord], possible: [Llama]) -> Question? {
  claim if result is some(question) { is_fair(question, cords, possible) }

  for cord in cords {
    if possible.all(animal => cord.tally.includes(animal) == wanted.includes(animal)) {
      return none
    }
  }

  ways = arithmetic.all_ways(wanted, cords, possible)
  if ways.is_empty() { none } else { Question { wanted, ways } }
}

// Customs make some tallies empty, and some the same as others. This leaves out the empty ones,
// and keeps the simplest wording of the rest: at the gate if it can be, and by the widest group.
fn distinct_tallies(possible: [Llama]) -> List<Tally> {
  var seen = Set<List<Bool>>(), tallies = List<Tally>()
  for trail in Trail.all {
    for group in llama.groups.reversed() {
      tally = Tally { trail, group }
      included = possible.map(animal => tally.includes(animal))
      if included.has(true) and seen.add(included) { tallies.push(tally) }
    }
  }

  tallies
}

// A good question is short, takes several counters, and has something that the earlier ones lack.
fn appeal(question: Question, earlier: [Question]) -> Int {
  terms = question.ways[0].terms
  used = earlier.flat_map(other => other.ways[0].terms.map(term => term.cord))
  merits = [
    terms.size <= 4,
    terms.any(term => term.cord.tally.trail != terms[0].cord.tally.trail),
    terms.any(term => term.weight < 0),
    terms.any(term => not used.has(term.cord)),
    terms.any(term => not used.any(cord => cord.tally.trail == term.cord.tally.trail)),
    not earlier.any(other => other.wanted.trail == question.wanted.trail),
    not earlier.any(other => other.wanted.group == question.wanted.group),
  ]

  merits.count(has_merit => has_merit)
}
