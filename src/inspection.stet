// What happens once the caravan has passed: the questions, the cords that are shown for each, and
// the marks. The game decides who may act.
import random
import ./arithmetic { Cord, Way, adds_up, settled_ways_add_up }
import ./inspector { Question, is_fair }
import ./journey { Journey }
import ./llama { Kind }
import ./road { Llama, Tally }

const max_points = 3  // for one question

pub const best_audit_score = inspector.question_count * max_points

// In a plain game, each kind of llama that the cords determine is worth a point too.
pub const best_score = inspector.question_count * max_points + llama.kinds.size

pub table Mark | points: Int {
  wrong        | 0
  unsupported  | 1
  roundabout   | 2
  perfect      | max_points
}

pub data Verdict { question: Question, given: Int, shown: List<Cord>, mark: Mark }

pub type Inspection {
  pub readonly journey: Frozen<Journey>,
  pub readonly cords: List<Cord>,
  pub readonly questions: List<Question>,
  pub readonly marks: List<Mark> = [],  // one for each question that has been answered
  pub readonly shown: List<Cord> = [],  // the cords that are out for the open question
}
  claim every question in @questions { is_fair(question, @cords, @journey.possible) }
  claim every cord in @shown { @cords.has(cord) }
  claim every method {
    identical(@journey, old @journey) and @cords == old @cords and @questions == old @questions
  }

// Every way that's listed for a question comes to its true answer, in the caravan that passed.
pub proof fn listed_ways_are_right(inspection: Inspection, i: Int, j: Int) {
  require 0 <= i < inspection.questions.size and 0 <= j < inspection.questions[i].ways.size
  claim adds_up(
    inspection.questions[i].ways[j],
    inspection.questions[i].wanted,
    inspection.journey.caravan,
  )

  settled_ways_add_up(
    inspection.questions[i].ways[j],
    inspection.questions[i].wanted,
    inspection.cords,
    inspection.journey.possible,
    inspection.journey.caravan,
  )
}

// Nobody has to guess: any caravan that keeps the customs, and leaves the same counts on the cords,
// has the same answer to each question.
pub proof fn cords_leave_one_answer(inspection: Inspection, i: Int, other: [Llama]) {
  require 0 <= i < inspection.questions.size
  require every animal in other { inspection.journey.road.allows(animal) }
  require every cord in inspection.cords { cord.tally.agrees(inspection.journey.caravan, other) }
  claim inspection.questions[i].wanted.agrees(inspection.journey.caravan, other)

  question = inspection.questions[i]
  trip = inspection.journey
  arithmetic.settled_counts_agree(
    question.ways[0],
    question.wanted,
    inspection.cords,
    trip.possible,
    trip.caravan,
    other,
  )
}

pub fn Inspection.new(take trip: Frozen<Journey>, take cords: List<Cord>) -> Inspection {
  questions = match trip.sort {
    :plain => {
      var rng = random.stream(trip.seed, 1)
      inspector.choose_questions(cords, trip.possible, edit rng)
    }
    :audit => inspector.listed_questions(trip.list, cords, trip.possible)
  }

  Inspection { journey: trip, cords, questions }
}

// What's asked gives nothing away, since it doesn't depend on the caravan.
pub proof fn questions_ignore_the_caravan(
  a: Frozen<Journey>,
  b: Frozen<Journey>,
  cords: List<Cord>,
) {
  require a.seed == b.seed and a.possible == b.possible and a.sort == b.sort and a.list == b.list
  claim if Inspection(a, cords) returns one and Inspection(b, cords) returns other {
    one.questions == other.questions
  }
}

// What a cord with this tally holds, or the true answer to a question.
pub fn Inspection.count(self, tally: Tally) -> Int {
  claim result == @journey.caravan.count(it => it.passes(tally.trail) and tally.group.has(it.kind))

  tally.count(@journey.caravan)
}

// A way with its numbers filled in: what each of its cords holds, and the count that it's for.
pub data Working { way: Way, counts: List<Int>, total: Int }

pub fn Inspection.work_out(self, way: Way, wanted: Tally) -> Working {
  claim result.way == way and result.total == @count(wanted)
  claim result.counts.size == way.terms.size
  claim every i, term in way.terms { result.counts[i] == @count(term.cord.tally) }

  Working { way, counts: way.terms.map(term => @count(term.cord.tally)), total: @count(wanted) }
}

// Returns none once the inspection is over.
pub fn Inspection.open_question(self) -> read Question? { @questions.get(@marks.size) }

// The number that players know a question by. In an audit, that's its place on the list.
pub fn Inspection.number_of(self, index: Int) -> Int {
  if @journey.sort is :plain {
    index + 1
  } else {
    @journey.number_on_list(@questions[index].wanted)
  }
}

// The highest of those numbers, counting an audit's questions that were struck off.
pub fn Inspection.last_number(self) -> Int {
  if @journey.sort is :plain { @questions.size } else { @journey.list.size }
}

pub fn Inspection.show(edit self, cords: [Cord]) {
  proved require every cord in cords { @cords.has(cord) }
  claim every cord: Cord {
    @shown.has(cord) == ((old @shown).has(cord) or cords.has(cord))
  }

  for cord in cords { @shown.push_unique(cord) }
}

// Marks an answer to the open question, and gives the shown cords back.
pub fn Inspection.answer(edit self, given: Int) -> Verdict {
  question = copy (@open_question() else panic("the game asks only while a question is open"))
  mark = @mark_for(question, given)
  @marks.push(mark)
  Verdict { question, given, shown: replace(edit @shown, []), mark }
}

fn Inspection.mark_for(self, question: Question, given: Int) -> Mark {
  claim (result == :wrong) == (given != @count(question.wanted))

  if given != @count(question.wanted) { return :wrong }
  if arithmetic.find_way(question.wanted, @shown, @journey.possible) is none { return :unsupported }
  if @shown.size > question.fewest_cords() { :roundabout } else { :perfect }
}

// How the cords give the number of this kind in the whole caravan, if they do.
pub fn Inspection.way_to_count(self, kind: Kind) -> Way? {
  claim if result is some(way) { adds_up(way, whole_caravan(kind), @journey.caravan) }
  claim if result is some(way) {
    every term in way.terms { @cords.has(term.cord) }
  }

  way = try arithmetic.find_way(whole_caravan(kind), @cords, @journey.possible)
  proof settled_ways_add_up(way, whole_caravan(kind), @cords, @journey.possible, @journey.caravan)
  way
}

pub fn whole_caravan(kind: Kind) -> Tally { Tally { trail: :gate, group: kind.group() } }

pub fn Inspection.points_for_answers(self) -> Int { @marks.sum(mark => mark.points) }

// A plain game's score.
pub data Score { answers: Int, kinds: Int }

pub fn Inspection.score(self) -> Score {
  Score {
    answers: @points_for_answers(),
    kinds: llama.kinds.count(kind => @way_to_count(kind) is not none),
  }
}
