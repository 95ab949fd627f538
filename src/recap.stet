// The questions that a game has finished with, and its points so far, as one counter may see them.
part of game

// A question that's finished with, as one counter sees it. If it has no mark, it was struck off.
pub data Outcome { number: Int, wanted: Tally, count: Int?, mark: Mark? }

// The outcomes are in order of number, and the points are just those for answers.
pub data Recap { outcomes: List<Outcome>, points: Int }

pub fn Game.recap(self, seat: Int) -> Recap {
  require 0 <= seat < @counters.size
  claim if @inspection is none { result.outcomes.is_empty() }

  // Every count is true. Only a struck-off one is ever kept back, and only until the game ends.
  claim every it in result.outcomes {
    if it.count is some(count) {
      count == @journey.caravan.count(animal => it.wanted.includes(animal))
    } else {
      it.mark is none and @is_asking()
    }
  }

  // Each answered question is there once, with its verdict's mark. Any other was never to be asked.
  claim result.outcomes.count(it => it.mark is not none) == @marks().size
  claim if @inspection is some(current) {
    (every i, mark in current.marks {
      any it in result.outcomes { it.wanted == current.questions[i].wanted and it.mark == mark }
    })
      and every it in result.outcomes {
        if it.mark is some(mark) {
          any i in 0..current.marks.size {
            it.wanted == current.questions[i].wanted and mark == current.marks[i]
          }
        } else {
          every asked in current.questions { asked.wanted != it.wanted }
        }
      }
  }

  claim result.points == @marks().sum(mark => mark.points)

  current = @inspection else return Recap { outcomes: [], points: 0 }
  outcomes = answered(current) + @struck(seat, current.questions)
  Recap { outcomes: outcomes.sorted_by(it => it.number), points: current.points_for_answers() }
}

// This and `struck` are public only so that the proof in secrecy.stet can name them.
pub fn answered(current: Inspection) -> List<Outcome> {
  List.filled_by(current.marks.size, i => {
    wanted = current.questions[i].wanted
    Outcome {
      number: current.number_of(i),
      wanted,
      count: current.count(wanted),
      mark: current.marks[i],
    }
  })
}

pub fn Game.struck(self, seat: Int, asked: [Question]) -> List<Outcome> {
  inspector.struck_off(@journey.list, asked).map(wanted => Outcome {
    number: @journey.number_on_list(wanted),
    wanted,
    count: @struck_count(seat, wanted),
    mark: none,
  })
}

// No verdict tells a struck-off question's count, and it could give another answer away. So until
// the game ends, a counter gets it only from a cord that they can read.
fn Game.struck_count(self, seat: Int, wanted: Tally) -> Int? {
  require 0 <= seat < @counters.size
  claim if result is some(count) { count == @journey.caravan.count(it => wanted.includes(it)) }
  claim if @inspection is not none and not @is_asking() { result is not none }

  current = try @inspection
  if not @is_asking() { return current.count(wanted) }
  count_on_a_cord(wanted, @readings(seat, current.cords), @journey.possible)
}

fn count_on_a_cord(wanted: Tally, readings: [Reading], possible: [Llama]) -> Int? {
  reading = try readings.first_where(it => {
    it.count is not none and count_the_same(it.cord.tally, wanted, possible)
  })

  reading.count
}
