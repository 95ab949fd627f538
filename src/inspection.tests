import ./helpers { cords, tally }

// These cords settle one question, which is how many black llamas go by the bridge.
fn one_question() -> Inspection {
  Inspection(Frozen.of(Journey(3, 1)), cords("gate black, ford black, lake wool"))
}

fn mark_with(shown: [Int], error: Int) -> Mark {
  var inspection = one_question()
  inspection.show(shown.map(i => inspection.cords[i]))
  inspection.answer(inspection.count(tally("bridge black")) + error).mark
}

expect one_question().questions.map(question => question.wanted) == [tally("bridge black")]
expect mark_with([0, 1], 0) == :perfect
expect mark_with([1, 0, 1], 0) == :perfect
expect mark_with([0, 1, 2], 0) == :roundabout
expect mark_with([0, 2], 0) == :unsupported
expect mark_with([], 0) == :unsupported
expect mark_with([0, 1], each(-1, 1)) == :wrong

test "an answer closes the question, and the cords go back" {
  var inspection = one_question()
  inspection.show(cords("gate black"))
  expect inspection.answer(0).shown == [inspection.cords[0]]
  expect inspection.shown.is_empty() and inspection.open_question() is none
}

test "the score counts the marks, and the kinds that the cords determine" {
  // Salt never goes by the bridge here, so the ford sees all of it.
  knotted = cords("gate black, gate black wool, ford black salt, ford white wool")
  var inspection = Inspection(Frozen.of(Journey(3, 1)), knotted)
  _ = inspection.answer(inspection.count(inspection.questions[0].wanted))
  expect inspection.score() == Score { answers: 1, kinds: 3 }
  expect inspection.way_to_count(Kind { coat: :white, load: :wool }) is none
}

test "a party that follows the winning plan can get the best score" (
  counters: journey.PartySize,
  seed: u32,
) {
  trip = Journey(counters, seed)
  var inspection = Inspection(Frozen.of(trip), helpers.cords_for(trip.winning_plan))
  for question in copy inspection.questions {
    way = question.ways[0]
    inspection.show(way.terms.map(term => term.cord))
    total = way.terms.sum(term => term.weight * inspection.count(term.cord.tally))
    expect inspection.answer(total / way.divisor).mark == :perfect
  }

  expect inspection.score() == Score { answers: 15, kinds: 9 }
}
