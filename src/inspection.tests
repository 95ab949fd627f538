import ./helpers { cords, tally }

// These cords settle one question, which is how many black llamas go by the bridge.
fn one_question() -> Inspection {
  Inspection(Frozen.of(Journey(3, 1)), cords("gate black, ford black, lake wool"))
}

fn mark_with(shown: [Int], error: Int) -> Mark {
  var inspection = one_question()
  inspection.show(shown.map(i => inspection.cords[i]))
  inspection.answer(inspection.count(tally("bridge black")) + error).mark
}

expect one_question().questions.map(question => question.wanted) == [tally("bridge black")]
expect mark_with([0, 1], 0) == :perfect
expect mark_with([1, 0, 1], 0) == :perfect
expect mark_with([0, 1, 2], 0) == :roundabout
expect mark_with([0, 2], 0) == :unsupported
expect mark_with([], 0) == :unsupported
expect mark_with([0, 1], each(-1, 1)) == :wrong

test "an answer closes the question, and the cords go back" {
  var inspection = one_question()
  inspection.show(cords("gate black"))
  expect inspection.answer(0).shown == [inspection.cords[0]]
  expect inspection.shown.is_empty() and inspection.open_question() is none
}
