import ./helpers { cords, dry_salt_road, open_road, tally }

fn asked(knotted: Str, on: road.Road = open_road) -> List<Tally> {
  var rng = random.new(1)
  choose_questions(cords(knotted), on.possible_llamas(), edit rng).map(question => question.wanted)
}

expect asked("gate brown, ridge brown") == [tally("river brown")]

// Cords that don't combine leave the inspector nothing to ask.
expect asked("gate brown salt, ridge white wool, ford black") == []

// All the salt takes the ridge, so it was counted directly, and the river's 0 needs no cord.
expect asked("ridge salt", dry_salt_road) == []

// Only wool and maize take the river, and there's no need to say so.
expect asked("gate brown, ridge brown", dry_salt_road) == [tally("river brown")]

// No salt takes the river, so a question about it doesn't name salt.
expect asked("gate salt/wool, ridge salt/wool", dry_salt_road) == [tally("river wool")]

test "given the choice, the inspector asks what takes two counters" {
  questions =
    asked("gate brown, gate white, gate black, gate salt, ridge brown, bridge white, shrine salt")
  expect questions.size == 5
  for text in ["river brown", "ford white", "lake salt"] { expect questions.has(tally(text)) }
}

test "questions differ, and each takes at least two cords" (seed: u32) {
  var rng = random.new(seed)
  possible = road.draw_road(edit rng).possible_llamas()
  knotted = helpers.cords_for(helpers.crowded_tallies(6, edit rng))
  questions = choose_questions(knotted, possible, edit rng)
  expect questions.size <= 5
  expect questions.all(question => question.fewest_cords() >= 2)
  expect Set.of(questions.map(question => question.wanted)).size == questions.size
}

// Each of these three cords overlaps the others, so every answer needs a division.
expect asked("gate brown/white, gate white/black, gate brown/black").size == 4

test "the inspector asks five questions, or all that the cords settle" (seed: u32) {
  var rng = random.new(seed)
  possible = road.draw_road(edit rng).possible_llamas()
  knotted = helpers.cords_for(helpers.crowded_tallies(2 + rng.below(6), edit rng))
  counted = knotted.map(cord => possible.filter(animal => cord.tally.includes(animal)))

  var askable = Set<List<Llama>>()
  for trail in Trail.all {
    for group in llama.groups {
      wanted = Tally { trail, group }
      animals = possible.filter(animal => wanted.includes(animal))
      if animals.is_empty() or counted.has(animals) { continue }
      if arithmetic.find_way(wanted, knotted, possible) is not none { askable.add(animals) }
    }
  }

  expect choose_questions(knotted, possible, edit rng).size == min(askable.size, 5)
}

// A count that has to be 0 is called that, even if a cord counts it.
expect judge(tally("river salt"), cords("river salt"), dry_salt_road.possible_llamas())
  == :always_zero

// A way that needs a division still settles a count.
expect judge(
  tally("gate white"),
  cords("gate brown/white, gate white/black, gate brown/black"),
  open_road.possible_llamas(),
) == :settled
