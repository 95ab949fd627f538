import ./helpers { tally }

test "a tally counts the matching llamas on its own trail" {
  caravan = [
    Llama { kind: Kind { coat: :brown, load: :salt }, first: :high, second: :low, third: :low },
    Llama { kind: Kind { coat: :brown, load: :wool }, first: :low, second: :low, third: :high },
    Llama { kind: Kind { coat: :white, load: :salt }, first: :high, second: :high, third: :low },
  ]

  expect Trail.all.map(trail => tally("{trail} all").count(caravan)) == [3, 2, 1, 1, 2, 1, 2]
  expect Trail.all.map(trail => tally("{trail} brown").count(caravan)) == [2, 1, 1, 0, 2, 1, 1]
  expect tally("lake white salt").count(caravan) == 1
  expect tally("gate maize").count(caravan) == 0
}

test "a llama is possible just when it breaks no custom" (seed: u32, animal: Llama) {
  var rng = random.new(seed)
  road = draw_road(edit rng)
  breaks_one = road.customs.any(it => animal.passes(it.trail) and it.barred.has(animal.kind))
  expect road.possible_llamas().has(animal) == not breaks_one
}

test "a caravan has every kind, and keeps the customs" (seed: u32) {
  var rng = random.new(seed)
  road = draw_road(edit rng)
  caravan = draw_caravan(road.possible_llamas(), edit rng)
  for kind in llama.kinds {
    expect 3 <= caravan.count(animal => animal.kind == kind) <= 14
  }

  for custom in road.customs {
    expect Tally { trail: custom.trail, group: custom.barred }.count(caravan) == 0
  }
}
