// These tests read the text as a player would, and check it against the caravan by themselves.
import random
import ./helpers { planned_game }
import ./llama { Coat, Group, Load }
import ./road { Llama, Side }

// Some llamas on a trail, in the words that the server used for them.
data Described { trail: Text, words: Text }

fn Described.includes(self, animal: Llama) -> Bool {
  has_coat =
    @words.contains(animal.kind.coat.name) or not Coat.all.any(it => @words.contains(it.name))
  has_load =
    @words.contains(animal.kind.load.name) or not Load.all.any(it => @words.contains(it.name))
  route = [
    "caravan",
    "gate",
    if animal.first == :high { "ridge" } else { "river" },
    if animal.second == :high { "bridge" } else { "ford" },
    if animal.third == :high { "shrine" } else { "lake" },
  ]

  has_coat and has_load and route.has(@trail)
}

fn Described.count(self, caravan: [Llama]) -> Int { caravan.count(animal => @includes(animal)) }

// Reads the sentences that start this way, each of which ends with a trail's name.
fn sentences(text: Str, start: Str) -> List<Described> {
  text.lines().filter(line => line.starts_with("  {start} ")).map(line => {
    (words, trail) = line.trim_chars(ascii_set(".?")).cut_last(' ')
    Described { trail: trail else panic("it has several words"), words }
  })
}

// One llama of each kind on each route that the customs in the text leave it.
fn allowed_by(text: Str) -> List<Llama> {
  customs = sentences(text, "No")
  expect customs.size == 3
  helpers.open_road.possible_llamas().filter(animal => not customs.any(it => it.includes(animal)))
}

// Works out "gate1 - 2 * ford2" or "(9 + 7 - 4) / 2". Returns none if there's a remainder.
fn evaluate(formula: Str, read_cord: fn(Str) -> Int) -> Int? {
  (sum, divisor_text) = formula.cut_text(" / ")
  divisor = try (divisor_text else "1").to_int()
  terms = if divisor_text is none { sum } else { try (try sum.strip_prefix("(")).strip_suffix(")") }
  signed = terms.replace(" - ", " + -1 * ")
  var total = 0
  for term in signed.split_text(" + ") {
    var product = 1
    for factor in term.split_text(" * ") { product *= factor.to_int() else read_cord(factor) }
    total += product
  }

  if total % divisor == 0 { total / divisor } else { none }
}

// Checks a line such as "gate1 - ford4 = 31 - 20 = 11", and returns how many cords it uses.
fn check_sum(
  line: Str,
  wanted: Described,
  cords: Map<Text, Described>,
  caravan: [Llama],
  allowed: [Llama],
) -> Int {
  sides = line.trim().split_text(" = ").list()
  spaced = sides[0].replace("(", "( ").replace(")", " )")
  words = spaced.words().map(word => {
    if cords.get(word) is some(cord) { "{cord.count(caravan)}" } else { "{word}" }
  })

  expect sides[1] == words.join(" ").replace("( ", "(").replace(" )", ")")
  expect evaluate(sides[1], _ => panic("not one of our cords")) == wanted.count(caravan)
  expect sides.last() == "{wanted.count(caravan)}"

  // It isn't luck: the sum is right for any caravan that keeps the customs.
  for animal in allowed {
    counted = evaluate(
      sides[0],
      name => (cords.get(name) else panic("not one of our cords")).count([animal]),
    )
    expect counted == wanted.count([animal])
  }

  spaced.words().list().count(word => cords.has(word))
}

// Answers each question wrongly, checks every sum that's shown, and returns all of the text.
fn check_game(take trip: Journey, groups: [Group]) -> Text {
  caravan = copy trip.caravan
  var state = planned_game(trip, groups)
  for seat in 0..state.counters.size { state.get_ready(seat) }
  var cords = Map<Text, Described>()
  for i, group in groups {
    station = state.journey.stations[i / state.journey.cords_each]
    cords["{station}{i % state.journey.cords_each + 1}"] = Described {
      trail: "{station}",
      words: group.label(),
    }
  }

  var text = readiness(state, 0) + look(state, 0)
  allowed = allowed_by(text)
  while state.is_asking() {
    wanted = copy (sentences(text, "How many").last() else panic("a question was asked"))
    expect allowed.any(animal => wanted.includes(animal))

    seat = state.turn
    judged = state.answer(seat, 1000)
    reply = verdict(state, seat, judged)
    expect reply.contains("No, it was {wanted.count(caravan)}.")

    listed = reply.cut_text("\n\n").0.lines().filter(line => line.contains(" = "))
    sizes = listed.map(line => check_sum(line, wanted, cords, caravan, allowed))
    way_sizes = judged.question.ways.map(way => way.terms.size).sorted()
    expect sizes == way_sizes.first_items(6) and sizes[0] >= 2
    expect reply.contains(" more\n") == (way_sizes.size > 6)
    if way_sizes.size > 6 { expect reply.contains("  and {way_sizes.size - 6} more\n") }
    text.add(reply)
  }

  if state.journey.sort is :audit { return text }
  account =
    text.cut_text("The whole caravan had {caravan.size} llamas:\n").1 else panic("no account")
  rows = account.lines().first_items(9).map(row => row.trim().cut_text("  "))
  expect Set.of(rows.map(row => "{row.0}")).size == 9
  for (kind, rest) in rows {
    finding = (rest else panic("a row has two columns")).trim()
    wanted = Described { trail: "caravan", words: kind }
    if finding != "not determined (it was {wanted.count(caravan)})" {
      _ = check_sum(finding, wanted, cords, caravan, allowed)
    }
  }

  expect account.contains("0 for answers + {9 - account.count("not determined")} for kinds")
  text
}

test "every sum that's written out uses our cords, and gives the true count" (seed: u32) {
  var rng = random.new(seed)
  trip = Journey(3 + rng.below(3), seed)
  tallies = helpers.crowded_tallies(trip.stations.size * trip.cords_each, edit rng)
  _ = check_game(trip, tallies.map(tally => tally.group))
}

test "the plan that's shown after a game wins that road" (seed: u32) {
  trip = Journey(each(3..6), seed)
  idle = List.filled(trip.stations.size * trip.cords_each, llama.whole_herd)
  plan = check_game(trip, idle).cut_text("would have determined it all:\n").1 else panic("no plan")

  var groups = List<Group>()
  for seat, station in trip.stations {
    labels = plan.lines()[seat].trim().strip_prefix(station.name) else panic("not this station")
    groups.append(helpers.groups(labels))
    expect groups.size <= (seat + 1) * trip.cords_each
    groups.grow_to((seat + 1) * trip.cords_each, llama.whole_herd)
  }

  expect check_game(trip, groups).contains(" + 9 for kinds")
}

test "a game's sums may have weights and a divisor, and be too many to list" {
  labels = "maize, salt, wool/maize, all, salt/wool, salt/maize, salt, wool/maize, all, wool, wool, wool/maize"
  text = check_game(Journey(3, 1), helpers.groups(labels))
  expect text.contains("2 * ") and text.contains(") / ") and text.contains(" more\n")
}

test "an audit asks just what a check calls settled, and strikes off the rest" (seed: u32) {
  var rng = random.new(seed)
  trip = Journey(each(3..6), seed, :audit)

  // The winning plan, with up to three cords changed to a group that's on the list.
  var groups = trip.winning_plan.map(tally => tally.group)
  for _ in 0..rng.below(4) {
    groups[rng.below(groups.size)] = trip.list[rng.below(5)].group
  }

  planned = planned_game(trip, groups)
  posted = (look(planned, 0).cut_text("The inspector's list:\n").1 else panic("no list")).lines()
  var asked = List<Text>(), struck = List<Text>()
  for i, line in check(planned, none).lines() {
    finding = line.cut_text(": ").1 else panic("no finding")
    if finding == "settled" {
      asked.append(["Question {i + 1} of 5. The inspector asks:", "  {posted[i][5..]}"])
    } else {
      struck.push("Question {i + 1} is struck off: {finding}.")
    }
  }

  text = check_game(trip, groups)
  told = text.lines().filter(it => it.starts_with("Question ") or it.starts_with("  How many "))
  expect told.join("\n") == (struck + asked).join("\n")
  expect text.count(" (struck off)\n") == struck.size
  expect text.contains("would have settled all five") == not struck.is_empty()
  expect text.contains("\nScore: 0 of 15.\n") and not text.contains("kinds")
}
