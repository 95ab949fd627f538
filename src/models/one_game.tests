// Plays lines against a plain model of the games at one table, which is written from README.md and
// NOTES.md.
import random
import tasks
import ../game { PlayerId }
import ../hall { Shared }
import ../journey { Journey, Sort }
import ../llama { Group }
import ../road { Tally, Trail }
import ../timekeeper
import ./connections { arrive, reply_to, stay_silent, take_outbox }

with Shared = hall.new()

// A cord is its seat and its number there.
type Place = (Int, Int)

type Line =
  | join
  | join_at(Trail)
  | leave
  | cord(Place, Group)
  | ready
  | show(List<Place>)
  | pass
  | answer
  | again(Sort?, Size)
  | check(Tally?)
  | recap
  | call(Trail)
  | call_from_outside(Trail)
  | slip(Text)

type Stage = planning | asking | over

type Model {
  trip: Journey,
  seats: List<PlayerId?>,
  stage: Stage = :planning,
  groups: Map<Place, Group> = Map(),
  ready: Set<Int> = Set(),
  shown: Set<Place> = Set(),
  turn: Int = 0,
  calls: Map<PlayerId, Duration> = Map(),     // how long each called player has left, oldest first
  visitors: Map<PlayerId, PlayerId> = Map(),  // for each call from outside, who made it
  asked: Map<Int, Tally> = Map(),             // by number, with the latest last
  fates: Map<Int, Text> = Map(),              // what the table was told of each finished question
}

fn Model.places_at(self, seat: Int) -> List<Place> {
  List.filled_by(@trip.cords_each, i => (seat, i + 1))
}

fn Model.end_turn(edit self) {
  taken = List.filled_by(@seats.size, seat => seat).filter(seat => @seats[seat] is not none)
  @turn = taken.first_where(seat => seat > @turn) else taken.first() else @turn
}

fn Model.station_of(self, id: PlayerId) -> Trail {
  @trip.stations[@seats.find(id) else panic("the player is seated")]
}

// Returns false, and changes nothing, if that station can't be called.
fn Model.call(edit self, caller: PlayerId, station: Trail) -> Bool {
  called = @seats[@trip.stations.find(station) else return false] else return false
  if called == caller or @calls.has(called) { return false }
  @calls[called] = 60s
  if not @seats.has(caller) { @visitors[called] = caller }
  true
}

// Forgets any visitor who called this player, and returns them if they're still unseated.
fn Model.take_visitor(edit self, called: PlayerId) -> List<PlayerId> {
  visitor = @visitors.swap_remove(called) else return []
  if @seats.has(visitor) { [] } else { [visitor] }
}

// Returns false, and changes nothing, if the line is a mistake.
fn Model.apply(edit self, id: PlayerId, line: Line) -> Bool {
  seat = @seats.find(id) else {
    wanted = match line {
      :join => @seats.find(none) else return false
      :join_at(station) => @trip.stations.find(station) else return false
      :call_from_outside(station) => return @call(id, station)
      else => return false
    }

    if @seats[wanted] is not none { return false }
    if @stage == :asking and @seats.all(it => it is none) { @turn = wanted }
    @seats[wanted] = id
    return true
  }

  has_turn = @stage == :asking and @turn == seat
  match line {
    :join | :join_at(_) | :call_from_outside(_) | :slip(_) => return false
    :leave => {
      @seats[seat] = none
      @ready.swap_remove(seat)
      if has_turn { @end_turn() }
    }
    :cord(place, group) => {
      if @stage != :planning or not @places_at(seat).has(place) { return false }
      @groups[place] = group
      @ready.swap_remove(seat)
    }
    :ready => {
      if @stage != :planning or not @places_at(seat).all(it => @groups.has(it)) { return false }
      @ready.add(seat)
      if @ready.size == @seats.size { @stage = :asking }
    }
    :show(places) => {
      are_mine = places.all(it => it.0 == seat or @seats[it.0] is none)
      are_hidden = places.all(it => @groups.has(it) and not @shown.has(it))
      if not (has_turn and are_mine and are_hidden) { return false }
      @shown.extend(places)
      @end_turn()
    }
    :pass | :answer => {
      if not has_turn { return false }
      if line is :answer { @shown = Set() }
      @end_turn()
    }
    :check(_) => return @stage == :planning
    :recap => {}
    :again(sort, seed) => {
      if @stage != :over { return false }
      trip = Journey(@seats.size, seed, sort else @trip.sort)
      self = Model { trip, seats: @seats, calls: @calls, visitors: @visitors }
    }
    :call(station) => return @call(id, station)
  }

  true
}

fn Model.count(self, place: Place) -> Int {
  @trip.caravan.count(it => it.passes(@trip.stations[place.0]) and @groups[place].has(it.kind))
}

// A cord's row in what `look` shows to the player in this seat, with single spaces.
fn Model.row(self, viewer: Int, place: Place) -> Text {
  (seat, number) = place
  var words: List<Text> = ["{@trip.stations[seat]}{number}", @groups.get(place)?.label() else "-"]
  if @stage != :planning {
    words.push(if seat == viewer or @shown.has(place) { "{@count(place)}" } else { "?" })
    if @shown.has(place) { words.push("revealed") }
  }

  var notes = List<Text>()
  if seat == viewer { notes.push("you") }
  if @seats[seat] is none { notes.push("empty") }
  if @stage == :planning and @ready.has(seat) { notes.push("ready") }
  if number == 1 and not notes.is_empty() { words.push("({notes.join(", ")})") }
  words.join(" ")
}

fn Model.check_look(self, viewer: Int, text: Str) {
  for trail in Trail.all {
    expect text.contains("[{trail}]") == @trip.stations.has(trail)
  }

  // An audit's list takes seven lines, between the road and the cords.
  expect (text.lines()[10] == "The inspector's list:") == (@trip.sort is :audit)
  top = if @trip.sort is :audit { 17 } else { 10 }
  places = List.filled_by(@seats.size, seat => @places_at(seat)).join([])
  rows = text.lines()[top..].first_items(places.size).map(line => line.words().list().join(" "))
  expect rows == places.map(place => @row(viewer, place))

  expect text.contains("Your turn") == (@stage == :asking and @turn == viewer)
  expect text.contains("It's the {@trip.stations[@turn]}'s turn.")
    == (@stage == :asking and @turn != viewer)
}

fn Model.total(self, wanted: Tally) -> Int {
  @trip.caravan.count(it => it.passes(wanted.trail) and wanted.group.has(it.kind))
}

fn Model.open_question(self) -> Tally? { @asked.values().last() }

// Notes the strikes, the verdict and the question in the reply to a `ready` or an answer.
fn Model.listen(edit self, text: Str) {
  heard = text.lines()
  for i, line in heard {
    match line.words().list() {
      ["Question", word, "is", "struck", ..] => {
        @fates[word.to_int() else panic("not a number")] = "struck off"
      }
      ["Question", word, "of", ..] => {
        @asked[word.to_int() else panic("not a number")] = read_question(heard[i + 1])
      }
      ["The", _, "answers", _] => {
        points = heard[i + 1].words().list().last_items(2).join(" ")
        @fates[@asked.keys().last() else panic("nothing was asked")] = points.trim_suffix(".")
      }
      else => {}
    }
  }
}

fn read_question(line: Str) -> Tally {
  place = line.trim_suffix("?").words().last() else panic("not a question")
  trail = Trail.from_name(place.replace("caravan", "gate")) else panic("not a trail")
  verb = if trail == :gate { "were" } else { "went" }
  group = llama.groups.first_where(it => line.starts_with("  How many {it.phrase()} {verb} "))
    else panic("not a group")
  Tally { trail, group }
}

// Whether `look` shows this seat the count on a cord that counts just those llamas.
fn Model.can_read(self, viewer: Int, wanted: Tally) -> Bool {
  (@places_at(viewer) + @shown.keys()).any(place => {
    cord = Tally { trail: @trip.stations[place.0], group: @groups[place] }
    @trip.possible.all(animal => cord.includes(animal) == wanted.includes(animal))
  })
}

fn Model.recap(self, viewer: Int) -> Text {
  var text = "", points = 0
  for number in 1..=5 {
    fate = @fates.get(number) else continue
    is_struck = fate == "struck off"
    wanted = if is_struck { @trip.list[number - 1] } else { @asked[number] }
    is_secret = is_struck and @stage != :over and not @can_read(viewer, wanted)
    count = if is_secret { "?" } else { "{@total(wanted)}" }
    text.add("  {number}. {wanted.trail} {wanted.group.label()}: {count}, {fate}\n")
    if not is_struck { points += fate.cut(' ').0.to_int() else panic("not points") }
  }

  "{text}Points for answers: {points}.\n"
}

// A player's own cord may be named with its station or without.
fn Model.spell(self, id: PlayerId, line: Line, is_brief: Bool, is_right: Bool) -> Text {
  match line {
    :join => "join cusco"
    :join_at(station) => "join cusco {station}"
    :leave => "leave"
    :cord(place, group) => "cord {@name(id, place, is_brief)} {group.label()}"
    :ready => "ready"
    :show(places) => "reveal {places.map(place => @name(id, place, is_brief)).join(" ")}"
    :pass => "pass"
    :answer => "answer {if is_right and @open_question() is some(it) { @total(it) } else { 7 }}"
    :again(sort, seed) => "again {sort?.name else ""} {seed}"
    :check(some(wanted)) => "check {wanted.trail} {wanted.group.label()}"
    :check(none) => "check"
    :recap => "recap"
    :call(station) => "call {station}"
    :call_from_outside(station) => "call cusco {station}"
    :slip(text) => text
  }
}

fn Model.name(self, id: PlayerId, place: Place, is_brief: Bool) -> Text {
  (seat, number) = place
  if is_brief and @seats[seat] == id { "{number}" } else { "{@trip.stations[seat]}{number}" }
}

// In an audit, it takes most of the winning plan to get any questions asked.
fn Model.planned(self, place: Place) -> Group? {
  if @trip.sort is :audit { @trip.winning_plan[2 * place.0 + place.1 - 1].group } else { none }
}

// Half of the lines move the game on, so that it reaches its end. The rest may be anything.
fn Model.draw(self, edit rng: random.Rng) -> (PlayerId, Line) {
  group = llama.groups[rng.below(llama.groups.size)]
  if rng.below(2) == 0 {
    seat = if @stage == :asking { @turn } else { rng.below(@seats.size) }
    id = @seats[seat] else return (rng.below(@seats.size + 1), :join)
    unchosen = @places_at(seat).first_where(place => not @groups.has(place))
    return (
      id,
      match @stage {
        :planning => if unchosen is some(place) {
          :cord(place, @planned(place) else group)
        } else {
          :ready
        }
        :asking => if rng.below(4) == 0 { :answer } else { :show(@draw_places(seat, edit rng)) }
        :over => :again(Sort.all.get(rng.below(4)), rng.below(1000))
      },
    )
  }

  id = rng.below(@seats.size + 1)
  places = @draw_places(@seats.find(id) else 0, edit rng)
  station = Trail.all[rng.below(Trail.all.size)]

  // The model has just the one table, so it mustn't be cleared or replaced. Calls may empty it.
  is_another_seated = @seats.any(it => it is some(other) and other != id)
  line: Line = match rng.below(28) {
    0 => if is_another_seated { :leave } else { :join }
    1 => :join
    2 | 13 => :join_at(station)
    3 => :cord(places[0], group)
    4 | 5 => :ready
    6 | 7 | 8 => :pass
    9 => :answer
    10 => :again(Sort.all.get(rng.below(4)), rng.below(1000))
    11 if is_another_seated => {
      :slip(rng.choice(["new cusco 3", "join puno", "answer", "cord 1 pink"]) else "")
    }
    12 => if @seats.has(id) { :slip("new puno 4") } else { :slip("say hola") }
    14..=17 => :call(station)
    18 => :check(none)
    19 => :check(Tally { trail: station, group })
    20 => :recap
    21 => :call_from_outside(station)
    22..=24 => :call_from_outside(@trip.stations[rng.below(@seats.size)])
    else => :show(places)
  }

  (id, line)
}

// One or two cords, mostly at this seat. A number may be one that no cord has.
fn Model.draw_places(self, seat: Int, edit rng: random.Rng) -> List<Place> {
  List.filled_by(1 + rng.below(2), _ => {
    (if rng.below(3) == 0 { rng.below(@seats.size) } else { seat }, rng.below(@trip.cords_each + 2))
  })
}

fn take_outboxes(players: Size) -> List<Text> { List.filled_by(players, take_outbox) }

// Runs a line, and returns what each player is sent. It checks, and leaves out, the news that the
// line has answered a call.
fn Model.enter(edit self, id: PlayerId, line: Str, players: Size) -> List<Text> {
  reply = reply_to(id, line)
  var heard = take_outboxes(players)
  heard[id] = reply
  if not @calls.has(id) { return heard }
  @calls.retain((called, _) => called != id)
  news = "The {@station_of(id)} is here.\n"
  for player in @take_visitor(id) + @seats.filter_map(it => it) {
    expect heard[player].starts_with(news)
    heard[player] = heard[player].trim_prefix(news)
  }

  heard
}

// Lets time pass while nobody types, and checks that just the calls that have had 60 seconds end.
fn Model.pause(edit self, time: Duration, players: Size) {
  _ = tasks.all(
    () => tasks.sleep(time),
    () => tasks.each_index(players, id => stay_silent(id, time)),
  )
  var expected = List.filled(players, List<Text>())
  for id in @calls.keys() {
    @calls[id] -= time
    if @calls[id] > 0s { continue }
    station = @station_of(id)
    for visitor in @take_visitor(id) { expected[visitor].push("The {station} didn't answer.") }
    expect @apply(id, :leave)
    expected[id].append([
      "The {station} didn't answer.",
      "You leave the table.",
      "Type \"join cusco {station}\" to come back.",
    ])
    for other in @seats.filter_map(it => it) {
      expected[other].append([
        "The {station} didn't answer.",
        "The counter at the {station} leaves.",
      ])
    }
  }

  @calls.retain((_, left) => left > 0s)
  for player, text in take_outboxes(players) {
    news =
      text.lines().filter(it => not it.contains(" turn") and not it.starts_with("You may also"))
    expect news.join("\n") == expected[player].join("\n")
  }
}

// Returns how many games were finished.
fn play_against_model(counters: journey.PartySize, seed: u32, line_count: Size) -> Int {
  players = counters + 1
  for _ in 0..players { _ = take_outbox(arrive()) }
  _ = reply_to(0, "new cusco {counters} {seed}")

  var model = Model { trip: Journey(counters, seed), seats: List.filled(counters, none) }
  var rng = random.new(seed), finished = 0
  model.seats[0] = 0
  for _ in 0..line_count {
    // Some of these add up to just under 60 seconds, and some to just over.
    if rng.below(8) == 0 {
      model.pause([19.99s, 20.01s, 40.02s, 59.99s, 60.01s][rng.below(5)], players)
    }

    (id, line) = model.draw(edit rng)
    typed = model.spell(id, line, is_brief: rng.below(2) == 0, is_right: rng.below(2) == 0)
    heard = model.enter(id, typed, players)
    if model.apply(id, line) {
      expect heard.all(text => not text.starts_with("! "))
      is_private = line is :check(_) | :recap
      for player, text in heard {
        expect (text != "") == (player == id or (model.seats.has(player) and not is_private))
      }

      if line is :call_from_outside(station) {
        news = "A visitor calls the {station}, who has 60 seconds to press Enter.\n"
        expect heard.all(text => text == "" or text == news)
      }
    } else {
      expect heard[id].starts_with("! ") and heard[id].lines().size == 1
      expect heard.join("") == heard[id]
    }

    if line is :show(places) and not heard[id].starts_with("! ") {
      for place in places {
        cord = "{model.name(id, place, false)}, {model.groups[place].label()}"
        expect heard[id].contains(" reveals {cord}: {model.count(place)}\n")
      }
    }

    // The model doesn't know which questions the cords settle, or how many.
    if line is :ready | :answer { model.listen(heard[id]) }
    if line is :ready | :answer and heard[id].contains("Score: ") {
      model.stage = :over
      finished += 1
    }

    viewer = rng.below(counters)
    if model.seats[viewer] is some(player) {
      model.check_look(viewer, model.enter(player, "look", players)[player])
      expect model.enter(player, "recap", players)[player] == model.recap(viewer)
    }
  }

  expect not reply_to(0, "tables").contains("puno")
  finished
}

test "a table of any size agrees with the model" (counters: journey.PartySize, seed: u32) {
  _ = tasks.cancel_when(() => play_against_model(counters, seed, 200), timekeeper.run)
}

test "a table agrees with the model over several games" {
  counters = each(3..6)
  expect tasks.cancel_when(() => play_against_model(counters, 1, 1000), timekeeper.run) >= 3
}
