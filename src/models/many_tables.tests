// Plays events against a plain model of when tables come and go. It has several tables, and no
// games.
import tasks
import ../game { PlayerId }
import ../hall { Shared }
import ../timekeeper
import ./connections { arrive, depart, reply_to, stay_silent }

with Shared = hall.new()

type Guest = Int where 0 <= it < 3
type Town = cusco | puno

table Span   | time: Duration {
  brief      | 210s
  just_under | 594s
  just_over  | 606s
}

type Event = start(Town) | join(Town) | leave | quit | disconnect | miss_a_call | wait(Span)

type Inn {
  ids: List<PlayerId>,  // by guest
  seated: Map<Guest, Town> = Map(),
  kept: Map<Town, MonotonicTime> = Map(),  // when each lost its last player
}

fn Inn.count_at(self, town: Town) -> Int { @seated.count((_, other) => other == town) }

fn Inn.unseat(edit self, guest: Guest, did_choose_to: Bool) {
  town = @seated.swap_remove(guest) else return
  if @count_at(town) == 0 and not did_choose_to { @kept[town] = Clock.monotonic() }
}

fn Inn.enter(edit self, guest: Guest, town: Town, line: Str, is_allowed: Bool) {
  is_seated = is_allowed and not @seated.has(guest)
  expect reply_to(@ids[guest], line).starts_with("! ") == not is_seated
  if not is_seated { return }
  @seated[guest] = town
  @kept.swap_remove(town)
}

fn Inn.apply(edit self, guest: Guest, event: Event) {
  id = @ids[guest]
  match event {
    :start(town) => @enter(guest, town, "new {town} 4 1", @count_at(town) == 0)
    :join(town) => @enter(guest, town, "join {town}", @count_at(town) > 0 or @kept.has(town))
    :leave => {
      _ = reply_to(id, "leave")
      @unseat(guest, did_choose_to: true)
    }
    :quit | :disconnect => {
      if event is :quit { _ = reply_to(id, "quit") }
      depart(id)
      depart(id)  // A cleanup may run twice.
      @ids[guest] = arrive()
      @unseat(guest, did_choose_to: event is :quit)
    }
    :miss_a_call => {
      town = @seated.get(guest) else return
      station = reply_to(id, "say hola")[1..].cut('>').0
      caller = arrive()
      for line in ["join {town}", "call {station}", "leave"] { _ = reply_to(caller, line) }
      stay_silent(id, 60.01s)
      @unseat(guest, did_choose_to: false)
    }
    :wait(span) => { expect tasks.sleep(span.time) is :woke }
  }

  @kept.retain((_, since) => Clock.monotonic() < since + 10m)
}

fn visit_inn(steps: [(Guest, Event)]) {
  var inn = Inn { ids: List.filled_by(3, _ => arrive()) }
  onlooker = arrive()
  for (guest, event) in steps {
    inn.apply(guest, event)
    listed = reply_to(onlooker, "tables").lines().filter(line => line.starts_with("  "))
    towns = Town.all.filter(town => inn.count_at(town) > 0 or inn.kept.has(town))
    expect listed.join("\n")
      == towns.map(town => "  {town}: {inn.count_at(town)} of 4 counters, planning").join("\n")
  }
}

test "a table goes only when it's left, replaced or empty for 10 minutes" (
  steps: List<(Guest, Event)>,
) {
  tasks.cancel_when(() => visit_inn(steps), timekeeper.run)
}
