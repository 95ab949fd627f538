// A set of timers in shared state, each with a key and a value. All those in a set run for the same
// time, so they fall due in the order that they were started, and a queue keeps them sorted.
import shared_state { KeyQueue, Table, Tx, Visitor }
import tasks

pub data Timer<V> { deadline: MonotonicTime, value: V }
pub data Alarm<K> { key: K, deadline: MonotonicTime }

pub type Timers<K: Key + Copy + Owned, V: Copy + Owned> {
  length: Duration,
  bell: tasks.Notify,  // woken when one is started
  running: Table<K, Timer<V>> = Table(),
  alarms: KeyQueue<K> = KeyQueue(),  // those that haven't been silenced, soonest first
}

pub fn Timers.new<K: Key + Copy + Owned, V: Copy + Owned>(
  length: Duration,
  bell: tasks.Notify,
) -> Timers<K, V> {
  Timers { length, bell }
}

pub fn Timers.visit(edit self, edit visitor: Visitor) {
  @running.visit(edit visitor)
  @alarms.visit(edit visitor)
}

pub fn Timers.size(self) -> Size { @running.size() }
pub fn Timers.has(self, key: read K) -> Bool { @running.has(key) }
pub fn Timers.get(self, key: read K) -> read Timer<V>? { @running.get(key) }

pub fn Timers.next_alarm(self) -> Alarm<K>? {
  key = try @alarms.first()
  Alarm { deadline: @running.at(key).deadline, key }
}

pub fn Timers.start(edit self, edit tx: Tx, key: K, take value: V, now: MonotonicTime) {
  require not @has(key)

  @running.put(key, Timer { deadline: now + @length, value })
  @alarms.push_back(key)
  tx.wake_all(@bell)
}

// The timer stays, with its deadline, until it's stopped.
pub fn Timers.silence(edit self, key: read K) { @alarms.remove(key) }

// Does nothing if there's no such timer.
pub fn Timers.stop(edit self, key: read K) {
  @running.remove(key)
  @alarms.remove(key)
}
