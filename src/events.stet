// One master's queue of events. Other modules can't write its fields.
import ./points { Class, Point }

// Events are numbered in the order that they happened.
pub type EventId = Int

pub data Change { class: Class, point: Point, time: Moment }
pub data Event { id: EventId, change: Change }

// Whether an event has been lost. `announced` means that every loss so far came before the last
// fragment that the master was asked to confirm, so that fragment told of them.
pub type Overflow = clear | unannounced | announced

// Every change to the shared state copies the queues that it touches. So all but the newest few
// events are in a list that the copies share.
const max_newer = 64

pub type EventQueue {
  pub readonly capacity: Size,  // for each class
  pub readonly overflow: Overflow = :clear,
  older: Frozen<List<Event>> = Frozen.of([]),
  newer: List<Event> = [],
  counts: [Size; 3] = [0; 3],  // for each class
  next_id: EventId = 0,
}
  claim every class: Class {
    @counts[Int(class)] == count_in(class, @older[..] + @newer) and @counts[Int(class)] <= @capacity
  }
  claim is_in_order(@older[..] + @newer, @next_id)

spec fn count_in(class: Class, events: [Event]) -> Int {
  events.count(event => event.change.class == class)
}

// Events are in the order that they happened, and no two can be mistaken for each other.
spec fn is_in_order(events: [Event], next_id: EventId) -> Bool {
  every i in 0..events.size {
    events[i].id < next_id and every j in 0..i { events[j].id < events[i].id }
  }
}

pub spec fn is_oldest_first(events: [Event]) -> Bool {
  every i in 0..events.size {
    every j in 0..i { events[j].id < events[i].id }
  }
}

// Whether these are some of the queued events, each once and in order.
pub spec fn are_drawn_from(events: [Event], queued: [Event]) -> Bool {
  is_oldest_first(events) and every event in events { queued.has(event) }
}

pub fn EventQueue.new(capacity: Size) -> EventQueue { EventQueue { capacity } }

pub spec fn EventQueue.queued(self) -> [Event] { @older[..] + @newer }

pub fn EventQueue.events(self) -> List<Event> {
  claim result == @queued()

  @older[..] + @newer
}

pub fn EventQueue.size(self) -> Size { @older.size + @newer.size }

pub fn EventQueue.has_overflowed(self) -> Bool {
  claim result == (@overflow is :unannounced | :announced)

  @overflow is not :clear
}

// How many more events of this class there's room for.
pub spec fn EventQueue.room_for(self, class: Class) -> Int {
  @capacity - count_in(class, @queued())
}

pub spec fn EventQueue.has_room_in_every_class(self) -> Bool {
  @room_for(:one) > 0 and @room_for(:two) > 0 and @room_for(:three) > 0
}

// Those of these changes that there's room for, in order. Only its own class can crowd one out.
spec fn fitting(changes: [Change], queued: [Event], capacity: Int) -> [Change] {
  claim result.size <= changes.size

  change = changes.last() else return []
  earlier = changes[..changes.size - 1]
  ahead = count_in(change.class, queued) + earlier.count(it => it.class == change.class)
  fitting(earlier, queued, capacity) + if ahead < capacity { [change] } else { [] }
}

// Whether this queue has all the events that it had before, followed by those of these changes that
// there was room for. If any was left out, that's a loss that has yet to be announced.
pub spec fn EventQueue.has_added(self, changes: [Change], before: EventQueue) -> Bool {
  had = before.queued().size
  added = fitting(changes, before.queued(), before.capacity)
  @capacity == before.capacity
    and @queued().size == had + added.size
    and before.queued().is_prefix_of(@queued())
    and (every i in 0..added.size { @queued()[had + i].change == added[i] })
    and @overflow == if added.size < changes.size { :unannounced } else { before.overflow }
}

spec fn alarms_in(changes: [Change]) -> [Change] { changes.filter(it => it.class is :one) }

// Whatever else is queued or arrives with them, alarms all get in while they alone would fit.
pub proof fn no_alarm_is_crowded_out(before: EventQueue, changes: [Change], after: EventQueue) {
  spec had = alarms_in(before.queued().map(event => event.change))

  require after.has_added(changes, before), had.size + alarms_in(changes).size <= before.capacity

  claim alarms_in(after.queued().map(event => event.change)) == had + alarms_in(changes)

  prove had.size == count_in(:one, before.queued())
  alarms_fit(before, changes)
  prove after.queued().map(event => event.change)
    == before.queued().map(event => event.change)
      + fitting(changes, before.queued(), before.capacity)
}

proof fn alarms_fit(queue: EventQueue, changes: [Change]) {
  require alarms_in(changes).size <= queue.room_for(:one)
  claim alarms_in(fitting(changes, queue.queued(), queue.capacity)) == alarms_in(changes)

  if not changes.is_empty() { alarms_fit(queue, changes[..changes.size - 1]) }
}

pub fn EventQueue.add_all(edit self, changes: [Change]) {
  claim @has_added(changes, old self)

  for done, change in changes {
    invariant @has_added(changes[..done], old self)
    invariant every class: Class {
      @room_for(class)
        == max((old self).room_for(class) - changes[..done].count(it => it.class == class), 0)
    }

    @add(change)
  }
}

fn EventQueue.add(edit self, change: Change) {
  // A change joins the end of the queue if its class has room, and otherwise its loss is recorded.
  claim if (old self).room_for(change.class) > 0 {
    @events() == old @events() + [Event { id: old @next_id, change }] and @overflow == old @overflow
  } else {
    @events() == old @events() and @overflow is :unannounced
  }

  if @counts[Int(change.class)] >= @capacity {
    @overflow = :unannounced
    return
  }

  if @newer.size >= max_newer {
    @older = Frozen.of(@events())
    @newer = []
  }

  @newer.push(Event { id: @next_id, change })
  @counts[Int(change.class)] += 1
  @next_id += 1
}

// Call this as a fragment that needs confirming is first sent.
pub fn EventQueue.announce(edit self) {
  if @overflow is :unannounced { @overflow = :announced }
}

// Takes the master's confirmation of that fragment, which carried these events.
pub fn EventQueue.confirm(edit self, carried: Set<EventId>) {
  claim @events() == (old @events()).filter(event => not carried.has(event.id))

  // A loss that the master hasn't heard of isn't forgotten.
  claim if old @overflow is :unannounced { @overflow is :unannounced }

  // One that it has heard of is over once every class has room.
  claim if old @overflow is :announced { (@overflow is :clear) == @has_room_in_every_class() }

  left = @events().filter(event => not carried.has(event.id))
  @counts = count_by_class(left)
  @older = Frozen.of(left)
  @newer = []
  if @overflow is :announced and @counts.all(count => count < @capacity) { @overflow = :clear }
}

fn count_by_class(events: [Event]) -> [Size; 3] {
  claim every class: Class { result[Int(class)] == count_in(class, events) }

  var counts: [Size; 3] = [0; 3]
  for event in events { counts[Int(event.change.class)] += 1 }

  counts
}
