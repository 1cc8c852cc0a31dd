// One master's queue of events. Other modules can't write its fields.
import ./points { Class, Point }

// Events are numbered in the order that they happened.
pub type EventId = Int

pub data Change { class: Class, point: Point, time: Moment }
pub data Event { id: EventId, change: Change }

// Whether an event has been lost. `announced` means that every loss so far came before the last
// fragment that the master was asked to confirm, so that fragment told of them.
pub type Overflow = clear | unannounced | announced

// Every change to the shared state copies the queues that it touches. So all but the newest few
// events are in a list that the copies share.
const max_newer = 64

pub type EventQueue {
  pub readonly capacity: Size,
  pub readonly overflow: Overflow = :clear,
  older: Frozen<List<Event>> = Frozen.of([]),
  newer: List<Event> = [],
  next_id: EventId = 0,
}
  claim @older.size + @newer.size <= @capacity
  claim is_in_order(@older[..] + @newer, @next_id)

// Events are in the order that they happened, and no two can be mistaken for each other.
spec fn is_in_order(events: [Event], next_id: EventId) -> Bool {
  every i in 0..events.size {
    events[i].id < next_id and every j in 0..i { events[j].id < events[i].id }
  }
}

pub spec fn is_oldest_first(events: [Event]) -> Bool {
  every i in 0..events.size {
    every j in 0..i { events[j].id < events[i].id }
  }
}

// Whether these are some of the queued events, each once and in order.
pub spec fn are_drawn_from(events: [Event], queued: [Event]) -> Bool {
  is_oldest_first(events) and every event in events { queued.has(event) }
}

pub fn EventQueue.new(capacity: Size) -> EventQueue { EventQueue { capacity } }

pub spec fn EventQueue.queued(self) -> [Event] { @older[..] + @newer }

pub fn EventQueue.events(self) -> List<Event> {
  claim result == @queued()

  @older[..] + @newer
}

pub fn EventQueue.size(self) -> Size { @older.size + @newer.size }

pub fn EventQueue.has_overflowed(self) -> Bool {
  claim result == (@overflow is :unannounced | :announced)

  @overflow is not :clear
}

// Whether this queue has all the events that it had before, followed by as many of these changes as
// there was room for. If any was left out, that's a loss that has yet to be announced.
pub spec fn EventQueue.has_added(self, changes: [Change], before: EventQueue) -> Bool {
  had = before.queued().size
  added = min(changes.size, before.capacity - had)
  @capacity == before.capacity
    and @queued().size == had + added
    and before.queued().is_prefix_of(@queued())
    and (every i in 0..added { @queued()[had + i].change == changes[i] })
    and @overflow == if added < changes.size { :unannounced } else { before.overflow }
}

pub fn EventQueue.add_all(edit self, changes: [Change]) {
  claim @has_added(changes, old self)

  for change in changes { @add(change) }
}

fn EventQueue.add(edit self, change: Change) {
  // A change joins the end of the queue if there's room, and otherwise its loss is recorded.
  claim if old @events().size < @capacity {
    @events() == old @events() + [Event { id: old @next_id, change }] and @overflow == old @overflow
  } else {
    @events() == old @events() and @overflow is :unannounced
  }

  if @size() >= @capacity {
    @overflow = :unannounced
    return
  }

  if @newer.size >= max_newer {
    @older = Frozen.of(@events())
    @newer = []
  }

  @newer.push(Event { id: @next_id, change })
  @next_id += 1
}

// Call this as a fragment that needs confirming is first sent.
pub fn EventQueue.announce(edit self) {
  if @overflow is :unannounced { @overflow = :announced }
}

// Takes the master's confirmation of that fragment, which carried these events.
pub fn EventQueue.confirm(edit self, carried: Set<EventId>) {
  claim @events() == (old @events()).filter(event => not carried.has(event.id))

  // A loss that the master hasn't heard of isn't forgotten.
  claim if old @overflow is :unannounced { @overflow is :unannounced }

  @older = Frozen.of(@events().filter(event => not carried.has(event.id)))
  @newer = []
  if @overflow is :announced and @size() < @capacity { @overflow = :clear }
}
