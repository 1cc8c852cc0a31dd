// One master's queue of events. Other modules can't write its fields.
import ./points { Class, Point }

// Events are numbered in the order that they happened.
pub type EventId = Int

pub data Change { class: Class, point: Point, time: Moment }
pub data Event { id: EventId, change: Change }

// Whether an event has been lost. `announced` means that every loss so far came before the last
// fragment that the master was asked to confirm, so that fragment told of them.
pub type Overflow = clear | unannounced | announced

pub type EventQueue {
  pub readonly capacity: Size,
  pub readonly events: List<Event> = [],
  pub readonly overflow: Overflow = :clear,
  next_id: EventId = 0,
}
  claim @events.size <= @capacity

  // Events are in the order that they happened, and no two can be mistaken for each other.
  claim every i in 0..@events.size {
    every j in 0..i { @events[j].id < @events[i].id }
  }
  claim every event in @events { event.id < @next_id }

pub fn EventQueue.new(capacity: Size) -> EventQueue { EventQueue { capacity } }

pub fn EventQueue.has_overflowed(self) -> Bool { @overflow is not :clear }

pub fn EventQueue.add(edit self, change: Change) {
  // A change joins the end of the queue if there's room, and otherwise its loss is recorded.
  claim if old @events.size < @capacity {
    @events == old @events + [Event { id: old @next_id, change }] and @overflow == old @overflow
  } else {
    @events == old @events and @overflow is :unannounced
  }

  if @events.size >= @capacity {
    @overflow = :unannounced
    return
  }

  @events.push(Event { id: @next_id, change })
  @next_id += 1
}

// Call this as a fragment that needs confirming is first sent.
pub fn EventQueue.announce(edit self) {
  if @overflow is :unannounced { @overflow = :announced }
}

// Takes the master's confirmation of that fragment, which carried these events.
pub fn EventQueue.confirm(edit self, carried: Set<EventId>) {
  claim @events == (old @events).filter(event => not carried.has(event.id))

  // A loss that the master hasn't heard of isn't forgotten.
  claim if old @overflow is :unannounced { @overflow is :unannounced }

  @events.retain(event => not carried.has(event.id))
  if @overflow is :announced and @events.size < @capacity { @overflow = :clear }
}
