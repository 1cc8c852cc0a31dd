// The response to a read, which goes out a fragment at a time as the master confirms each.
import ./application { Reply }
import ./events { Event, EventQueue }
import ./objects { Part }

// The latest fragment, and the parts that follow it. Those are shared, since each change that has
// an event copies every session.
pub data Transfer { sent: Reply, part: Part, rest: Frozen<List<Part>> }

// Whether the part's bytes are what was sent, and all of the parts' events are still queued.
pub spec fn Transfer.is_true_to(self, queue: EventQueue) -> Bool {
  @sent.objects == @part.objects
    and events.are_drawn_from(@part.events() + objects.carried_by(@rest), queue.queued())
}

// Makes a fragment of the first of these parts.
pub fn Transfer.new(take parts: List<Part>, header: Reply, queue: EventQueue) -> Transfer {
  proved require events.are_drawn_from(objects.carried_by(parts), queue.queued())
  claim result.is_true_to(queue)

  part = parts.remove(0)
  is_final = parts.is_empty()
  needs_confirm = not is_final or not part.event_ids.is_empty() or queue.has_overflowed()
  sent = Reply { ..header, objects: part.objects, is_final, needs_confirm }
  Transfer { sent, part, rest: Frozen.of(parts) }
}

// Takes this fragment's events out of the queue, and returns the next fragment, if there is one.
pub fn Transfer.confirm(self, edit queue: EventQueue) -> Transfer? {
  proved require @is_true_to(queue)

  proof confirming_leaves_the_rest(@part, objects.carried_by(@rest), queue.queued())
  queue.confirm(@part.event_ids)
  if @rest.is_empty() { return none }
  header = Reply { sequence: application.following(@sent.sequence), is_first: false }
  Transfer(@rest.value, header, queue)
}

proof fn confirming_leaves_the_rest(part: Part, rest: [Event], queued: [Event]) {
  require events.are_drawn_from(part.events() + rest, queued)
  claim events.are_drawn_from(rest, queued.filter(event => not part.event_ids.has(event.id)))
}

pub proof fn ids_tell_events_apart(part: Part, queued: [Event]) {
  require events.is_oldest_first(queued), events.are_drawn_from(part.events(), queued)
  claim queued.filter(event => not part.event_ids.has(event.id))
    == queued.filter(event => not part.events().has(event))

  prove every event in queued { part.event_ids.has(event.id) == part.events().has(event) }
}
