// What each response tells a master of a restart, of events that are waiting and of an overflow.
import ./application { Indications, Problem }
import ./events { EventQueue }
import ./transfer { Transfer }

// Writing these objects clears the restart indication: group 80, variation 1, bit 7, set to 0.
const clear_restart: [u8] = [80, 1, 0x00, 7, 7, 0]

pub fn read(has_restarted: Bool, queue: EventQueue, unconfirmed: Transfer?) -> Indications {
  // A master polls again if there are events, so those that this fragment carries don't count.
  var has_events = [false; 3]
  for event in queue.events() {
    is_carried = unconfirmed is some(fragment) and fragment.part.event_ids.has(event.id)
    if not is_carried { has_events[Int(event.change.class)] = true }
  }

  Indications { has_restarted, has_overflowed: queue.has_overflowed(), has_events }
}

// Carries out a write request, which may only clear the restart indication.
pub fn write(objects: [u8], edit has_restarted: Bool) -> Problem? {
  if not objects.starts_with(clear_restart[..2]) { return :unknown_object }
  if objects != clear_restart { return :bad_parameter }
  has_restarted = false
  none
}
