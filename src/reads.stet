// Works out what a read request asks for.
import cursor
import ./application { Header, Problem, Range }
import ./events { Change, Event }
import ./objects { Format, Item, Part }
import ./points { Class, Point }

const class_group = 60

// the variation that means every point's present value. Classes 1 to 3 follow it.
const class_0 = 1

pub data Answer { parts: List<Part>, problem: Problem? }

// A request that can't be parsed gets nothing. Otherwise it gets all that it names and that exists,
// along with its first problem, since a master's usual poll may name objects that a dam lacks.
pub fn answer(request: [u8], present: [Point], queued: [Event]) -> Answer {
  claim result.parts.size > 0
  claim if events.is_oldest_first(queued) {
    events.are_drawn_from(objects.carried_by(result.parts), queued)
  }

  headers = read_headers(request) catch problem {
    return Answer { parts: objects.pack([]), problem }
  }

  var choice = Choice { present, queued, event_formats: List.filled(queued.size, none) }
  var first_problem: Problem? = none
  for header in headers {
    choice.add(header) catch problem { first_problem = first_problem else problem }
  }

  Answer { parts: objects.pack(choice.items()), problem: first_problem }
}

fn read_headers(request: [u8]) -> List<Header> {
  var input = cursor.new(request), headers = List<Header>()
  while not input.is_at_end() {
    header = application.read_header(edit input)
    if header.range is :indexed(_, _) { fail Problem.bad_parameter }
    headers.push(header)
  }

  headers
}

// An item is sent once however often it's named, so a short request can't ask for megabytes.
type Choice {
  present: [Point],
  queued: [Event],
  values: Set<(Format, Point)> = Set(),
  event_formats: List<Format?>,  // one for each queued event, which is none until it's chosen
}

// Events go first, in the queue's order, so that the master ends up with the present values.
fn Choice.items(self) -> List<Item> {
  claim if events.is_oldest_first(@queued) {
    events.are_drawn_from(objects.events_in(result), @queued)
  }

  var items = List<Item>()
  for at, event in @queued {
    invariant if events.is_oldest_first(@queued) {
      events.are_drawn_from(objects.events_in(items), @queued[..at])
    }

    if @event_formats[at] is some(format) { items.push(:event(format, event)) }
  }

  for (format, point) in @values { items.push(:value(format, point)) }

  items
}

fn Choice.add(edit self, header: Header) fails Problem {
  if header.group == class_group { return @add_class(header) }

  format = Format.find(header.group, header.variation) else fail Problem.unknown_object
  if format.use is :value { return @add_values(format, header.range) }
  @add_events(header.range, change => if change.point.kind == format.kind { format } else { none })
}

fn Choice.add_class(edit self, header: Header) fails Problem {
  if header.variation == class_0 {
    if header.range is not :all { fail Problem.bad_parameter }
    for point in @present { @values.add((Format.default_for(point.kind, :value), point)) }

    return
  }

  class = Class.all.get(Int(header.variation) - class_0 - 1) else fail Problem.unknown_object
  @add_events(header.range, change => {
    if change.class == class { Format.default_for(change.point.kind, :timed_event) } else { none }
  })
}

// Chooses the oldest events for which `format_for` gives a format.
fn Choice.add_events(edit self, range: Range, format_for: fn(Change) -> Format?) fails Problem {
  var left = match range {
    :all => @queued.size
    :at_most(count) => Int(count)
    :between(_, _) | :indexed(_, _) => fail Problem.bad_parameter
  }

  for at, event in @queued {
    if left == 0 { return }
    if @event_formats[at] is none and format_for(event.change) is some(format) {
      @event_formats[at] = format
      left -= 1
    }
  }
}

fn Choice.add_values(edit self, format: Format, range: Range) fails Problem {
  of_kind = @present.filter(point => point.kind == format.kind)
  (first, end) = match range {
    :all => (0, of_kind.size)
    :between(from, to) => (Int(from), Int(to) + 1)
    :at_most(count) => (0, min(Int(count), of_kind.size))
    :indexed(_, _) => fail Problem.bad_parameter
  }

  for point in of_kind {
    if first <= point.index < end { @values.add((format.able_to_show(point), point)) }
  }

  if end > of_kind.size { fail Problem.bad_parameter }
}
