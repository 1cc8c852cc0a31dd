// Works out what a read request asks for.
import cursor
import ./application { Header, Problem, Range }
import ./objects { Format, Item, Part }
import ./points { Point }

const class_group = 60
const class_0 = 1  // the variation that means every point's present value

pub data Answer { parts: List<Part>, problem: Problem? }

// A request that can't be parsed gets nothing. Otherwise it gets all that it names and that exists,
// along with its first problem, since a master's usual poll may name objects that a dam lacks.
pub fn answer(request: [u8], present: [Point]) -> Answer {
  headers = read_headers(request) catch problem {
    return Answer { parts: objects.pack([]), problem }
  }

  var choice = Choice {}, first_problem: Problem? = none
  for header in headers {
    choice.add(header, present) catch problem { first_problem = first_problem else problem }
  }

  Answer { parts: objects.pack(choice.values.keys()), problem: first_problem }
}

fn read_headers(request: [u8]) -> List<Header> {
  var input = cursor.new(request), headers = List<Header>()
  while not input.is_at_end() {
    header = application.read_header(edit input)
    if header.range is :indexed(_, _) { fail Problem.bad_parameter }
    headers.push(header)
  }

  headers
}

// An item is sent once however often it's named, so a short request can't ask for megabytes.
type Choice { values: Set<Item> = Set() }

fn Choice.add(edit self, header: Header, present: [Point]) fails Problem {
  if header.group == class_group and header.variation == class_0 {
    if header.range is not :all { fail Problem.bad_parameter }
    for point in present {
      @values.add(Item { format: Format.default_for(point.kind), point })
    }

    return
  }

  format = Format.find(header.group, header.variation) else fail Problem.unknown_object
  @add_values(format, header.range, present.filter(point => point.kind == format.kind))
}

fn Choice.add_values(edit self, format: Format, range: Range, of_kind: [Point]) fails Problem {
  (first, end) = match range {
    :all => (0, of_kind.size)
    :between(from, to) => (Int(from), Int(to) + 1)
    :at_most(count) => (0, min(Int(count), of_kind.size))
    :indexed(_, _) => fail Problem.bad_parameter
  }

  for point in of_kind {
    if first <= point.index < end { @values.add(Item { format, point }) }
  }

  if end > of_kind.size { fail Problem.bad_parameter }
}
