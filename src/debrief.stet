// The record of an exercise: who did what, and which alarms that raised.
import shared_state { Table, Visitor }
import ./application { Function, Reply, Request }
import ./controls { Control, Status }
import ./gate
import ./instruction { Instruction }
import ./link { Address }
import ./plant { Plant }
import ./points { Point }
import ./rating { Meters }
import ./scenario { Timeout }
import ./seconds { in_seconds }

const max_lines = 10_000

pub type Source = script | instructor

pub type Verb = select | operate | direct

pub type Entry =
  | instruction(Source, Instruction)
  | timeout(Timeout)
  | control(master: Address, verb: Verb, control: Control, status: Status)
  | alarm(index: u16, is_on: Bool)  // by its binary input

pub data Line { at: Duration, entry: Entry }

// Lines are numbered from 0, and `count` includes those that have been dropped.
pub type Debrief {
  lines: Table<Int, Line> = Table(),
  count: Size = 0,
  peak: Meters,
  peak_at: Duration = 0s,
  high_for: Duration = 0s,
  overtopping_for: Duration = 0s,
  history: ProofOnly<List<Line>> = proof_only([]),  // every line that there has been
}
  // The latest 10,000 lines are kept as they were written.
  claim @count == @history.size
  claim every number in max(@count - 10_000, 0)..@count {
    @lines.get(number) is some(line) and identical(line, @history[number])
  }

pub spec fn Debrief.continues(self, before: Debrief) -> Bool {
  before.count <= @count
    and every number in 0..before.count { identical(@history[number], before.history[number]) }
}

// Whether lines have only been added, and none of them is a control's.
pub spec fn Debrief.has_added_no_control(self, before: Debrief) -> Bool {
  @continues(before)
    and every number in before.count..@count { @history[number].entry is not :control(_, _, _, _) }
}

// Whether the new lines begin with one for each of this operate's controls, and have no others.
pub spec fn Debrief.has_added_operate(
  self,
  at: Duration,
  master: Address,
  listed: [Control],
  before: Debrief,
) -> Bool {
  @continues(before)
    and before.count + listed.size <= @count
    and every number in before.count..@count {
      line = @history[number]
      if listed.get(number - before.count) is some(control) {
        line.at == at
          and line.entry is :control(who, :operate, what, _)
          and who == master
          and what == control
      } else {
        line.entry is not :control(_, _, _, _)
      }
    }
}

pub fn Debrief.new(dam: Plant) -> Debrief {
  var debrief = Debrief { peak: dam.level }
  debrief.add_alarms(0s, points.read_all(dam).filter(point => point.value != 0))
  debrief
}

pub fn Debrief.visit_tables(edit self, edit visitor: Visitor) { @lines.visit(edit visitor) }

pub fn Debrief.add(edit self, at: Duration, entry: Entry) {
  claim identical(@history, old @history + [Line { at, entry }])

  @history = proof_only(@history + [Line { at, entry }])
  @lines.put(@count, Line { at, entry })
  if @count >= max_lines { @lines.remove(@count - max_lines) }
  @count += 1
}

// Adds a line for each of these points that's an alarm.
pub fn Debrief.add_alarms(edit self, at: Duration, changed: [Point]) {
  claim @has_added_no_control(old self)

  for point in changed {
    if point.role is :alarm { @add(at, :alarm(point.index, point.value != 0)) }
  }
}

table verb_for(function: Function) -> Verb? {
  :select         => :select
  :operate        => :operate
  :direct_operate => :direct
  else            => none
}

// Adds a request's controls, if it has any, each with the status that its master was sent.
pub fn Debrief.add_controls(
  edit self,
  at: Duration,
  master: Address,
  request: Request,
  reply: Reply,
  gate_count: Size,
) {
  spec listed = controls.listed_in(request.objects, gate_count)
  claim @continues(old self)
  claim if request.function is :operate { @has_added_operate(at, master, listed, old self) }

  verb = verb_for(request.function) else return
  found = controls.parse(request.objects, gate_count) catch _ { return }
  for located in found {
    status = located.status_in(reply.objects)
    if verb is :select and status is :success { continue }
    @add(at, :control(master, verb, located.control, status))
  }
}

// Call this as a step begins, since an alarm only changes when the step ends.
pub fn Debrief.count_step(edit self, dam: Plant) {
  if dam.is_lake_high() { @high_for += gate.step_time }
  if dam.is_overtopping() { @overtopping_for += gate.step_time }
}

pub fn Debrief.note_level(edit self, at: Duration, level: Meters) {
  if level > @peak {
    @peak = level
    @peak_at = at
  }
}

// ## The text

pub fn Debrief.report(self) -> Text {
  dropped = max(@count - max_lines, 0)
  var text = ""
  if dropped > 0 { text.add("dropped {dropped}\n") }
  for number in dropped..@count {
    line = @lines.at(number)
    text.add("{in_seconds(line.at)} {describe(line.entry)}\n")
  }

  text.add("peak {fixed(@peak, 3)} m at {in_seconds(@peak_at)} s, ")
  text + "high {in_seconds(@high_for)} s, overtopping {in_seconds(@overtopping_for)} s\n"
}

fn describe(entry: Entry) -> Text {
  match entry {
    :instruction(source, :inflow(flow)) => "{source.name} inflow {fixed(flow, 1)}"
    :instruction(source, :level(level)) => "{source.name} level {fixed(level, 3)}"
    :instruction(source, given) => "{source.name} {given}"
    :timeout(seconds) => "instructor timeout {seconds}"
    :control(master, verb, control, status) =>
      "master {master} {verb.name} {describe_control(control)} {status.name.upper_ascii()}"
    :alarm(index, true) => "alarm {points.alarm_name(index)} on"
    :alarm(index, false) => "alarm {points.alarm_name(index)} off"
  }
}

table describe_control(control: Control) -> Text {
  :order(index, :move_to(opening)) => "gate {index + 1} to {gate.percent(opening)}"
  :order(index, :stop)             => "gate {index + 1} stop"
  :refused(_)                      => "invalid"
}

// Zero has no sign.
fn fixed(value: F64, places: Int) -> Text {
  text = value.to_fixed(places)
  if text.to_float() == 0.0 { text.trim_prefix("-") } else { text }
}
