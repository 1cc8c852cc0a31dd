// Select before operate: whether a select is accepted, and what an operate then does to the dam. A
// master's session keeps its selection in between.
import ./application { Reply, Request }
import ./controls { Control, Status }
import ./gate { Refusal }
import ./plant { Plant }

pub data Selection { request: Request, timer: Timer }

pub data Timer { started_at: MonotonicTime, timeout: Duration }

pub fn Timer.has_expired(self, now: MonotonicTime) -> Bool { now - @started_at >= @timeout }

// Returns the reply, and whether all of the controls were accepted.
pub fn select(request: Request, plant: Plant) -> (Reply, Bool) {
  claim if controls.is_acceptable(request.objects, plant) { result.1 }

  var is_accepted = true
  reply = echo(request, plant.gates.size, control => {
    status = match control {
      :order(number, _) => status_for(plant.gates[number].refusal())
      :refused(why) => why
    }

    if status is not :success { is_accepted = false }
    status
  })

  (reply, is_accepted and reply.problem is none)
}

pub fn Selection.matches(self, request: Request) -> Bool {
  request.function is :operate
    and request.sequence == application.following(@request.sequence)
    and request.objects == @request.objects
}

pub fn operate(
  request: Request,
  selection: Selection?,
  edit plant: Plant,
  now: MonotonicTime,
) -> Reply {
  match objection_to(request, selection, now) {
    some(status) => echo(request, plant.gates.size, _ => status)
    none => obey_all(request, edit plant)
  }
}

pub fn refuse_direct_operate(request: Request, plant: Plant) -> Reply {
  echo(request, plant.gates.size, _ => :not_supported)
}

fn objection_to(request: Request, selection: Selection?, now: MonotonicTime) -> Status? {
  made = selection else return :no_select
  if not made.matches(request) { return :no_select }
  if made.timer.has_expired(now) { return :timeout }
  none
}

fn obey_all(request: Request, edit plant: Plant) -> Reply {
  claim controls.was_obeyed(request.objects, plant, old plant)

  sequence = request.sequence
  found = controls.parse(request.objects, plant.gates.size) catch problem {
    return Reply { sequence, problem }
  }

  spec listed = controls.listed_in(request.objects, plant.gates.size)
  var objects = copy request.objects
  for done, located in found {
    // The dam has obeyed the controls so far.
    invariant controls.were_obeyed(listed[..done], plant, old plant)

    spec midway = plant
    objects[located.status_at] = obey(edit plant, located.control).code

    // This keeps the proof quick.
    proof controls.one_more_is_obeyed(listed, done, plant, midway, old plant)
  }

  Reply { sequence, objects }
}

// A fault may have begun since the selection, so the gate can still refuse.
fn obey(edit plant: Plant, control: Control) -> Status {
  claim controls.were_obeyed([control], plant, old plant)

  :order(number, order) = control else panic("a refused control can't be selected")
  plant.order(number, order) catch refusal { return status_for(refusal) }
  :success
}

table status_for(refusal: Refusal?) -> Status {
  none            => :success
  some(:in_local) => :local
  some(:no_power) => :hardware_error
}

fn echo(request: Request, gate_count: Size, decide: fn(Control) -> Status) -> Reply {
  sequence = request.sequence
  echoed = controls.echo(request.objects, gate_count, decide) catch problem {
    return Reply { sequence, problem }
  }

  Reply { sequence, objects: echoed }
}
