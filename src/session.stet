// All that the outstation remembers about one master, which outlasts that master's connections.
import ./application { Indications, Problem, Reply, Request, Response, Sequence }
import ./controls { Control, Status }
import ./events { Change, EventId, EventQueue }
import ./gate { Refusal }
import ./objects { Part }
import ./plant { Plant }
import ./points
import ./reads
import ./scenario { Dnp3 }

// Writing these objects clears the restart indication: group 80, variation 1, bit 7, set to 0.
const clear_restart: [u8] = [80, 1, 0x00, 7, 7, 0]

// Connections are numbered in the order that they begin.
pub type ConnectionId = distinct Int

data Exchange { request: Request, reply: Reply }

// A select request whose controls were all accepted.
pub data Selection { request: Request, made_at: MonotonicTime }

// A fragment of a read's response that the master has yet to confirm, and the parts that follow it.
data Transfer { sent: Reply, event_ids: Set<EventId>, rest: List<Part> }

pub type Session {
  pub readonly queue: EventQueue,
  pub readonly connection: ConnectionId? = none,
  pub readonly selection: Selection? = none,
  select_timeout: Duration,
  has_restarted: Bool = true,
  last: Exchange? = none,
  transfer: Transfer? = none,
}

pub fn Session.new(dnp3: Dnp3) -> Session {
  Session { queue: EventQueue(dnp3.event_queue_size), select_timeout: dnp3.select_timeout() }
}

pub fn Session.record(edit self, change: Change) { @queue.add(change) }

// Moves the session to this connection, unless it's already on a newer one. A request that was
// held up on an abandoned connection could otherwise act long after the master gave up on it.
pub fn Session.attach(edit self, connection: ConnectionId) -> Bool {
  if @connection is some(current) and connection <= current { return connection == current }
  @connection = connection
  @transfer = none

  // Someone else may be at the new connection, so it has to select for itself. An operate request's
  // reply is kept, for a master that lost its connection before it heard whether the gate obeyed.
  @selection = none
  if @last?.request.function == :select { @last = none }
  true
}

pub fn Session.handle(
  edit self,
  request: Request,
  edit plant: Plant,
  now: MonotonicTime,
) -> Response? {
  if request.function is :confirm { return @respond(try @confirm(request.sequence)) }
  if @reply_to_repeat(request) is some(reply) { return @respond(reply) }

  // A new request ends whatever the one before it began.
  @last = none
  @transfer = none
  selection = @selection.take()
  reply = try @carry_out(request, selection, edit plant, now)
  @last = Exchange { request, reply }
  @respond(reply)
}

// Returns the earlier reply, if this request is a retransmission.
fn Session.reply_to_repeat(self, request: Request) -> Reply? {
  last = try @last
  if last.request != request { return none }

  // A read changes nothing, so it gets fresh values, unless the master may yet confirm the old
  // ones.
  if request.function is :read and @transfer?.sent != last.reply { return none }
  last.reply
}

fn Session.carry_out(
  edit self,
  request: Request,
  selection: Selection?,
  edit plant: Plant,
  now: MonotonicTime,
) -> Reply? {
  sequence = request.sequence
  match request.function {
    :confirm | :unanswered => none
    :read => {
      answer = reads.answer(request.objects, points.read_all(plant), @queue.events)
      @send_first_of(answer.parts, Reply { sequence, problem: answer.problem })
    }
    :write => Reply { sequence, problem: @write(request.objects) }
    // Masters send this as they start up, and it's already so.
    :disable_unsolicited => Reply { sequence }
    :select => @select(request, plant, now)
    :operate => match @objection_to(request, selection, now) {
      some(status) => echo(request, plant.gates.size, _ => status)
      none => echo(request, plant.gates.size, control => operate(edit plant, control))
    }
    :direct_operate => echo(request, plant.gates.size, _ => :not_supported)
    :unsupported => Reply { sequence, problem: :unsupported_function }
  }
}

// ## Select before operate

fn Session.select(edit self, request: Request, plant: Plant, now: MonotonicTime) -> Reply {
  var is_accepted = true
  reply = echo(request, plant.gates.size, control => {
    status = match control {
      :order(number, _) => status_for(plant.gates[number].refusal())
      :refused(why) => why
    }

    if status is not :success { is_accepted = false }
    status
  })

  if is_accepted and reply.problem is none { @selection = Selection { request, made_at: now } }
  reply
}

fn Session.objection_to(
  self,
  request: Request,
  selection: Selection?,
  now: MonotonicTime,
) -> Status? {
  Selection { request: selected, made_at } = selection else return :no_select
  if request.sequence != application.following(selected.sequence) { return :no_select }
  if request.objects != selected.objects { return :no_select }
  if now - made_at >= @select_timeout { return :timeout }
  none
}

// A fault may have begun since the selection, so the gate can still refuse.
fn operate(edit plant: Plant, control: Control) -> Status {
  :order(number, order) = control else panic("a refused control can't be selected")
  plant.order(number, order) catch refusal { return status_for(refusal) }
  :success
}

table status_for(refusal: Refusal?) -> Status {
  none            => :success
  some(:in_local) => :local
  some(:no_power) => :hardware_error
}

fn echo(request: Request, gate_count: Size, decide: fn(Control) -> Status) -> Reply {
  sequence = request.sequence
  echoed = controls.echo(request.objects, gate_count, decide) catch problem {
    return Reply { sequence, problem }
  }

  Reply { sequence, objects: echoed }
}

// ## Reads and confirmations

fn Session.send_first_of(edit self, take parts: List<Part>, header: Reply) -> Reply {
  part = parts.remove(0)
  is_final = parts.is_empty()
  needs_confirm = not is_final or not part.event_ids.is_empty() or @queue.has_overflowed()
  reply = Reply { ..header, objects: part.objects, is_final, needs_confirm }
  if needs_confirm {
    @queue.announce()
    @transfer = Transfer { sent: reply, event_ids: part.event_ids, rest: parts }
  }

  reply
}

// Returns the response's next fragment, if it has one.
fn Session.confirm(edit self, sequence: Sequence) -> Reply? {
  if @transfer?.sent.sequence != sequence { return none }
  transfer = try @transfer.take()
  @queue.confirm(transfer.event_ids)
  if transfer.rest.is_empty() { return none }
  @send_first_of(transfer.rest, Reply {
    sequence: application.following(sequence),
    is_first: false,
  })
}

// ## Indications

fn Session.write(edit self, objects: [u8]) -> Problem? {
  if not objects.starts_with(clear_restart[..2]) { return :unknown_object }
  if objects != clear_restart { return :bad_parameter }
  @has_restarted = false
  none
}

fn Session.respond(self, reply: Reply) -> Response {
  claim result.reply == reply and result.indications.has_overflowed == @queue.has_overflowed()

  // A master polls again if there are events, so those that this fragment carries don't count.
  var has_events = [false; 3]
  for event in @queue.events {
    is_carried = @transfer is some(transfer) and transfer.event_ids.has(event.id)
    if not is_carried { has_events[Int(event.change.class)] = true }
  }

  has_overflowed = @queue.has_overflowed()
  Response {
    reply,
    indications: Indications { has_restarted: @has_restarted, has_overflowed, has_events },
  }
}
