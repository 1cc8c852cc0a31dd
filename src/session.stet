// All that the outstation remembers about one master, which outlasts that master's connections.
import ./application { Reply, Request, Response, Sequence }
import ./controls
import ./events { Change, EventQueue }
import ./indications
import ./plant { Plant }
import ./points
import ./reads
import ./scenario { Dnp3 }
import ./select_operate { Selection, Timer }
import ./transfer { Transfer, ids_tell_events_apart }
import ./turn { Turn }

// Connections are numbered in the order that they begin.
pub type ConnectionId = distinct Int

// A request and its reply. `timer` is set for a select whose controls were all accepted.
data Exchange { request: Request, reply: Reply, timer: Timer? = none }
  where timer is none or request.function is :select

pub type Session {
  pub readonly queue: EventQueue,
  pub readonly connection: ConnectionId? = none,
  has_restarted: Bool = true,
  last: Exchange? = none,
  // The select that `last` matched, which a master may send again along with that operate.
  spent_select: Exchange? = none,
  // The fragment of a read's response that the master has yet to confirm.
  pub readonly transfer: Transfer? = none,
}
  claim @transfer is none or may_be_read(@last)
  claim if @spent_select is some(spent) {
    spent.request.function is :select and @last?.request.function == :operate
  }
  claim if @transfer is some(transfer) { transfer.is_true_to(@queue) }
  claim every method { @queue.capacity == old @queue.capacity }

// `last` is none while a request is being carried out.
spec fn may_be_read(last: Exchange?) -> Bool { last is none or last?.request.function == :read }

pub fn Session.new(dnp3: Dnp3) -> Session { Session { queue: EventQueue(dnp3.event_queue_size) } }

// Whether these changes have been added to the queue, and all else is as it was, such as the
// selection and the fragment that's waiting to be confirmed.
pub spec fn Session.has_recorded(self, changes: [Change], before: Session) -> Bool {
  opaque
  @queue.has_added(changes, before.queue) and identical(self, Session { ..before, queue: @queue })
}

// Whether this session has kept its events and any loss, and only its queue has changed.
pub spec fn Session.has_only_recorded(self, before: Session) -> Bool {
  before.queue.queued().is_prefix_of(@queue.queued())
    and (@queue.overflow == before.queue.overflow or @queue.overflow is :unannounced)
    and identical(self, Session { ..before, queue: @queue })
}

pub fn Session.record(edit self, changes: [Change]) {
  claim @has_recorded(changes, old self)

  @queue.add_all(changes)
}

// Moves the session to this connection, unless it's already on a newer one. A request that was
// held up on an abandoned connection could otherwise act long after the master gave up on it.
fn Session.attach(edit self, connection: ConnectionId) -> Bool {
  // A reconnect keeps the events, and cancels the selection.
  claim identical(@queue, old @queue)
  claim if result and old @connection != connection { @selection() is none and @transfer is none }
  claim if old @connection == connection or not result { identical(self, old self) }

  if @connection is some(current) and connection <= current { return connection == current }
  @connection = connection
  @transfer = none

  // Someone else may be at the new connection, so it has to select for itself. An operate request's
  // reply is kept, for a master that lost its connection before it heard whether the gate obeyed.
  if @last?.request.function == :select { @last = none }
  @spent_select = none
  true
}

// Only a master's latest request can be its selection, so any other request cancels that.
pub fn Session.selection(self) -> Selection? {
  last = try @last
  Selection { request: last.request, timer: try last.timer }
}

// Whether a selection that was waiting now has this timeout, and all else is as it was.
pub spec fn Session.has_retimed(
  self,
  timeout: Duration,
  now: MonotonicTime,
  before: Session,
) -> Bool {
  if before.last is some(last)
      and last.timer is some(timer)
      and now - timer.started_at < timer.timeout {
    retimed = Exchange { ..last, timer: Timer { started_at: timer.started_at, timeout } }
    identical(self, Session { ..before, last: retimed })
  } else {
    identical(self, before)
  }
}

// A selection that has expired keeps the timeout that it ran out of, so nothing can revive it.
pub fn Session.retime_selection(edit self, timeout: Duration, now: MonotonicTime) {
  claim @has_retimed(timeout, now, old self)

  last = @last else return
  timer = last.timer else return
  if not timer.has_expired(now) {
    @last = Exchange { ..last, timer: Timer { ..timer, timeout } }
  }
}

// Whether this is an operate request that matches this master's selection, however late it is.
pub spec fn Session.is_matched_by(self, request: Request) -> Bool {
  request.function is :operate
    and @selection() is some(selection)
    and request.objects == selection.request.objects
    and Int(request.sequence) == (Int(selection.request.sequence) + 1) % 16
}

// Whether it matches in time.
pub spec fn Session.has_selected(self, request: Request, now: MonotonicTime) -> Bool {
  @is_matched_by(request)
    and @selection() is some(selection)
    and now - selection.timer.started_at < selection.timer.timeout
}

// The first reply to this request, if it's the master's latest, or the select that that matched.
pub spec fn Session.kept_reply_to(self, request: Request) -> Reply? {
  if @last is some(last) and last.request == request { return last.reply }
  if @spent_select is some(spent) and spent.request == request { return spent.reply }
  none
}

pub spec fn Session.has_latest_requests_of(self, other: Session) -> Bool {
  @last == other.last and @spent_select == other.spent_select
}

// Whether this request confirms the fragment that the master was last asked to confirm.
pub spec fn Session.is_confirmed_by(self, request: Request) -> Bool {
  request.function is :confirm and @transfer?.sent.sequence == request.sequence
}

pub spec fn Session.has_abandoned(self, connection: ConnectionId) -> Bool {
  @connection is some(newest) and connection < newest
}

// The master has since used a newer connection.
pub data Superseded {}

// A retransmission is answered with a reply that was kept, and isn't carried out.
pub data Outcome { response: Response?, is_retransmission: Bool = false }

// Answers one request, by the rules in turn.stet.
pub fn Session.take_turn(
  edit self,
  connection: ConnectionId,
  request: Request,
  edit plant: Plant,
  now: MonotonicTime,
  timeout: Duration,  // for a new selection
) -> Outcome fails Superseded {
  claim fails == (old self).has_abandoned(connection)
  claim if fails {
    identical(self, old self) and identical(plant, old plant)
  } else {
    Turn {
      connection,
      request,
      now,
      timeout,
      response: result.response,
      before: old self,
      after: self,
      dam_before: old plant,
      dam_after: plant,
    }.keeps_the_rules([])
  }

  claim plant.has_lake_of(old plant)

  proof if @transfer is some(transfer) { ids_tell_events_apart(transfer.part, @queue.queued()) }
  if not @attach(connection) { fail Superseded {} }
  @handle(request, edit plant, now, timeout)
}

fn Session.handle(
  edit self,
  request: Request,
  edit plant: Plant,
  now: MonotonicTime,
  timeout: Duration,
) -> Outcome {
  spec fresh = Selection { request, timer: Timer { started_at: now, timeout } }
  claim if not (old self).has_selected(request, now) { identical(plant, old plant) }
  claim if request.function is :operate { @selection() is none }
  claim if (old self).has_selected(request, now) {
    controls.was_obeyed(request.objects, plant, old plant)
  }

  claim if @selection() is some(selection) and @selection() != (old self).selection() {
    request.function is :select and selection == fresh
  }

  claim if request.function is :select
      and (old self).kept_reply_to(request) is none
      and controls.is_acceptable(request.objects, old plant) {
    @selection() == fresh
  }

  // These claims are only steps in the proof of `take_turn`, which is slow and unsteady without
  // them. The rules themselves are in turn.stet.

  // Step toward `obeys_just_the_selection`.
  claim if (old self).has_selected(request, now) {
    controls.was_obeyed(request.objects, plant, old plant)
  }

  // Step toward `never_acts_twice`.
  claim if (old self).kept_reply_to(request) is some(reply)
      and request.function is not :read | :confirm {
    identical(self, old self) and identical(plant, old plant) and result.response?.reply == reply
  }

  // Step toward `keeps_a_whole_command`, in terms of the two exchanges that are kept.
  claim if request.function is :read
      or (request.function is not :confirm and (old self).kept_reply_to(request) is none) {
    (@last is none or @last?.request == request)
      and @spent_select == if (old self).is_matched_by(request) { old @last } else { none }
  }

  // Step toward `keeps_events`, in terms of the events' ids.
  claim if (old self).is_confirmed_by(request) and old @transfer is some(transfer) {
    @queue.events()
      == (old @queue.events()).filter(event => not transfer.part.event_ids.has(event.id))
  } else {
    @queue.events() == old @queue.events()
  }

  // Step toward `reports_overflow`.
  claim if result.response is some(response) {
    response.indications.has_overflowed == @queue.has_overflowed()
  }

  if request.function is :confirm {
    next = @confirm(request.sequence)
    return Outcome { response: next.map(reply => @respond(reply)) }
  }

  if @reply_to_repeat(request) is some(reply) {
    return Outcome { response: @respond(reply), is_retransmission: true }
  }

  // A new request ends whatever the one before it began.
  selection = @selection()
  previous = @last.take()
  @spent_select = none
  @transfer = none
  exchange = @carry_out(request, selection, edit plant, now, timeout)
    else return Outcome { response: none }
  @last = exchange
  if selection is some(made) and made.matches(request) { @spent_select = previous }
  Outcome { response: @respond(exchange.reply) }
}

// Returns the earlier reply, if this request is a retransmission. Nothing else decides that.
fn Session.reply_to_repeat(self, request: Request) -> Reply? {
  if @spent_select is some(spent) and spent.request == request { return spent.reply }
  last = try @last
  if last.request != request { return none }

  // A read changes nothing, so it gets fresh values, unless the master may yet confirm the old
  // ones.
  if request.function is :read and @transfer?.sent != last.reply { return none }
  last.reply
}

fn Session.carry_out(
  edit self,
  request: Request,
  selection: Selection?,
  edit plant: Plant,
  now: MonotonicTime,
  timeout: Duration,
) -> Exchange? {
  proved require @last is none

  sequence = request.sequence
  reply = match request.function {
    :confirm | :unanswered => return none
    :read => {
      answer = reads.answer(request.objects, points.read_all(plant), @queue.events())
      @send(Transfer(answer.parts, Reply { sequence, problem: answer.problem }, @queue))
    }
    :write => Reply { sequence, problem: indications.write(request.objects, edit @has_restarted) }
    // Masters send this as they start up, and it's already so.
    :disable_unsolicited => Reply { sequence }
    :select => {
      (echo, is_accepted) = select_operate.select(request, plant)
      timer = if is_accepted { Timer { started_at: now, timeout } } else { none }
      return Exchange { request, reply: echo, timer }
    }
    :operate => select_operate.operate(request, selection, edit plant, now)
    :direct_operate => select_operate.refuse_direct_operate(request, plant)
    :unsupported => Reply { sequence, problem: :unsupported_function }
  }

  Exchange { request, reply }
}

// Returns the fragment's reply, and awaits its confirmation if it asks for one.
fn Session.send(edit self, take fragment: Transfer) -> Reply {
  proved require may_be_read(@last), fragment.is_true_to(@queue)

  if not fragment.sent.needs_confirm { return fragment.sent }
  reply = fragment.sent
  @queue.announce()
  @transfer = fragment
  reply
}

// Returns the response's next fragment, if it has one.
fn Session.confirm(edit self, sequence: Sequence) -> Reply? {
  if @transfer?.sent.sequence != sequence { return none }
  confirmed = try @transfer.take()
  next = try confirmed.confirm(edit @queue)
  @send(next)
}

fn Session.respond(self, reply: Reply) -> Response {
  claim result.reply == reply and result.indications.has_overflowed == @queue.has_overflowed()

  Response { reply, indications: indications.read(@has_restarted, @queue, @transfer) }
}
