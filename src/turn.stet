// The rules for one request, as its master sees them. `Outstation.handle` is proved to keep them.
import ./application { Reply, Request, Response }
import ./controls
import ./events { Change }
import ./plant { Plant }
import ./select_operate { Timer }
import ./session { ConnectionId, Session }

// A request and its response, with its master's session and the dam on either side of them.
pub spec data Turn {
  connection: ConnectionId,
  request: Request,
  now: MonotonicTime,
  timeout: Duration,  // the select timeout that's in force
  response: Response?,
  before: Session,
  after: Session,
  dam_before: Plant,
  dam_after: Plant,
}

// `news` is what there is to report, if the dam has changed.
pub spec fn Turn.keeps_the_rules(self, news: [Change]) -> Bool {
  opaque
  @after.connection == @connection
    and @obeys_just_the_selection()
    and @selects_just_when_asked()
    and @never_acts_twice()
    and @keeps_a_whole_command()
    and @keeps_events(news)
    and @awaits_only_what_was_sent()
    and @reports_overflow()
}

spec fn Turn.is_on_same_connection(self) -> Bool { @before.connection == @connection }

pub spec fn Turn.changed_the_dam(self) -> Bool { not identical(@dam_after, @dam_before) }

spec fn Turn.is_confirmation(self) -> Bool {
  @is_on_same_connection() and @before.is_confirmed_by(@request)
}

// The dam only changes for a selection that this master made, on this connection. That operate is
// carried out, and gives just the selected orders to just the selected gates.
spec fn Turn.obeys_just_the_selection(self) -> Bool {
  if @is_on_same_connection() and @before.has_selected(@request, @now) {
    controls.was_obeyed(@request.objects, @dam_after, @dam_before)
  } else {
    not @changed_the_dam()
  }
}

// A selection is made by a select, at that time and with that timeout, and only outlasts its own
// repeat or a confirmation. A new select of orders that the gates would take is never turned down.
spec fn Turn.selects_just_when_asked(self) -> Bool {
  selection = @after.selection()
    else return @request.function is not :select
      or (@is_on_same_connection() and @before.kept_reply_to(@request) is not none)
      or not controls.is_acceptable(@request.objects, @dam_before)

  if @is_on_same_connection() and @before.selection() == selection {
    @request.function is :confirm or @request == selection.request
  } else {
    @request.function is :select
      and selection.request == @request
      and selection.timer == Timer { started_at: @now, timeout: @timeout }
  }
}

// Each reply is kept, and a retransmission gets it again and changes nothing. A select is handled
// afresh after a reconnect, and so is a read unless its first fragment is waiting to be confirmed.
spec fn Turn.never_acts_twice(self) -> Bool {
  if @request.function is :confirm {
    if @is_on_same_connection() { return @after.has_latest_requests_of(@before) }
    return every earlier: Request {
      earlier.function is :select or @after.kept_reply_to(earlier) == @before.kept_reply_to(earlier)
    }
  }

  if @after.kept_reply_to(@request) != @response?.reply { return false }

  reply = @before.kept_reply_to(@request) else return true
  if @request.function is :select | :read and not @is_on_same_connection() { return true }
  if @request.function is :read and @before.transfer?.sent != reply { return true }
  @response?.reply == reply
    and not @changed_the_dam()
    and identical(@after.queue, @before.queue)
    and (identical(@after, @before) or not @is_on_same_connection())
}

// Which earlier requests are still retransmissions after this one. An operate keeps the select that
// it matches, whatever its status. Confirmations and retransmissions keep all that there was, a
// reconnect ends just a select, and any other request ends everything before it.
spec fn Turn.keeps_a_whole_command(self) -> Bool {
  is_new = @request.function is not :confirm and @first_reply_to(@request) is none
  is_match = @is_on_same_connection() and @before.is_matched_by(@request)
  every earlier: Request {
    is_kept = not is_new or (is_match and @before.selection()?.request == earlier)
    earlier == @request
      or @after.kept_reply_to(earlier) == if is_kept { @first_reply_to(earlier) } else { none }
  }
}

// The reply that was kept for a request as this turn began, on this turn's connection.
spec fn Turn.first_reply_to(self, request: Request) -> Reply? {
  if request.function is :select and not @is_on_same_connection() { return none }
  @before.kept_reply_to(request)
}

// What an operate changes joins the queue. A confirmation removes just the events that its
// fragment's bytes spell. Nothing else removes any, and the rest keep their order.
spec fn Turn.keeps_events(self, news: [Change]) -> Bool {
  if @changed_the_dam() { return @after.queue.has_added(news, @before.queue) }
  if @is_confirmation() and @before.transfer is some(transfer) {
    @after.queue.queued()
      == @before.queue.queued().filter(event => not transfer.part.events().has(event))
  } else {
    @after.queue.queued() == @before.queue.queued()
  }
}

// Only the latest fragment that was sent on this connection can be waiting to be confirmed.
spec fn Turn.awaits_only_what_was_sent(self) -> Bool {
  transfer = @after.transfer else return true
  match @response {
    some(response) => response.reply == transfer.sent
    none => @is_on_same_connection() and identical(@after.transfer, @before.transfer)
  }
}

// A response shows any overflow from before its request, unless that request ended it. So if an
// operate's own event is lost, it's the next response that says so. An overflow is only announced
// by a fragment that asks to be confirmed, and ends just when a confirmation after that leaves room
// in every class.
spec fn Turn.reports_overflow(self) -> Bool {
  (was, is_now) = (@before.queue.overflow, @after.queue.overflow)
  is_due = was is not :clear and is_now is not :clear
  if @response is some(response) and response.indications.has_overflowed != is_due { return false }
  is_over = @is_confirmation() and @after.queue.has_room_in_every_class()
  match (was, is_now) {
    (:unannounced, :announced) =>
      @response?.reply.needs_confirm == true and @after.transfer is not none
    (:announced, :clear) => is_over
    (:announced, :announced) => not is_over
    (:clear | :announced, :unannounced) => @changed_the_dam()
    else => was == is_now
  }
}

// An operate's changes are recorded after its response has been made.
pub proof fn recording_keeps_the_rules(turn: Turn, news: [Change], recorded: Session) {
  require turn.keeps_the_rules([]), turn.changed_the_dam(), recorded.has_recorded(news, turn.after)
  claim Turn { ..turn, after: recorded }.keeps_the_rules(news)
}
