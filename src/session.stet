// All that the outstation remembers about one master, which outlasts that master's connections.
import ./application { Indications, Problem, Reply, Request, Response }

// Writing these objects clears the restart indication: group 80, variation 1, bit 7, set to 0.
const clear_restart: [u8] = [80, 1, 0x00, 7, 7, 0]

// Connections are numbered in the order that they begin.
pub type ConnectionId = distinct Int

data Exchange { request: Request, reply: Reply }

pub type Session {
  pub readonly connection: ConnectionId? = none,
  has_restarted: Bool = true,
  last: Exchange? = none,
}

pub fn Session.new() -> Session { Session {} }

// Moves the session to this connection, unless it's already on a newer one. A request that was
// held up on an abandoned connection could otherwise act long after the master gave up on it.
pub fn Session.attach(edit self, connection: ConnectionId) -> Bool {
  if @connection is some(current) and connection <= current { return connection == current }
  @connection = connection
  true
}

pub fn Session.handle(edit self, request: Request) -> Response? {
  if request.function is :confirm { return none }
  if @last is some(last) and last.request == request { return @respond(last.reply) }

  @last = none
  reply = try @carry_out(request)
  @last = Exchange { request, reply }
  @respond(reply)
}

fn Session.carry_out(edit self, request: Request) -> Reply? {
  sequence = request.sequence
  match request.function {
    :confirm | :unanswered => none
    :write => Reply { sequence, problem: @write(request.objects) }
    // Masters send this as they start up, and it's already so.
    :disable_unsolicited => Reply { sequence }
    :read | :select | :operate | :direct_operate | :unsupported => {
      Reply { sequence, problem: :unsupported_function }
    }
  }
}

fn Session.write(edit self, objects: [u8]) -> Problem? {
  if not objects.starts_with(clear_restart[..2]) { return :unknown_object }
  if objects != clear_restart { return :bad_parameter }
  @has_restarted = false
  none
}

fn Session.respond(self, reply: Reply) -> Response {
  Response { reply, indications: Indications { has_restarted: @has_restarted } }
}
