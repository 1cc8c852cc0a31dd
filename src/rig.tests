// An outstation and two masters that send it fragments, for the tests that compare it with models.
import ./application
import ./hex
import ./outstation { Outstation }
import ./samples
import ./scenario { Timeout }
import ./session { ConnectionId }

pub type Who = first | second

pub data Rig {
  station: Outstation,
  connections: List<ConnectionId> = [],
  sequences: List<Int> = [14, 14],  // These soon wrap.
  elapsed: Duration = 0s,
  time: Moment = Moment.epoch(),  // for the events that a request causes
}

pub fn Rig.new(queue_size: Int = 300) -> Rig {
  settings = `"masters": [1, 2], "select_timeout_seconds": 2`
  dnp3 = "\"dnp3\": \{ {settings}, \"event_queue_size\": {queue_size} }"
  var rig = Rig { station: Outstation(samples.scenario(dnp3), Moment.epoch()) }
  for _ in Who.all { rig.connections.push(rig.station.connect()) }

  rig
}

fn Rig.now(self) -> MonotonicTime { MonotonicTime.distant_past() + @elapsed }

pub fn Rig.set_timeout(edit self, seconds: Timeout) { @station.set_select_timeout(seconds, @now()) }

pub fn Rig.send(edit self, who: Who, fragment: [u8]) -> List<u8> {
  request = application.parse_request(fragment) else panic("that isn't a request")
  address = u16(Int(who) + 1)
  response = @station.handle(address, @connections[Int(who)], request, @now(), @time)
  (response else return []).encode()
}

pub fn Rig.new_request(edit self, who: Who, rest: Str) -> List<u8> {
  @sequences[Int(who)] = (@sequences[Int(who)] + 1) % 16
  [u8(0xc0 + @sequences[Int(who)])] + hex.bytes(rest)
}

pub fn Rig.reconnect(edit self, who: Who) { @connections[Int(who)] = @station.connect() }
