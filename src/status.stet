// The reply to the console's `status`. It tells the truth, including what the trainees' points
// hide.
import ./gate { Gate, percent }
import ./link { Address }
import ./outstation { Outstation }
import ./session { Session }

pub fn report(station: Outstation) -> Text {
  plant = station.plant
  var text = "time {station.clock.elapsed.seconds()} s, lake {plant.level.to_fixed(3)} m, "
  text.add("inflow {plant.inflow.to_fixed(1)} m3/s, outflow {plant.outflow().to_fixed(1)} m3/s\n")
  for index, each_gate in plant.gates {
    text.add(gate_line(index + 1, each_gate, plant.flow_through(each_gate)))
  }

  for master in station.sessions.keys().sorted() {
    text.add(master_line(master, station.sessions.at(master)))
  }

  text.add("select timeout {station.select_timeout_seconds} s\n")
  text + "{station.clock.line()}\n"
}

fn gate_line(number: Int, of: Gate, flow: F64) -> Text {
  var parts: List<Text> = ["{percent(of.opening())} open", "{flow.to_fixed(1)} m3/s"]
  if not of.is_at_rest() { parts.push("moving to {percent(of.target_opening())}") }
  for fault in gate.Fault.all {
    if of.has_fault(fault) { parts.push("fault {fault.name}") }
  }

  "gate {number}: {parts.join(", ")}\n"
}

fn master_line(master: Address, of: Session) -> Text {
  overflow = if of.queue.has_overflowed() { ", overflowed" } else { "" }
  "master {master}: {of.queue.size().with_noun("event", "events")} queued{overflow}\n"
}
