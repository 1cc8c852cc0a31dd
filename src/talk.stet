// Handles one connection from a master.
import net
import shared_state
import server/listener
import ./application
import ./channel { Channel }
import ./link { Address, Frame }
import ./outstation { Shared }
import ./scenario { Dnp3 }
import ./session { Superseded }

pub const options: listener.Options = listener.Options {
  idle_timeout: 10m,  // Masters may poll slowly.
  read_timeout: 30s,
  shutdown_timeout: 4s,
  files_per_connection: 0,
  limits: outstation.change_limits,
  // The listener's test for a browser's protocols can take a frame's addresses for STUN.
  // `handle_connection` keeps those protocols out, since none begins with 05 64.
  http: true,
}

pub fn handle_connection(edit connection: listener.Connection, dnp3: Dnp3) {
  // This comes before any wait, or an abandoned connection whose bytes are late would seem newer.
  id = shared_state.change(Shared, (station, _) => station.connect())

  // Skipping noise would let a client of some other protocol smuggle a frame in.
  connection.mark_idle()
  if connection.peek(link.start.size) != link.start { return }

  var channels = Map.of(dnp3.masters, master => (master, Channel(dnp3.outstation, master)))
  loop {
    connection.mark_idle()
    frame = read_frame(edit connection)
    master = Address.of(frame.source) else continue
    edit channel = channels.get(master) else continue
    received = channel.receive(frame)
    connection.send(received.reply)

    request = application.parse_request(received.fragment else continue) else continue
    response = shared_state.change(
      Shared,
      (station, _) => station.handle(master, id, request, Clock.monotonic(), Clock.now()),
    ) catch Superseded(_) {
      return
    }

    connection.send(channel.wrap((response else continue).encode()))
  }
}

// Returns the next frame that isn't damaged.
fn read_frame(edit connection: listener.Connection) -> Frame {
  loop {
    match link.scan(connection.buffered()) {
      :incomplete => connection.fill_buffer()
      :damaged(size) => {
        connection.skip(size)

        // No frame is under way, so the master has the longer of the two timeouts.
        if connection.buffered_size() == 0 { connection.mark_idle() }
      }
      :frame(frame, size) => {
        connection.skip(size)
        return frame
      }
    }
  }
}

// DNP3 has no message for the end of a connection.
pub fn send_goodbye(_socket: net.Conn, _reason: listener.EndReason) {}
