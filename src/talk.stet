// Handles one connection from a master.
import net
import tasks
import server/listener
import ./channel { Channel }
import ./link { Frame }

const outstation_address = 10
const master_address = 1

pub const options: listener.Options = listener.Options {
  idle_timeout: 10m,  // Masters may poll slowly.
  read_timeout: 30s,
  shutdown_timeout: 4s,
  files_per_connection: 0,
  limits: tasks.Limits { cpu: :per_slice(10s), memory: 1 << 20 },
}

pub fn handle_connection(edit connection: listener.Connection) {
  // Skipping noise would let a client of some other protocol smuggle a frame in.
  connection.mark_idle()
  if connection.peek(link.start.size) != link.start { return }

  var channel = Channel(outstation_address, master_address)
  loop {
    connection.send(channel.receive(read_frame(edit connection)).reply)
    connection.mark_idle()
  }
}

// Returns the next frame that isn't damaged.
fn read_frame(edit connection: listener.Connection) -> Frame {
  loop {
    match link.scan(connection.buffered()) {
      :incomplete => connection.fill_buffer()
      :damaged(size) => connection.skip(size)
      :frame(frame, size) => {
        connection.skip(size)
        return frame
      }
    }
  }
}

// DNP3 has no message for the end of a connection.
pub fn send_goodbye(_socket: net.Conn, _reason: listener.EndReason) {}
