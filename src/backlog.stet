// The lines that a connection had received, and had yet to read, when it ended.
import net
import tasks
import server/listener
import ./protocol { max_line_size }

// This is more than the system holds for a socket, so it only stops a phone that's still sending.
const max_size = 8 << 20

pub type Backlog { socket: net.ConnId, input: List<u8>, received: Int = 0 }

// A connection's own reads fail once a write has, so this goes on from the socket itself.
pub fn Backlog.new(connection: listener.Connection) -> Backlog {
  Backlog { socket: connection.socket, input: connection.buffered() }
}

// Never waits for the phone. Returns none if no whole line has arrived, or the next is too long.
pub fn Backlog.next_line(edit self) -> List<u8>? {
  loop {
    (whole, rest) = @input.cut('\n')
    line = whole.strip_suffix("\r") else whole
    if line.size > max_line_size { return none }
    if rest is not none {
      taken = copy line
      @input.remove_range(0, whole.size + 1)
      return taken
    }

    :ok(count) = Net.read_some(@socket, edit @input, 4 << 10) else return none
    @received += count
    if count == 0 or @received > max_size or tasks.sleep(0s) is not :woke { return none }
  }
}
