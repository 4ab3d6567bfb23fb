// How one connection stands, and how it's written to without losing the phone's lines.
import tasks
import server/listener
import ./delivery { range_timeout }
import ./ledger { Range }
import ./protocol

const min_range_size = 8 << 10
pub const max_range_size = 256 << 10
const range_duration = 2s  // Ranges are sized to take about this long.

// How often a connection looks at the time while nothing else happens.
pub const tick = 1s

// A connection looks at no more than this much of the input that it has yet to read.
const max_lookahead = 64 << 10

// A range that the phone has yet to confirm.
pub data Sent { range: Range, checksum: u32, at: MonotonicTime }

pub type Flow {
  pub sent: Sent? = none,
  pub readonly range_size: Size = min_range_size,  // that of the next one
  pub readonly has_closed: Bool = false,           // The phone's close is only reported once.
}

pub fn Flow.new() -> Flow { Flow {} }

// Small ranges lose less when a connection drops, and large ones spend less time on round trips.
pub fn Flow.resize_ranges(edit self, was_intact: Bool, took: Duration) {
  if not was_intact or took > range_duration {
    @range_size = max(@range_size / 2, min_range_size)
  } else if took < range_duration / 2 {
    @range_size = min(@range_size * 2, max_range_size)
  }
}

// ## Writing

// A phone that asks and doesn't read can stall this, which mustn't extend its range's minute. The
// last tick is for a warning that comes as the minute ends.
pub fn Flow.tell(edit self, edit connection: listener.Connection, line: Str) {
  limit = if @sent is some(waiting) {
    max(range_timeout - (Clock.monotonic() - waiting.at), tick)
  } else {
    forever
  }

  @send(edit connection, line, limit)
}

// Writing to a phone that has gone brings a reset, which may discard the lines that the system
// still holds. So this takes them in first, and while it waits.
pub fn Flow.send(edit self, edit connection: listener.Connection, message: [u8], limit: Duration) {
  @take_in(edit connection)
  tasks.limit_waits(limit, () => connection.send_while_reading(message, max_lookahead))
}

// ## Looking ahead

// Adds any input that has arrived to the connection's buffer, and notes a close.
pub fn Flow.take_in(edit self, edit connection: listener.Connection) {
  @has_closed = @has_closed or has_hung_up(edit connection)
}

// This also takes in any input that has arrived, without reading it.
pub fn has_hung_up(edit connection: listener.Connection) -> Bool {
  connection.wait_for(tasks.Notify.new(), 0s, () => false) is :peer_closed
}

// Whether an AMEND or a CANCEL is waiting. Other lines don't count unless they could be hiding one,
// or a stream of them would hold up paying.
pub fn may_have_second_thoughts(connection: listener.Connection) -> Bool {
  connection.buffered_size() >= max_lookahead
    or protocol.has_amendment(connection.buffered())
    or protocol.has_cancel(connection.buffered())
}
