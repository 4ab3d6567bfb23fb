// Lets a phone in, and tells it why if its connection has to close.
import error
import io
import net
import uuid
import server/auth_throttle
import server/config
import server/listener
import ./delivery { ConnectionId }
import ./estimate { Speed }
import ./flow
import ./maps { Survey }
import ./protocol
import ./refusal { Refusal }
import ./roster { Roster }
import ./state { database, DeliveryKey, Link, State }
import ./timekeeper
import ./transfer

pub const options: listener.Options = listener.Options {
  request_read_timeout: 30s,
  shutdown_timeout: 4s,
  memory_per_connection: 3 * flow.max_range_size,

  // In that queue, a new phone would wait behind each one whose map is being read.
  queues_new_callers: false,
}

pub data Setup { couriers: config.Tokens, maps: Path, paid_speed: Speed }

pub fn handle_connection(edit connection: listener.Connection, setup: Setup) {
  serve(edit connection, setup) catch e {
    match e {
      listener.EndReason(reason) => fail reason
      Refusal(reason) => connection.send(protocol.refused(reason))
      io.Error { reason: :missing, .. } => connection.send(protocol.refused(:missing))
      io.Error(failure) => {
        Log.line("can't read a map: {failure}")
        connection.send(protocol.refused(:down))
      }
      error.Error(failure) => {
        Log.line("can't save a change: {failure}")
        connection.send(protocol.refused(:down))
      }
    }
  }
}

pub fn send_goodbye(socket: net.Conn, reason: listener.EndReason) {
  match reason {
    :full | :draining => _ = Net.write(socket, protocol.refused(:down))
    :too_long => _ = Net.write(socket, protocol.refused(:bad))
    :idle | :stopped(_) | :closed | :aborted => {}
  }
}

fn serve(edit connection: listener.Connection, setup: Setup) {
  // A connection only reaches the delivery that its OPEN line names, under the courier whose token
  // that line has, and on the terms that it states.
  claim before State.open(_, link, _, _, _) { is_authorized(link) }
  claim before State.find(_, link) { is_authorized(link) }
  claim before State.has_ended(_, link) { is_authorized(link) }
  claim State.busy_paid_links never called
  claim never uses State.amend except [transfer.run]
  claim never uses State.cancel except [transfer.run]
  claim before transfer.run(_, link, _) { is_authorized(link) }

  // **The limit.** An OPEN starts and changes nothing unless its courier has room for it.
  claim before State.open(_, link, _, _, _) {
    any Roster.enter(entered, _) returned some(_) { entered == link }
  }

  connection.mark_idle()
  line = connection.read_line(protocol.max_line_size)
  request = protocol.parse_open(line) else fail Refusal.bad
  key: DeliveryKey = (identify(connection.socket, request.token, setup.couriers), request.delivery)
  id = ConnectionId("{uuid.v4(Random.bytes(16))}")
  link = Link { key, terms: request.terms, kind: request.kind, id }
  _entry = Roster.enter(link, database.state().has_ended(link)) else fail Refusal.busy

  survey = survey_if_new(edit connection, link, setup.maps)
  replaced = timekeeper.change((state, now) => {
    earlier = if state.has_ended(link) { none } else { state.find(link)?.connection(link.kind) }
    state.open(link, survey, setup.paid_speed, now)
    earlier
  })

  // The old connection may be stuck in a write, and not find out for a minute.
  if replaced is some(older) { Roster.leave(Link { ..link, id: older }) }

  transfer.run(edit connection, link, setup.maps)
}

// Each new delivery reads its map afresh, since nothing else shows that the bytes are the same. One
// that's resumed has its checksums, and doesn't have to wait.
fn survey_if_new(edit connection: listener.Connection, link: Link, folder: Path) -> Survey? {
  if database.state().find(link) is not none { return none }

  survey = maps.survey(folder, link.terms.map, () => {
    give_way_to_newer(link)
    if listener.is_draining() { fail listener.EndReason.draining }
    if flow.has_hung_up(edit connection) { fail listener.EndReason.closed }
  })

  give_way_to_newer(link)
  survey
}

// An OPEN that was slow to read its map mustn't replace a later one, or pile up in its place.
fn give_way_to_newer(link: Link) {
  if not Roster.is_newest(link) { fail Refusal.replaced }
}

spec fn is_authorized(link: Link) -> Bool {
  any protocol.parse_open(_) returned some(request) {
    link.key.1 == request.delivery
      and link.terms == request.terms
      and link.kind == request.kind
      and any auth_throttle.verify_token_text(_, token, _) returned :valid(courier) {
        token == request.token and courier == link.key.0
      }
  }
}

// Returns the courier's name.
fn identify(socket: net.Conn, token: Str, couriers: config.Tokens) -> Text {
  match auth_throttle.verify_token_text(socket, token, couriers) {
    :valid(courier) => courier
    :invalid => fail Refusal.token
    :try_later => fail Refusal.down
  }
}
