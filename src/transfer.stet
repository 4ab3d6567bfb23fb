// Sends a delivery's ranges over one connection, one at a time, until the delivery ends.
import crc
import io
import server/listener
import server/saved_state
import ./backlog { Backlog }
import ./changes
import ./checksums { Checksums }
import ./delivery { Delivery, range_timeout, Verdict }
import ./flow { Flow, may_have_second_thoughts, Sent, tick }
import ./ledger { Range }
import ./maps
import ./notices { Briefing }
import ./protocol
import ./refusal { Refusal }
import ./state { database, Link, State }
import ./timekeeper

spec fn awaits_last_offer(flow: Flow) -> Bool {
  if flow.sent is some(waiting) {
    last offer_range returned some(offered) and offered == waiting
  }
}

pub fn run(edit connection: listener.Connection, link: Link, folder: Path) {
  // It reads and changes the saved state only for its own link.
  claim before State.delivery_for(_, used) { used == link }
  claim before State.checksums_for(_, used) { used == link }
  claim before State.assign(_, used, _, _) { used == link }
  claim before State.settle(_, used, _, _, _) { used == link }
  claim before State.amend(_, used, _, _) { used == link }
  claim before State.end_as_changed(_, used) { used == link }
  claim before State.cancel(_, used) { used == link }
  claim before State.has_ended(_, used) { used == link }
  claim State.open never called and State.find never called
  claim State.busy_paid_links never called

  // There's no way around the functions that have claims on ranges, receipts and terms.
  claim never uses maps.OpenMap.read except [offer_range]
  claim never uses State.settle except [changes.settle]
  claim never uses changes.settle except [heed, changes.write_off_range]
  claim never uses State.amend except [changes.amend]
  claim never uses changes.amend except [heed]
  claim never uses State.cancel except [changes.cancel]
  claim never uses changes.cancel except [heed]

  // TERMS never runs ahead of the disk.
  claim before protocol.terms_line(delivery) {
    any State.delivery_for(_, _) returned saved { saved == delivery }
  }

  // A receipt is matched against the range that was last sent.
  claim before heed(flow: flow) { awaits_last_offer(flow) }

  var flow = Flow()
  carry_ranges(edit connection, edit flow, link, folder) catch e {
    // After any other failure, a line has been refused or couldn't be saved, and the rest can't
    // take effect in order.
    if e is listener.EndReason(_) | io.Error(_) { heed_backlog(connection, edit flow, link) }
    changes.write_off_range(link)
    fail e
  }
}

fn carry_ranges(edit connection: listener.Connection, edit flow: Flow, link: Link, folder: Path) {
  require flow.sent is none

  // Ranges and notices are worked out from the saved delivery.
  claim before offer_range(delivery: delivery) {
    any State.delivery_for(_, _) returned saved { saved == delivery }
  }

  claim before offer_range(checksums: checksums) {
    any State.checksums_for(_, _) returned saved { saved == checksums }
  }

  claim before Briefing.next_notice(_, delivery, _) {
    any State.delivery_for(_, _) returned saved { saved == delivery }
  }

  // The final account is that of a delivery that has ended, and a notice is the one that's due.
  claim before protocol.final_account(ending, ledger) {
    any State.delivery_for(_, _) returned saved {
      saved.ending == ending and saved.ledger == ledger
    }
  }

  claim before protocol.notice_line(notice, ledger) {
    last Briefing.next_notice returned some(due)
      and notice == due
      and (if notice is :missed(paid) { ledger.paid == paid })
  }

  claim before protocol.notice_line(_, ledger) {
    any State.delivery_for(_, _) returned saved { saved.ledger == ledger }
  }

  size = database.state().delivery_for(link).version.size
  flow.tell(edit connection, protocol.accepted(size))

  checksums = database.state().checksums_for(link)
  var briefing = Briefing(link.kind)
  loop {
    invariant awaits_last_offer(flow)

    delivery = database.state().delivery_for(link)
    if briefing.take_up_terms(delivery) {
      flow.tell(edit connection, protocol.terms_line(delivery))
    }

    if delivery.ending is some(ending) {
      return connection.send(protocol.final_account(ending, delivery.ledger))
    }

    if briefing.next_notice(delivery, timekeeper.now()) is some(notice) {
      flow.tell(edit connection, protocol.notice_line(notice, delivery.ledger))
    }

    if flow.sent is some(waiting) {
      if Clock.monotonic() - waiting.at > range_timeout { fail listener.EndReason.idle }
    } else if listener.is_draining() {
      // A shutdown is only heeded between ranges, so that it doesn't waste a paid one.
      fail listener.EndReason.draining
    } else {
      next = start_range(edit connection, edit flow, link, folder, delivery, checksums)
      if next is :end_as_changed {
        changes.end_as_changed(link)
        continue
      }
    }

    line = next_line(edit connection, link, delivery) else continue
    if heed(line, edit flow, link) is some(answer) { flow.tell(edit connection, answer) }
  }
}

// ## Sending a range

type NextStep = read_lines | end_as_changed

// Offers a range, and fails if the map has gone or can't be read. A CANCEL that has arrived comes
// before any trouble with the map, or a delivery whose map has gone would block its name.
fn start_range(
  edit connection: listener.Connection,
  edit flow: Flow,
  link: Link,
  folder: Path,
  delivery: Delivery,
  checksums: Checksums?,
) -> NextStep {
  flow.sent = offer_range(
    edit connection,
    edit flow,
    link,
    folder,
    delivery,
    checksums,
  ) catch io.Error(e) {
    flow.take_in(edit connection)
    if protocol.has_cancel(connection.buffered()) { return :read_lines }
    if e.reason is :changed { return :end_as_changed }
    fail e
  }

  :read_lines
}

// Sends a range if there's one for this connection now.
fn offer_range(
  edit connection: listener.Connection,
  edit flow: Flow,
  link: Link,
  folder: Path,
  delivery: Delivery,
  checksums: Checksums?,
) -> Sent? {
  // **Charged first.** It sends once at most, and only the range whose assignment has been saved,
  // with that range's bytes from the map and their checksum.
  claim never uses listener.Connection.send except [listener.Connection.send_while_reading]
  claim listener.Connection.send_while_reading.calls.size <= 1
  claim before listener.Connection.send_while_reading(_, message, _) {
    any saved_state.Database<State>.change<Range?>(_, _, _) returned some(range) {
      any maps.OpenMap.read(_, asked, _) returned bytes {
        asked == range
          and message == protocol.range_header(range, crc.crc32(0, bytes)).bytes + bytes
      }
    }
  }

  // A paid connection is only charged once it has looked for an AMEND or a CANCEL, and found none.
  claim before saved_state.Database.change {
    link.kind is :free or last may_have_second_thoughts returned false
  }

  claim before maps.open(_, name, version) {
    name == delivery.terms.map and version == delivery.version
  }

  claim before maps.OpenMap.read(_, _, expected) { expected == checksums }

  // What it returns is what a receipt has to match.
  claim if succeeds and result is some(sent) {
    any State.assign(_, _, _, _) returned assigned { assigned == sent.range }
  }

  claim if succeeds and result is some(sent) {
    any maps.OpenMap.read(_, asked, _) returned bytes {
      sent.range == asked and sent.checksum == crc.crc32(0, bytes)
    }
  }

  // This comes first so that a connection that's only waiting notices a new version too.
  map = maps.open(folder, delivery.terms.map, delivery.version)
  if not delivery.has_work_for(link.kind, timekeeper.now()) { return none }
  wanted = flow.range_size

  // A charge is never refunded, so none is made for bytes that have changed, for a phone that's
  // known to have gone, or on terms that the phone has already asked to change or cancel.
  if link.kind is :paid {
    _ = map.read(delivery.ledger.last_missing(wanted), checksums)

    // A line that came before a close still has to be read.
    flow.take_in(edit connection)
    if may_have_second_thoughts(connection) { return none }
    if flow.has_closed { fail listener.EndReason.closed }
  }

  // The charge is on disk before a byte is sent, so no crash can make the server forget it.
  range = try timekeeper.change((state, now) => state.assign(link, wanted, now))
  bytes = map.read(range, checksums)

  sent = Sent { range, checksum: crc.crc32(0, bytes), at: Clock.monotonic() }

  // A write only times out on silence, so a phone that reads slowly could otherwise outlast this.
  message = concat([protocol.range_header(range, sent.checksum), bytes])
  flow.send(edit connection, message, range_timeout)
  sent
}

// ## The phone's lines

// Waits for a line from the phone. Returns none after a tick, or as soon as the delivery differs
// from `seen`, even if part of a line has arrived.
fn next_line(edit connection: listener.Connection, link: Link, seen: Delivery) -> List<u8>? {
  news = database.watch(state => state.has_news(link, seen))
  if connection.wait_for_more_input_or(news.key, tick, () => news.is_due()) is not :input {
    return none
  }

  is_partial =
    not connection.buffered().has('\n') and connection.buffered_size() <= protocol.max_line_size
  if is_partial { none } else { connection.read_line(protocol.max_line_size) }
}

// A line that has arrived counts, even if the phone will never hear the answer.
fn heed_backlog(connection: listener.Connection, edit flow: Flow, link: Link) {
  var backlog = Backlog(connection)
  while backlog.next_line() is some(line) {
    invariant flow.sent is none or flow.sent == old flow.sent

    _ = heed(line, edit flow, link) catch Refusal(_) { return }
  }
}

// Acts on a line from the phone, and returns any answer that's for this connection alone.
fn heed(line: [u8], edit flow: Flow, link: Link) -> Text? {
  // **Checked ranges.** A range only counts as intact if the receipt matches the one on its way.
  claim before changes.settle(_, is_intact, _) {
    old flow.sent is some(offered)
      and last protocol.parse_message returned some(:got(receipt))
      and receipt.offset == offered.range.offset
      and is_intact == (receipt.checksum == offered.checksum)
  }

  // **Amending.** The terms change only to those in the line that this connection has just read.
  claim before changes.amend(_, amendment) {
    last protocol.parse_message returned some(:amend(asked)) and amendment == asked
  }

  // **Cancelling.** A delivery is cancelled only if this connection has just read a CANCEL.
  claim before changes.cancel { last protocol.parse_message returned some(:cancel) }

  claim flow.sent is none or flow.sent == old flow.sent

  match protocol.parse_message(line) else fail Refusal.bad {
    :got(receipt) => {
      answered = flow.sent.take() else fail Refusal.order
      if receipt.offset != answered.range.offset { fail Refusal.order }

      is_intact = receipt.checksum == answered.checksum
      took = Clock.monotonic() - answered.at
      flow.resize_ranges(is_intact, took)
      changes.settle(link, is_intact, took)
      changes.set_apart_if_ended(link)
      none
    }
    :amend(amendment) => answer_to(changes.amend(link, amendment), link)
    :quote(deadline) => quote(link, deadline)
    :cancel => {
      changes.cancel(link)
      none  // Each connection is about to send the END.
    }
  }
}

// Returns none if the answer is the TERMS or END that each connection is about to send.
fn answer_to(verdict: Verdict, link: Link) -> Text? {
  match verdict {
    :amended | :ended => none
    :outdated => protocol.terms_line(database.state().delivery_for(link))
    :past => protocol.declined_as_past
  }
}

// Returns the answer, or none if that's the END that the connection is about to send.
fn quote(link: Link, deadline: Moment) -> Text? {
  claim never uses saved_state.Database.change

  delivery = database.state().delivery_for(link)
  if delivery.ending is not none { return none }
  protocol.quote_line(delivery.quote(deadline, timekeeper.now()))
}
