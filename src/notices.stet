// Decides what to tell a connection about how its delivery is going.
import ./clocks { Now }
import ./delivery { ConnectionId, Delivery }
import ./estimate { Outlook }
import ./terms { Kind }

// Bad news goes out at once. Better news has to last this long first, so that an estimate on the
// edge doesn't keep the phone buzzing.
const settling_time = 10s

pub type Notice = outlook(Outlook) | missed(paid: Size)

table severity(notice: Notice) -> Int {
  :outlook(:free)     => 0
  :outlook(:paid(_))  => 1
  :outlook(:short(_)) => 2
  :missed(_)          => 3
}

// What one connection has been told. A new connection starts afresh, so it hears any warning that
// came while the phone had no signal.
pub type Briefing {
  kind: Kind,
  amendment_number: Int = 0,  // that of the terms that `told` goes by
  told: Notice? = none,
  told_at: Moment = Moment.epoch(),
  as_bad_at: Moment = Moment.epoch(),  // when things last looked at least as bad as `told`
  other: ConnectionId? = none,         // the other kind of connection, when this one last looked
}

pub fn Briefing.new(kind: Kind) -> Briefing {
  claim result.told is none and result.amendment_number == 0

  Briefing { kind }
}

// Returns whether TERMS is due. If so, it starts afresh as a new connection does, since what it was
// told went by the old terms.
pub fn Briefing.take_up_terms(edit self, delivery: Delivery) -> Bool {
  claim result == (old @amendment_number != delivery.amendment_number)
  claim @amendment_number == delivery.amendment_number
  claim if result { @told is none } else { self == old self }

  if @amendment_number == delivery.amendment_number { return false }
  self = Briefing { kind: @kind, amendment_number: delivery.amendment_number }
  true
}

// Returns the notice to send now, if there is one.
pub fn Briefing.next_notice(edit self, delivery: Delivery, now: Now) -> Notice? {
  spec will_miss = delivery.estimate(now) is some(estimate) and estimate.both_will_miss()

  // **The warning.** As soon as the estimate shows that both together will miss the deadline, a
  // warning is either sent or still stands. It's never sent otherwise.
  claim if will_miss { @told is some(:outlook(:short(_)) | :missed(_)) }
  claim if result is some(:outlook(:short(_))) { will_miss }
  claim if result is some(:missed(_)) { now.date > delivery.terms.deadline }
  claim @told == if result is none { old @told } else { result }
  claim @amendment_number == old @amendment_number

  // A notice says how things stand now, and a new connection doesn't have to wait for one.
  claim if result is some(:outlook(outlook)) {
    delivery.estimate(now) is some(estimate) and outlook == estimate.outlook()
  }

  claim if delivery.estimate(now) is not none { @told is not none }

  // A phone is never left thinking that free delivery will do when the estimate says it won't.
  claim if delivery.estimate(now) is some(estimate) and not estimate.free_will_finish() {
    @told is not some(:outlook(:free))
  }

  // Past the deadline, the last account that it was given has every charge so far.
  claim if now.date > delivery.terms.deadline { @told == :missed(delivery.ledger.paid) }

  notice: Notice = if now.date > delivery.terms.deadline {
    :missed(delivery.ledger.paid)
  } else {
    :outlook((try delivery.estimate(now)).outlook())
  }

  // The phone hears both connections, and a new one may have withdrawn this one's bad news.
  other = delivery.connection(if @kind is :free { :paid } else { :free })
  is_in_doubt = other != @other and @told is some(:outlook(:paid(_) | :short(_)))
  @other = other

  if @told is some(told) {
    if severity(notice) >= severity(told) { @as_bad_at = now.steady() }
    if not is_in_doubt and not @is_news(told, notice, now) { return none }
  }

  @told = notice
  @told_at = now.steady()
  @as_bad_at = now.steady()
  notice
}

fn Briefing.is_news(self, told: Notice, notice: Notice, now: Now) -> Bool {
  if severity(notice) > severity(told) { return true }
  if severity(notice) < severity(told) { return has_settled(@as_bad_at, now) }

  // A charge from just before the deadline may have been on its way to the disk at first.
  if notice is :missed(_) { return notice != told }

  // A new starting time tells the phone when to open a paid connection. One that's open already
  // doesn't need it, and would be billed for the line.
  (:outlook(:paid(earlier)), :outlook(:paid(later))) = (told, notice) else return false
  @kind is :free and (later - earlier).abs() >= settling_time and has_settled(@told_at, now)
}

fn has_settled(since: Moment, now: Now) -> Bool { now.steady() - since >= settling_time }
