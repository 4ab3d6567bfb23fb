// One map on its way to one phone. It outlives the connections that carry it.
import server/store
import ./clocks { Now }
import ./estimate { Estimate, Speed }
import ./gauges { FreeGauge, PaidGauge }
import ./ledger { Ledger, Range }
import ./maps { Version }
import ./terms { Amendment, Kind, Terms }

// How long a range may stay unconfirmed before it counts as lost.
pub const range_timeout = 60s

// A new delivery has no estimate until its free connection has had this long to show its speed, or
// a tenth of the time to the deadline if that's less.
const trial = 3s

// This near the deadline, there's no time to wait for a lost signal to leave the averages.
const last_stretch = 10s

pub type Ending =
  | on_time
  | late
  | changed  // The map was replaced partway, so the rest wouldn't fit what the phone has.
  | cancelled

// What became of an amendment. Only the first of these changes anything.
pub type Verdict =
  | amended
  | outdated  // Its number isn't above the one in force.
  | past      // Its deadline isn't ahead.
  | ended

// What another deadline would take.
pub type Quote =
  | need(cap: Int, short: Size)  // Even with this cap, the map would be `short` bytes short.
  | past
  | early  // There's no estimate yet.

pub type ConnectionId = distinct Text

pub type Delivery {
  pub readonly terms: Terms,  // those in force
  pub readonly version: Version,
  pub readonly ledger: Ledger,
  pub readonly ending: Ending? = none,
  free_connection: ConnectionId? = none,
  paid_connection: ConnectionId? = none,
  free_gauge: FreeGauge,
  paid_gauge: PaidGauge,
  paid_range_sent: Moment = Moment.epoch(),  // when the latest was assigned, in steady time
  pub readonly amendment_number: Int = 0,
  amended_from: Terms? = none,  // the first terms, once they've been amended

  // Whether the trial was over at the last amendment. If so, a later deadline can't bring it back.
  was_amended_after_trial: Bool = false,

  // How far the clock had been set back when the terms were set. The trial's length goes by the
  // time that they gave then, so a later step can't bring it back.
  set_back_at_terms: Duration = 0s,
}
  // The ledger is for the map and the cap that the courier asked for.
  claim @ledger.cap == @terms.cap and @ledger.size == @version.size

  // **Done.** A delivery is only done when no byte is missing.
  claim if @ending is some(:on_time | :late) { @ledger.missing() == 0 }

  // Nothing but a confirmation delivers bytes, and nothing but an assignment changes the account.
  claim every method except [confirm] { @ledger.missing() == (old self).ledger.missing() }
  claim every method except [confirm] { @ledger.kept() == (old self).ledger.kept() }
  claim every method except [assign] { @ledger.paid == (old self).ledger.paid }

  // An ending is final, and so is its account. Only a confirmation can end a delivery as done.
  claim every method {
    if old @ending is not none {
      @ending == old @ending and @ledger.paid == (old self).ledger.paid
    }
  }

  claim every method except [confirm, cancel] { @ending == old @ending or @ending == :changed }

  // **The terms** change only by an amendment, and not once the delivery has ended.
  claim every method except [amend] { @has_terms_of(old self) }
  claim every method { @first_terms() == (old self).first_terms() }
  claim every method {
    if old @ending is not none { @has_terms_of(old self) }
  }

  // The speeds move only when a range is confirmed or lost.
  claim every method except [confirm, abandon, attach, measure] {
    @free_gauge == old @free_gauge and @paid_gauge == old @paid_gauge
  }

  claim every method except [assign] { @paid_range_sent == old @paid_range_sent }
  claim every method { @free_gauge.since == (old self).free_gauge.since }

pub Delivery is store.Row

pub fn Delivery.new(terms: Terms, version: Version, paid_speed: Speed, now: Now) -> Delivery {
  claim result.terms == terms and result.version == version
  claim result.first_terms() == terms and result.amendment_number == 0
  claim result.ledger == Ledger(version.size, terms.cap)
  claim if version.size == 0 { result.ending == :on_time } else { result.ending is none }
  claim result.free_gauge == FreeGauge(now.steady()) and result.paid_gauge == PaidGauge(paid_speed)

  Delivery {
    terms,
    version,
    ledger: Ledger(version.size, terms.cap),
    ending: if version.size == 0 { :on_time } else { none },
    free_gauge: FreeGauge(now.steady()),
    paid_gauge: PaidGauge(paid_speed),
    set_back_at_terms: now.set_back,
  }
}

// ## The terms

// The terms that the delivery began with, which every OPEN has to state.
pub fn Delivery.first_terms(self) -> Terms { @amended_from else @terms }

pub spec fn Delivery.has_terms_of(self, was: Delivery) -> Bool {
  @terms == was.terms
    and @amendment_number == was.amendment_number
    and @first_terms() == was.first_terms()
}

pub fn Delivery.amend(edit self, amendment: Amendment, now: Now) -> Verdict {
  // **Amending.** It takes effect just if it's newer than the terms in force and still in time.
  claim result
    == if old @ending is not none {
      Verdict.ended
    } else if amendment.number <= old @amendment_number {
      Verdict.outdated
    } else if now.date < amendment.deadline {
      Verdict.amended
    } else {
      Verdict.past
    }

  claim if result is :amended {
    @amendment_number == amendment.number
      and @terms.map == (old self).terms.map
      and @terms.deadline == amendment.deadline
      and @terms.cap == max(amendment.cap, @ledger.paid)
  } else {
    self == old self
  }

  // The phone keeps what it has, its connections, and the ranges that are on their way.
  claim @ledger.differs_only_in_cap((old self).ledger)
  claim every kind: Kind { @connection(kind) == (old self).connection(kind) }

  // A courier who has had an estimate doesn't have to wait for another.
  claim if not (old self).is_on_trial(now) { not @is_on_trial(now) }

  if @ending is not none { return :ended }
  if amendment.number <= @amendment_number { return :outdated }
  if amendment.deadline <= now.date { return :past }

  @was_amended_after_trial = @has_finished_trial(now)
  @set_back_at_terms = now.set_back
  @amended_from = @first_terms()
  @amendment_number = amendment.number
  @ledger.set_cap(amendment.cap)
  @terms = Terms { ..@terms, deadline: amendment.deadline, cap: @ledger.cap }
  :amended
}

// ## The trial

spec fn Delivery.is_on_trial(self, now: Now) -> Bool {
  began = @free_gauge.since
  not @was_amended_after_trial
    and 0s <= now.steady() - began < 3s
    and now.steady() - began < (@terms.deadline + @set_back_at_terms - began) / 10
}

// In steady time, by the terms in force.
fn Delivery.trial_ends(self) -> Moment {
  began = @free_gauge.since
  steady_deadline = @terms.deadline + @set_back_at_terms
  began + min(trial, (steady_deadline - began) / 10)
}

// A time before the delivery began means that the clock was set back while the server was down,
// which mustn't start the trial again.
fn Delivery.has_finished_trial(self, now: Now) -> Bool {
  @was_amended_after_trial or now.steady() >= @trial_ends() or now.steady() < @free_gauge.since
}

// ## The estimate

spec fn Delivery.time_on_way(self, now: Now) -> Duration {
  min(max(now.steady() - @paid_range_sent, 0s), 60s)
}

// Whether it's the last ten seconds before `deadline`, and free wireless has gone quiet.
spec fn Delivery.has_lost_signal(self, deadline: Moment, now: Now) -> Bool {
  deadline - now.date <= 10s and @free_gauge.bytes_within(3s, now.steady()) == 0
}

// Returns none during the trial.
pub fn Delivery.estimate(self, now: Now) -> Estimate? {
  claim if result is some(estimate) {
    estimate.now == now.date
      and estimate.deadline == @terms.deadline
      and estimate.missing == @ledger.missing()
      and estimate.free_speed == @free_speed(@terms.deadline, now)
      and 0 <= estimate.budget - (@terms.cap - @ledger.paid) <= @ledger.paid_out
  }

  // **The paid speed.** It's the measured one, unless the range that's on its way would lower it
  // even by arriving now. After a minute that range counts as lost, and can't add to the budget.
  claim if result is some(estimate) {
    expected = if now.steady() - @paid_range_sent < 60s { @ledger.paid_out } else { 0 }
    measured = @paid_gauge.speed()
    at_best = @paid_gauge.with_range(expected, @time_on_way(now)).speed()
    estimate.paid_speed == (if @ledger.paid_out == 0 { measured } else { min(measured, at_best) })
      and estimate.budget == @terms.cap - @ledger.paid + expected
  }

  claim if now.steady() >= @free_gauge.since + 3s { result is not none }
  claim (result is none) == @is_on_trial(now)

  if not @has_finished_trial(now) { return none }

  Estimate {
    now: now.date,
    deadline: @terms.deadline,
    missing: @ledger.missing(),
    free_speed: @free_speed(@terms.deadline, now),
    paid_speed: @paid_speed(now),
    budget: @ledger.unspent() + @paid_bytes_expected(now),
  }
}

pub fn Delivery.quote(self, deadline: Moment, now: Now) -> Quote {
  claim (result is :past) == (deadline <= now.date)
  claim (result is :early) == (now.date < deadline and @is_on_trial(now))

  // **The quote.** Its cap is the charges, and what neither free delivery nor the range that's on
  // its way will carry.
  claim if result is :need(cap, _) {
    free = @free_speed(deadline, now) * (deadline - now.date).ms() / 1_000
    expected = if now.steady() - @paid_range_sent < 60s { @ledger.paid_out } else { 0 }
    cap == @ledger.paid + max(@ledger.missing() - free - expected, 0)
  }

  if deadline <= now.date { return :past }
  in_force = @estimate(now) else return :early
  estimate = Estimate { ..in_force, deadline, free_speed: @free_speed(deadline, now) }
  expected = @paid_bytes_expected(now)
  budget = max(estimate.shortfall(), expected)
  short = if (Estimate { ..estimate, budget }).outlook() is :short(bytes) { bytes } else { 0 }
  :need(@ledger.paid + budget - expected, short)
}

// **A quote can be acted on.** A courier who amends at once to its cap, or to any higher one, is
// warned of just the bytes that it said, if any. With a lower cap there's always a warning. Nothing
// calls this.
pub fn keeps_its_quote(edit delivery: Delivery, amendment: Amendment, now: Now) -> ProofOnly<Bool> {
  claim result

  :need(cap, short) = delivery.quote(amendment.deadline, now) else return proof_only(true)
  if delivery.amend(amendment, now) is not :amended { return proof_only(true) }
  estimate = delivery.estimate(now) else return proof_only(false)
  warned = if estimate.outlook() is :short(bytes) { bytes } else { 0 }
  proof_only(if delivery.terms.cap >= cap { warned == short } else { warned > 0 })
}

// The speed that free wireless is counted on for, from now until `deadline`.
fn Delivery.free_speed(self, deadline: Moment, now: Now) -> Size {
  claim result
    == if @has_lost_signal(deadline, now) { 0 } else { @free_gauge.cautious_speed(now.steady()) }

  if deadline - now.date <= last_stretch and @free_gauge.is_quiet(now.steady()) { return 0 }
  @free_gauge.cautious_speed(now.steady())
}

// A range that's taking too long lowers the speed already, before anyone knows if it's lost.
fn Delivery.paid_speed(self, now: Now) -> Speed {
  if @ledger.paid_out == 0 { return @paid_gauge.speed() }
  at_best = @paid_gauge.with_range(@paid_bytes_expected(now), @paid_range_age(now))
  min(@paid_gauge.speed(), at_best.speed())
}

// The bytes that have been charged and may still arrive. A range that's a minute old counts as
// lost, even before its connection writes it off.
fn Delivery.paid_bytes_expected(self, now: Now) -> Size {
  if @paid_range_age(now) < range_timeout { @ledger.paid_out } else { 0 }
}

// This is at least 0 even if the clock was set back while the server was down.
fn Delivery.paid_range_age(self, now: Now) -> Duration {
  (now.steady() - @paid_range_sent).clamp(0s, range_timeout)
}

// ## Connections

pub fn Delivery.connection(self, kind: Kind) -> ConnectionId? {
  match kind {
    :free => @free_connection
    :paid => @paid_connection
  }
}

// Whether only the connections, and the ranges that were on their way, differ from `was`.
pub spec fn Delivery.carries_on_from(self, was: Delivery) -> Bool {
  @has_terms_of(was)
    and @version == was.version
    and @ending == was.ending
    and @ledger.paid == was.ledger.paid
    and @ledger.kept() == was.ledger.kept()
    and @ledger.missing() == was.ledger.missing()
}

// The newest connection of each kind wins, since one that has lost its signal often looks open.
pub fn Delivery.attach(edit self, kind: Kind, id: ConnectionId, now: Now) {
  claim @carries_on_from(old self) and @has_measured(old self, kind, 0, 0s, now)

  // The new connection can't confirm a range that was sent to the old one.
  claim @connection(kind) == id and @ledger.unconfirmed(kind) is none
  claim @ledger.spares_other((old self).ledger, kind)

  @abandon(kind, now)
  match kind {
    :free => @free_connection = id
    :paid => @paid_connection = id
  }
}

// ## Ranges

pub fn Delivery.has_work_for(self, kind: Kind, now: Now) -> Bool {
  if @ending is not none { return false }
  match kind {
    :free => true
    :paid =>
      @ledger.unspent() > 0 and @estimate(now) is some(estimate) and estimate.is_time_to_pay()
  }
}

// Picks the next range for this kind of connection, and charges for it if that's paid.
pub fn Delivery.assign(edit self, kind: Kind, wanted: Size, now: Now) -> Range? {
  // **The account.** A paid range is charged in full, and a free one costs nothing.
  claim @ledger.paid - (old self).ledger.paid
    == if kind is :paid and result is some(range) { range.size } else { 0 }

  // The range that's returned is the one that a receipt on this connection will confirm.
  claim if result is not none { @ledger.unconfirmed(kind) == result }
  claim @ledger.spares_other((old self).ledger, kind)

  // Each paid range is timed from when it's assigned.
  claim if kind is :paid and result is not none { @paid_range_sent == now.steady() }
  claim if kind is :free { @paid_range_sent == old @paid_range_sent }

  // **Last resort.** No paid range is assigned while the estimate says that free delivery will
  // finish in time, and none is larger than what free delivery will fall short by.
  claim if kind is :paid and result is some(range) {
    (old self).estimate(now) is some(estimate)
      and not estimate.free_will_finish()
      and estimate.is_time_to_pay()
      and range.size <= estimate.shortfall()
  }

  // **Good wireless.** A courier never pays while free wireless has kept up twice the speed that
  // would finish the map in the time that's left, unless its signal is lost in the last ten
  // seconds.
  claim every needed: Size {
    if needed * (@terms.deadline - now.date).ms() >= (old self).ledger.missing() * 1_000
        and @free_gauge.has_kept_up(2 * needed, now.steady())
        and not @has_lost_signal(@terms.deadline, now) {
      @ledger.paid == (old self).ledger.paid
    }
  }

  // **A lost signal.** In the last ten seconds, nothing is left to free wireless that has gone
  // quiet. A paid range is then as large as the connection, the map and the cap allow.
  claim if kind is :paid
      and old @ending is none
      and not @is_on_trial(now)
      and now.date < @terms.deadline
      and @has_lost_signal(@terms.deadline, now) {
    @ledger.paid == min((old self).ledger.paid + min(wanted, @ledger.missing()), @terms.cap)
  }

  // A connection that asks gets a range, if it's free or if it's time to pay and the cap allows.
  claim if wanted > 0 and old @ending is none and (old self).ledger.missing() > 0 {
    match kind {
      :free => result is not none
      :paid => if (old self).estimate(now) is some(estimate) and estimate.is_time_to_pay() {
        result is not none or @ledger.paid == @terms.cap
      }
    }
  }

  if not @has_work_for(kind, now) { return none }
  if kind is :free { return @ledger.assign(:free, wanted) }

  estimate = @estimate(now) else panic("it's never time to pay without an estimate")
  @paid_range_sent = now.steady()
  @ledger.assign(:paid, min(wanted, estimate.shortfall()))
}

// `took` is the time from the range to its receipt, by a clock that can't be set back.
pub fn Delivery.confirm(edit self, kind: Kind, took: Duration, now: Now) {
  claim if old @ending is none and (old self).ledger.unconfirmed(kind) is some(range) {
    @has_measured(old self, kind, range.size, took, now)
  } else {
    self == old self
  }

  // **Checked ranges.** That range's bytes are delivered, and count as kept if it was a paid one.
  claim if old @ending is none and (old self).ledger.unconfirmed(kind) is some(range) {
    every offset: Int {
      @ledger.lacks(offset) == ((old self).ledger.lacks(offset) and not range.has(offset))
    }
  }

  claim @ledger.kept() - (old self).ledger.kept()
    == if kind is :paid { (old self).ledger.missing() - @ledger.missing() } else { 0 }

  // **On time.** It means that the last missing byte was confirmed by the deadline.
  claim if old @ending is none and (old self).ledger.unconfirmed(kind) is not none {
    match @ending {
      none => @ledger.missing() > 0
      some(:on_time) => now.date <= @terms.deadline
      some(:late) => now.date > @terms.deadline
      some(:changed | :cancelled) => false
    }
  }

  if @ending is not none { return }
  range = @ledger.unconfirmed(kind) else return
  @measure(kind, range.size, took, now)
  @ledger.confirm(kind)
  if @ledger.missing() == 0 {
    @ending = if now.date <= @terms.deadline { :on_time } else { :late }
  }
}

pub fn Delivery.abandon(edit self, kind: Kind, now: Now) {
  claim @has_measured(old self, kind, 0, 0s, now)

  if @ledger.unconfirmed(kind) is none { return }
  @measure(kind, 0, 0s, now)
  @ledger.abandon(kind)
}

pub fn Delivery.end_as_changed(edit self) {
  if @ending is none { @ending = :changed }
}

// A range that's on its way stays charged, and can no longer be confirmed.
pub fn Delivery.cancel(edit self) {
  claim @ending == (old @ending else Ending.cancelled) and @ledger == old @ledger

  if @ending is none { @ending = :cancelled }
}

// ## Measuring

// Whether the gauges are those of `was`, once `arrived` bytes of its range of this kind are
// counted. A paid range never counts as faster than `took` says, whatever the date has done.
spec fn Delivery.has_measured(
  self,
  was: Delivery,
  kind: Kind,
  arrived: Size,
  took: Duration,
  now: Now,
) -> Bool {
  if was.ledger.unconfirmed(kind) is none {
    return @free_gauge == was.free_gauge and @paid_gauge == was.paid_gauge
  }

  match kind {
    :free =>
      @free_gauge.has_added(was.free_gauge, arrived, now.steady()) and @paid_gauge == was.paid_gauge
    :paid => @paid_gauge.has_added(was.paid_gauge, arrived, max(was.time_on_way(now), took))
      and @free_gauge == was.free_gauge
  }
}

fn Delivery.measure(edit self, kind: Kind, arrived: Size, took: Duration, now: Now) {
  match kind {
    :free => @free_gauge.record(arrived, now.steady())
    :paid => @paid_gauge = @paid_gauge.with_range(arrived, max(@paid_range_age(now), took))
  }
}
