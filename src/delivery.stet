// One map on its way to one phone. It outlives the connections that carry it.
import server/store
import ./ledger { Ledger, Range }
import ./maps { Version }
import ./terms { Kind, Terms }

// How long a range may stay unconfirmed before it counts as lost.
pub const range_timeout = 60s

pub type Ending = on_time | late

pub type ConnectionId = distinct Text

pub type Delivery {
  pub readonly terms: Terms,
  pub readonly version: Version,
  pub readonly ledger: Ledger,
  pub readonly ending: Ending? = none,
  free_connection: ConnectionId? = none,
  paid_connection: ConnectionId? = none,
}
  // The ledger is for the map and the cap that the courier asked for.
  claim @ledger.cap == @terms.cap and @ledger.size == @version.size

  // **Done.** A delivery is only done when no byte is missing.
  claim if @ending is some(:on_time | :late) { @ledger.missing() == 0 }

pub Delivery is store.Row

pub fn Delivery.new(terms: Terms, version: Version) -> Delivery {
  Delivery {
    terms,
    version,
    ledger: Ledger(version.size, terms.cap),
    ending: if version.size == 0 { :on_time } else { none },
  }
}

// ## Connections

pub fn Delivery.connection(self, kind: Kind) -> ConnectionId? {
  match kind {
    :free => @free_connection
    :paid => @paid_connection
  }
}

// The newest connection of each kind wins, since one that has lost its signal often looks open.
pub fn Delivery.attach(edit self, kind: Kind, id: ConnectionId) {
  @abandon(kind)
  match kind {
    :free => @free_connection = id
    :paid => @paid_connection = id
  }
}

// ## Ranges

pub fn Delivery.has_work_for(self, kind: Kind) -> Bool { @ending is none and kind is :free }

pub fn Delivery.assign(edit self, kind: Kind, wanted: Size) -> Range? {
  if not @has_work_for(kind) { return none }
  @ledger.assign(kind, wanted)
}

pub fn Delivery.confirm(edit self, kind: Kind, now: Moment) {
  if @ending is not none { return }
  @ledger.confirm(kind)
  if @ledger.missing() == 0 {
    @ending = if now <= @terms.deadline { :on_time } else { :late }
  }
}

pub fn Delivery.abandon(edit self, kind: Kind) { @ledger.abandon(kind) }
