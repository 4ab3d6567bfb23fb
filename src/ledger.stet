// Which bytes of a map the phone has, and how many have been paid for.
//
// Free ranges are taken from the front of the map and paid ones from the back, so what's missing is
// always one stretch in the middle. A range that one connection fails to deliver stays in that
// stretch, where either connection can pick it up.
must not panic

import server/store
import ./terms { Kind }

pub data Range { offset: Size, size: Size }

pub type Ledger {
  pub readonly size: Size,
  pub readonly cap: Size,
  pub readonly paid: Size = 0,      // every byte of every paid range, whether or not it arrived
  pub readonly paid_out: Size = 0,  // the size of the unconfirmed range that ends at `back`
  free_out: Size = 0,               // the size of the unconfirmed range that begins at `front`
  front: Size = 0,                  // the first missing byte
  back: Size,                       // just past the last missing byte
}
  // **The cap.** Paid bytes, including retries, never exceed it.
  claim @paid <= @cap

  // **The account.** Each byte that came or is coming by a paid range is in it.
  claim @size - @back + @paid_out <= @paid

  // Only a confirmation adds to what was kept.
  claim every method except [confirm] { @kept() == (old self).kept() }

  claim @front <= @back <= @size
  claim @free_out <= @size - @front and @paid_out <= @back

pub Ledger is store.Row

pub spec fn Range.has(self, offset: Int) -> Bool { @offset <= offset < @offset + @size }

pub spec fn Ledger.lacks(self, offset: Int) -> Bool { @front <= offset < @back }

// Whether the range that's on its way over the other kind of connection is the same as in `was`.
pub spec fn Ledger.spares_other(self, was: Ledger, kind: Kind) -> Bool {
  other: Kind = if kind is :free { :paid } else { :free }
  @unconfirmed(other) == was.unconfirmed(other)
}

pub spec fn Ledger.differs_only_in_cap(self, was: Ledger) -> Bool {
  @size == was.size
    and @paid == was.paid
    and (@front, @back) == (was.front, was.back)
    and (@free_out, @paid_out) == (was.free_out, was.paid_out)
}

pub fn Ledger.new(size: Size, cap: Size) -> Ledger {
  claim result.cap == cap and result.paid == 0 and result.kept() == 0
  claim result.unconfirmed(:free) is none and result.unconfirmed(:paid) is none
  claim every offset: Int { result.lacks(offset) == (0 <= offset < size) }

  Ledger { size, cap, back: size }
}

pub fn Ledger.missing(self) -> Size {
  claim if result == 0 {
    every offset: Int { not @lacks(offset) }
  }

  claim result == range_list(0, @size).count(offset => @lacks(offset)) by {
    count_lacking(self, @size)
  }

  @back - @front
}

proof fn count_lacking(ledger: Ledger, end: Size) {
  claim range_list(0, end).count(offset => ledger.lacks(offset))
    == min(end, ledger.back) - min(end, ledger.front)

  if end > 0 { count_lacking(ledger, end - 1) }
}

pub fn Ledger.unspent(self) -> Size { @cap - @paid }

// A charge is never refunded, so the cap can go no lower than what has been paid.
pub fn Ledger.set_cap(edit self, cap: Size) {
  claim @cap == (if cap < @paid { @paid } else { cap }) and @differs_only_in_cap(old self)

  @cap = max(cap, @paid)
}

// How much of the map came by paid ranges. The rest of `paid` was lost, damaged or overtaken.
pub fn Ledger.kept(self) -> Size {
  claim result <= @paid and result <= @size - @missing()

  @size - @back
}

// Returns the range that's on its way over this kind of connection.
pub fn Ledger.unconfirmed(self, kind: Kind) -> Range? {
  match kind {
    :free => if @free_out > 0 { Range { offset: @front, size: @free_out } } else { none }
    :paid => if @paid_out > 0 { Range { offset: @back - @paid_out, size: @paid_out } } else { none }
  }
}

// The last `size` missing bytes, or all of them. A paid range of up to that size lies within these.
pub fn Ledger.last_missing(self, size: Size) -> Range {
  offset = max(@back - size, @front)
  Range { offset, size: @back - offset }
}

// Picks the next range, of at most `wanted` bytes. A paid one is charged now and never refunded,
// since the server can't tell how much of a lost range the carrier billed.
pub fn Ledger.assign(edit self, kind: Kind, wanted: Size) -> Range? {
  claim @paid == old @paid + if kind is :paid and result is some(range) { range.size } else { 0 }
  claim (result is none)
    == (wanted == 0 or old @missing() == 0 or (kind is :paid and old @paid == @cap))
  claim @unconfirmed(kind) == result and @spares_other(old self, kind)

  // Nothing that the phone has confirmed is sent again, and nothing counts as delivered yet.
  claim if result is some(range) {
    range.size <= wanted and every offset: Int {
      if range.has(offset) { @lacks(offset) }
    }
  }

  claim every offset: Int { @lacks(offset) == (old self).lacks(offset) }

  size = min(wanted, @missing())
  match kind {
    :free => @free_out = size
    :paid => {
      @paid_out = min(size, @unspent())
      @paid += @paid_out
    }
  }

  @unconfirmed(kind)
}

// Records that the range arrived intact. The other connection may have delivered some of it first.
pub fn Ledger.confirm(edit self, kind: Kind) {
  // **Checked ranges.** The bytes of that range, and no others, stop being missing.
  claim every offset: Int {
    @lacks(offset)
      == ((old self).lacks(offset)
        and not ((old self).unconfirmed(kind) is some(range) and range.has(offset)))
  }

  claim @paid == old @paid
  claim @unconfirmed(kind) is none and @spares_other(old self, kind)

  // **Kept.** It grows by the bytes that a paid range was the first to deliver, and by no others.
  claim @kept() - (old self).kept() == if kind is :paid { old @missing() - @missing() } else { 0 }

  match kind {
    :free => @front = min(@front + replace(edit @free_out, 0), @back)
    :paid => @back = max(@back - replace(edit @paid_out, 0), @front)
  }
}

// Records that the range was lost or damaged.
pub fn Ledger.abandon(edit self, kind: Kind) {
  claim every offset: Int { @lacks(offset) == (old self).lacks(offset) }
  claim @paid == old @paid
  claim @unconfirmed(kind) is none and @spares_other(old self, kind)

  match kind {
    :free => @free_out = 0
    :paid => @paid_out = 0
  }
}
