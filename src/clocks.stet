// The server's time, whatever is done to the machine's clock.
import server/store

// What isn't saved is in tables of one row, since editing a plain field wakes every connection.
pub type Clocks {
  // The store's clock stands still through a step back of up to a minute, which would put off
  // paying. This is how far it was ahead of the machine's when the last change began.
  lead: store.Table<Int, Duration, store.Unsaved> = store.Table(),
}

pub Clocks is store.Tables

pub fn Clocks.new() -> Clocks { Clocks {} }

// Returns the time that a change has to go by. Call it inside the change, with `tx.now`.
pub fn Clocks.begin_change(edit self, store_time: Moment) -> Moment {
  claim result == @time_of_change(store_time) and result <= store_time

  @lead.put(0, max(store_time - Clock.now(), 0s))
  @time_of_change(store_time)
}

// Gives the same time to the rules that check that change.
pub fn Clocks.time_of_change(self, store_time: Moment) -> Moment {
  store_time - (@lead.get(0) else 0s)
}
