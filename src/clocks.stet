// The server's time, whatever is done to the machine's clock.
import server/store

// The machine's two clocks can't be read at quite the same moment, so a smaller step than this
// isn't counted until it adds up.
const least_step = 10ms

// Deadlines go by the `date`. `set_back` is all the steps back that it has taken, added up.
pub data Now { date: Moment, set_back: Duration }

// The date as it would be without those steps. Speeds and waits are measured by this.
pub fn Now.steady(self) -> Moment { @date + @set_back }

data Reading { date: Moment, ticks: MonotonicTime }

fn read() -> Reading { Reading { ticks: Clock.monotonic(), date: Clock.now() } }

// What isn't saved is in tables of one row, since editing a plain field wakes every connection.
pub type Clocks {
  // This is saved, so that the steady times in the saved deliveries still hold after a restart.
  set_back: Duration = 0s,

  // The clocks just after the last step that was counted, or as the server started.
  mark: store.Table<Int, Reading, store.Unsaved> = store.Table(),

  // The store's clock stands still through a step back of up to a minute, which would put off
  // paying. This is how far it was ahead of the machine's when the last change began.
  lead: store.Table<Int, Duration, store.Unsaved> = store.Table(),
}

pub Clocks is store.Tables

pub fn Clocks.new() -> Clocks { Clocks {} }

// Returns how far the date has been set back since the mark, which is 0s if it was set forward or
// there's no mark yet. Returns none if the mark still holds.
fn Clocks.new_step(self, reading: Reading) -> Duration? {
  mark = @mark.get(0) else return 0s
  step = (reading.ticks - mark.ticks) - (reading.date - mark.date)
  if step.abs() < least_step { none } else { max(step, 0s) }
}

// Whether `begin_change` would have a step to count.
pub fn Clocks.has_new_step(self) -> Bool { @new_step(read()) is not none }

// Returns the time, outside a change.
pub fn Clocks.now(self) -> Now {
  reading = read()
  Now { date: reading.date, set_back: @set_back + (@new_step(reading) else 0s) }
}

// Returns the time that a change has to go by. `timekeeper.change` calls it, with `tx.now`.
pub fn Clocks.begin_change(edit self, store_time: Moment) -> Now {
  claim result == @time_of_change(store_time) and result.date <= store_time

  reading = read()
  if @new_step(reading) is some(step) {
    @set_back += step
    @mark.put(0, reading)
  }

  @lead.put(0, max(store_time - reading.date, 0s))
  @time_of_change(store_time)
}

// Gives the same time to the rules that check that change.
pub fn Clocks.time_of_change(self, store_time: Moment) -> Now {
  Now { date: store_time - (@lead.get(0) else 0s), set_back: @set_back }
}
