// Gives the time to connections and their changes, and saves each step of the machine's clock.
import error
import tasks
import server/rules
import ./clocks { Now }
import ./state { database, State }

const time_between_checks = 1s

// Returns the time, outside a change.
pub fn now() -> Now { database.state().clocks.now() }

// Saves a change that goes by the time. That counts any new step of the clock, and has the saved
// rules judge the change by the same time that `make_edit` is given.
pub inline fn change<T: Copy + Owned, E: Copy + Owned>(
  make_edit: pure fn(edit State, Now) -> T fails E,
) -> T fails E | error.Error {
  database.change(rules.no_caller(), (state, tx) => {
    time = state.clocks.begin_change(tx.now)
    make_edit(edit state, time)
  })
}

// Saves a step that no change has counted, since a restart would lose it.
pub fn count_clock_steps() {
  // It reaches no delivery. Every change to one goes through the first two of these.
  claim State.open never called and State.delivery_for never called
  claim State.find never called and State.has_ended never called
  claim State.checksums_for never called and State.busy_paid_links never called

  loop {
    if database.state().clocks.has_new_step() {
      change((_, _) => {}) catch e { Log.line("can't save a step of the clock: {e}") }
    }

    if tasks.sleep(time_between_checks) is not :woke { return }
  }
}
