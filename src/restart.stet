// What the server does as it starts, before any phone can connect.
import tasks
import server/saved_state
import ./changes
import ./state { database }

// No connection outlives the server, so a paid range that was on its way will never be confirmed.
pub fn write_off_ranges_from_last_run() {
  claim never uses saved_state.Database.change except [changes.write_off_range]

  _ = tasks.map(database.state().busy_paid_links(), link => changes.write_off_range(link))
}
