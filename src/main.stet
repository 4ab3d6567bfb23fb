// last-resort --listen HOST:PORT --maps DIR --data DIR [--paid-speed N] [--courier-connections N]
//
// Delivers a map by its deadline over a phone's free and paid connections, and pays only when the
// free one is falling short. COURIERS holds the couriers' tokens, as in "ann:TOKEN,bo:TOKEN".
import cli
import io
import net
import system
import tasks
import server/config
import server/listener
import server/saved_state
import ./restart
import ./roster { Places, Roster }
import ./state { database }
import ./talk
import ./timekeeper

// Only the functions whose claims tie a link to a courier's token can reach a delivery, apart
// from the one that writes off lost ranges before any phone can connect. The last of these
// only touches the clocks.
claim never uses saved_state.Database.change except [
  talk.serve,
  restart.write_off_ranges_from_last_run,
  timekeeper.count_clock_steps,
]

claim never uses saved_state.Database.state except [
  talk.serve,
  restart.write_off_ranges_from_last_run,
  timekeeper.count_clock_steps,
]

type AssumedSpeed = Int where 1 <= it <= 1_000_000_000_000
type ConnectionLimit = Int where 2 <= it <= 1_000_000

data Options is cli.Cli {
  listen: net.Address,  // where phones connect
  maps: cli.File,  // the folder of maps to deliver
  data: cli.File,  // the folder where deliveries and their accounts are saved
  paid_speed: AssumedSpeed = 64_000,  // mobile data's bytes a second, until it's measured
  courier_connections: ConnectionLimit = 64,  // how many one courier may hold open
}

fn run_listener(options: Options, setup: talk.Setup) {
  has_listened = listener.serve(
    options.listen.host,
    options.listen.port,
    talk.options,
    port => Console.line("listening on {options.listen.line_with_port(port)}"),
    connection => talk.handle_connection(edit connection, setup),
    talk.send_goodbye,
    background: timekeeper.count_clock_steps,
  )
  if not has_listened { tasks.quit(1) }
}

// The exit code is 2 for a bad setting, 3 if the data is in use, 4 if it's damaged, and 1 for any
// other failure.
fn main() {
  // **Restarts.** No phone hears an estimate that counts on a range from the last run.
  claim before run_listener { restart.write_off_ranges_from_last_run returned _ }

  system.private_file_modes()  // so that this machine's other users can't read what it saves
  options = cli.read<Options>("last-resort")
  if io.stat(options.maps.path())?.kind != :folder {
    fail cli.invalid("last-resort", "--maps isn't a folder")
  }

  if io.is_same_file(options.maps.path(), options.data.path()) {
    fail cli.invalid(
      "last-resort",
      "--data and --maps are the same folder, so couriers could download the saved files",
    )
  }

  setup = talk.Setup {
    couriers: config.tokens_from_env("COURIERS"),
    maps: options.maps.path(),
    paid_speed: options.paid_speed,
  }

  with saved_state.Store = database.open_in(options.data.path(), saved_state.Options {}) {
    restart.write_off_ranges_from_last_run()
    with Roster = Places(options.courier_connections) {
      database.upkeep().run(() => run_listener(options, setup))
    }
  }
}
