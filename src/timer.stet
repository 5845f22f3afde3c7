// Ends the turns that have run out of time.
import shared_state
import tasks
import ./inn { Shared }

pub fn run() {
  while tasks.sleep(1s) is :woke {
    for caravan in shared_state.read(Shared, inn => inn.overdue_caravans()) {
      // A bug in one game mustn't end the server, and with it all the others.
      tasks.isolated(() => { inn.change((inn, tx) => inn.time_out(edit tx, caravan)) }) catch why {
        Log.line("couldn't end a turn in {caravan}: {why}")
      }
    }
  }
}
