// The changes that come with time: a scene's set time draws near, a scene switches, a player has
// been silent for too long, or a flapping panel has settled.
part timers/silence

import tasks
import server/http
import server/jobs
import server/rules
import server/saved_state { Tx }
import ./address { wall_of }
import ./arrivals { Arrivals }
import ./panel_times { PanelTimes, walls_due }
import ./state { State, database }

// Each watch looks at least this often.
const longest_nap = 200ms

pub fn watch(edit router: http.Router<Text>) {
  router.background(() => watch_panels())
  router.background(() => watch_cues())
  router.background(() => {
    jobs.when_due(database, state => state.walls.times(it => it.switches), save_switch)
  })
}

// Once it's saved, a switch stays made even if the clock is set back.
fn save_switch(edit state: State, edit tx: Tx, wall_id: Str) {
  tx.allow_when_full()
  _ = state.change_wall(wall_id, tx.now, _ => {})
}

// Neither the players' deadlines nor the flapping panels' waits are saved, so each start begins
// them afresh.
pub fn restart_deadlines_and_waits() {
  database.change(rules.no_caller(), (state, _) => {
    state.restart_deadlines(Clock.monotonic())
    state.restart_waits(Clock.monotonic())
  })
}

// Makes a timer's change to one wall. A wall that fails or panics holds up no others, and is still
// due in the next round. `job` is for the log.
fn try_on_wall(wall_id: Str, job: Literal, change: saved_state.Edit<State>) {
  tasks.isolated(() => {
    database.change(rules.no_caller(), (state, tx) => {
      tx.allow_when_full()
      change(edit state, edit tx)
    })
  }) catch e {
    Log.line("couldn't {job} on wall {wall_id}: {e}")
  }
}

// `jobs.when_due` won't do here. It may take 2 seconds to notice that the clock was set, and a
// minute to try again after a failure.
fn watch_cues() {
  loop {
    // `tx.now` is in whole milliseconds, so a change can't act on a finer time until the next one.
    now = Clock.now().round_down(1ms)
    due = database.state().walls.all_by(it => it.countdowns).through(now).keys()

    // Many walls may be set for one time, and these share their wait for the disk.
    _ = tasks.map(due, wall_id => start_countdown(wall_id))

    upcoming = database.state().walls.all_by(it => it.countdowns).after(now).limit(1).values()
    wake_at = upcoming.first()?.countdown_time() else now + longest_nap
    if tasks.sleep(min(wake_at.round_up(1ms) - Clock.now(), longest_nap)) is not :woke { return }
  }
}

fn start_countdown(wall_id: Str) {
  try_on_wall(wall_id, "give a switching time", (state, tx) => {
    _ = state.change_wall(wall_id, tx.now, wall => wall.start_countdown(tx.now))
  })
}
