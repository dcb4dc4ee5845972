// The changes that come with time: a scene switches, or a player has been silent for too long.
import tasks
import server/http
import server/jobs
import server/rules
import server/saved_state { Tx }
import ./state { State, database, due_key }

pub fn watch(edit router: http.Router<Text>) {
  router.background(() => watch_for_silence())
  router.background(() => {
    jobs.when_due(database, state => state.walls.times(it => it.switches), save_switch)
  })
}

// Once it's saved, a switch stays made even if the clock is set back.
fn save_switch(edit state: State, edit tx: Tx, wall_id: Str) {
  tx.allow_when_full()
  _ = state.change_wall(wall_id, tx.now, _ => {})
}

pub fn restart_deadlines() {
  database.change(rules.no_caller(), (state, _) => state.restart_deadlines(Clock.monotonic()))
}

// Each round of the watch waits its turn to make a change, as a check-in does. If one takes longer
// than `longest_round`, the service was stalled, and the rest of it doesn't count as silence.
const longest_nap = 200ms
const longest_round = 400ms

// `jobs.when_due` won't do here, since it goes by the date.
fn watch_for_silence() {
  var uptime = Clock.monotonic()
  loop {
    uptime = begin_round(uptime) catch e {
      if tasks.sleep(longest_nap) is not :woke { return }
      Log.line("couldn't look for silent players: {e}")
      continue
    }

    overdue = database.state().deadlines.all_by(it => it.due).through(due_key(uptime)).keys()
    for wall_id in Set.of(overdue.map(key => key.0)) { save_silence(wall_id, uptime) }

    upcoming =
      database.state().deadlines.all_by(it => it.due).after(due_key(uptime)).limit(1).values()
    wake_at = min(upcoming.first() else MonotonicTime.distant_future(), uptime + longest_nap)
    if tasks.sleep(wake_at - Clock.monotonic()) is not :woke { return }
  }
}

// Returns the time that this round judges the deadlines by. A later one might be past a new stall.
fn begin_round(last_round: MonotonicTime) -> MonotonicTime {
  database.change(rules.no_caller(), (state, tx) => {
    tx.allow_when_full()
    uptime = Clock.monotonic()
    stalled = uptime - last_round - longest_round
    if stalled > 0s { state.excuse_stall(stalled, uptime) }
    uptime
  })
}

// A wall that fails or panics holds up no others, and is still overdue in the next round.
fn save_silence(wall_id: Str, uptime: MonotonicTime) {
  tasks.isolated(() => {
    database.change(rules.no_caller(), (state, tx) => {
      tx.allow_when_full()
      state.mark_silent(wall_id, tx.now, uptime)
    })
  }) catch e {
    Log.line("couldn't record a silent player on wall {wall_id}: {e}")
  }
}
