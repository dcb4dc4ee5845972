// The changes that come with time: a scene's set time draws near, a scene switches, a player has
// been silent for too long, or a flapping panel has settled.
import tasks
import server/http
import server/jobs
import server/rules
import server/saved_state { Tx }
import ./address { wall_of }
import ./arrivals { Arrivals }
import ./panel_times { PanelTimes, walls_due }
import ./state { State, database }

pub fn watch(edit router: http.Router<Text>) {
  router.background(() => watch_panels())
  router.background(() => watch_cues())
  router.background(() => {
    jobs.when_due(database, state => state.walls.times(it => it.switches), save_switch)
  })
}

// Once it's saved, a switch stays made even if the clock is set back.
fn save_switch(edit state: State, edit tx: Tx, wall_id: Str) {
  tx.allow_when_full()
  _ = state.change_wall(wall_id, tx.now, _ => {})
}

// Neither the players' deadlines nor the flapping panels' waits are saved, so each start begins
// them afresh.
pub fn restart_deadlines_and_waits() {
  database.change(rules.no_caller(), (state, _) => {
    state.restart_deadlines(Clock.monotonic())
    state.restart_waits(Clock.monotonic())
  })
}

// Makes a timer's change to one wall. A wall that fails or panics holds up no others, and is still
// due in the next round. `job` is for the log.
fn try_on_wall(wall_id: Str, job: Literal, change: saved_state.Edit<State>) {
  tasks.isolated(() => {
    database.change(rules.no_caller(), (state, tx) => {
      tx.allow_when_full()
      change(edit state, edit tx)
    })
  }) catch e {
    Log.line("couldn't {job} on wall {wall_id}: {e}")
  }
}

// Each round of the watch waits its turn to make a change, as a check-in does. If one takes longer
// than `longest_round`, the service was stalled, and the rest of it doesn't count as silence.
const longest_nap = 200ms
const longest_round = 400ms

// `jobs.when_due` won't do here, since it goes by the date.
fn watch_panels() {
  var uptime = Clock.monotonic()
  loop {
    counted = wait_out_any_crowd() else return
    uptime = begin_round(uptime, counted) catch e {
      if tasks.sleep(longest_nap) is not :woke { return }
      Log.line("couldn't look for silent players: {e}")
      continue
    }

    // Silence comes first, so that a panel that has just gone quiet isn't released.
    if mark_the_silent(uptime) { release_settled(uptime) }

    wake_at = min(
      next_wake(database.state().deadlines, uptime),
      next_wake(database.state().flapping.settle_times, uptime),
    )

    if tasks.sleep(wake_at - Clock.monotonic()) is not :woke { return }
  }
}

// While the service is crowded, there's no telling who has checked in. Returns how much of this
// round may count as silence, or none if it's canceled.
fn wait_out_any_crowd() -> Duration? {
  began = Clock.monotonic()
  while Arrivals.is_crowded() {
    if tasks.sleep(longest_nap) is not :woke { return none }
  }

  // Players that were answered together check in together, so there may be a crowd every second.
  waited = Clock.monotonic() - began
  if waited < 1s { return longest_round + waited }

  // Any that were refused in a longer one try again within a second.
  if tasks.sleep(1s) is :woke { 1s } else { none }
}

fn next_wake(times: PanelTimes, uptime: MonotonicTime) -> MonotonicTime {
  latest = uptime + longest_nap
  min(panel_times.first_after(times, uptime) else latest, latest)
}

// Returns the time that this round judges the deadlines by. A later one might be past a new stall.
// At most `counted` of the time since the last round is silence.
fn begin_round(last_round: MonotonicTime, counted: Duration) -> MonotonicTime {
  waiting = Arrivals.waiting_panels()
  database.change(rules.no_caller(), (state, tx) => {
    tx.allow_when_full()
    uptime = Clock.monotonic()
    stalled = uptime - last_round - counted
    if stalled > 0s { state.excuse_stall(stalled, uptime) }

    // A player may send nothing more until it has its reply, so its silence starts about then.
    state.count_as_heard(waiting, uptime)
    uptime
  })
}

// Marks the players that were overdue at `uptime`, and have no check-in waiting. Returns false if
// that can't be told yet.
fn mark_the_silent(uptime: MonotonicTime) -> Bool {
  overdue = walls_due(database.state().deadlines, uptime)
  if overdue.is_empty() { return true }
  if not arrivals.call_the_roll() or Arrivals.is_crowded() { return false }

  waiting = Arrivals.waiting_panels()
  for wall_id in overdue {
    heard = waiting.filter(panel => wall_of(panel) == wall_id)
    try_on_wall(wall_id, "record a silent player", (state, tx) => {
      state.count_as_heard(heard, uptime)
      state.mark_silent(wall_id, tx.now, uptime)
    })
  }

  true
}

fn release_settled(uptime: MonotonicTime) {
  for wall_id in walls_due(database.state().flapping.settle_times, uptime) {
    try_on_wall(wall_id, "release a settled panel", (state, tx) => {
      state.release_settled(wall_id, tx.now, uptime)
    })
  }
}

// `jobs.when_due` won't do here either. It may take 2 seconds to notice that the clock was set, and
// a minute to try again after a failure.
fn watch_cues() {
  loop {
    // `tx.now` is in whole milliseconds, so a change can't act on a finer time until the next one.
    now = Clock.now().round_down(1ms)
    due = database.state().walls.all_by(it => it.countdowns).through(now).keys()

    // Many walls may be set for one time, and these share their wait for the disk.
    _ = tasks.map(due, wall_id => start_countdown(wall_id))

    upcoming = database.state().walls.all_by(it => it.countdowns).after(now).limit(1).values()
    wake_at = upcoming.first()?.countdown_time() else now + longest_nap
    if tasks.sleep(min(wake_at.round_up(1ms) - Clock.now(), longest_nap)) is not :woke { return }
  }
}

fn start_countdown(wall_id: Str) {
  try_on_wall(wall_id, "give a switching time", (state, tx) => {
    _ = state.change_wall(wall_id, tx.now, wall => wall.start_countdown(tx.now))
  })
}
