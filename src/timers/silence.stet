// Finds the players that have gone silent, and the flapping panels that have settled.
//
// A missed deadline may be the service's fault, and not the player's. A check-in that was sent on
// time can be held up in four places, and each round of the watch allows for them all:
//
// - **A stall.** The store makes one change at a time, so slow planning or a slow disk holds up
//   every check-in. The watch waits in the same line, so it can tell by how late its round is.
//   `begin_round` gives that time back to every player.
// - **A running request.** A check-in has a ticket from `arrivals` until it's answered. Its player
//   counts as heard for as long as it has one.
// - **A crowd.** When a core's slots are full, more requests queue where they have no tickets yet.
//   Many tickets on one core show that this may be so, and the watch then waits.
// - **A busy core.** One core may not have read its sockets, though the others are idle. So before
//   anyone is marked, a roll call waits for each core to catch up, and the tickets are read again.
part of timers

// A round may take this long, with its nap. Any more of it is a stall.
const longest_round = 400ms

// A crowd that lasts this long is an overload, and isn't just players checking in together.
const shortest_overload = 1s

// A player whose check-in was refused tries again within this time.
const retry_time = 1s

// `jobs.when_due` won't do here, since it goes by the date.
fn watch_panels() {
  var uptime = Clock.monotonic()
  loop {
    crowded_for = wait_out_any_crowd() else return
    uptime = begin_round(uptime, most_silence(crowded_for)) catch e {
      if tasks.sleep(longest_nap) is not :woke { return }
      Log.line("couldn't look for silent players: {e}")
      continue
    }

    // Silence comes first, so that a panel that has just gone quiet isn't released.
    if mark_the_silent(uptime) { release_settled(uptime) }

    wake_at = min(
      next_wake(database.state().deadlines, uptime),
      next_wake(database.state().flapping.settle_times, uptime),
    )

    if tasks.sleep(wake_at - Clock.monotonic()) is not :woke { return }
  }
}

// Returns how long the crowd lasted, or none if this is canceled. After an overload, it also waits
// for the players that were refused to try again.
fn wait_out_any_crowd() -> Duration? {
  began = Clock.monotonic()
  while Arrivals.is_crowded() {
    if tasks.sleep(longest_nap) is not :woke { return none }
  }

  crowded_for = Clock.monotonic() - began
  if crowded_for >= shortest_overload and tasks.sleep(retry_time) is not :woke { return none }
  crowded_for
}

// Returns how much of a round may count as silence. A short crowd counts, since players that were
// answered together check in together, and a crowd every second mustn't hide a dead player. After
// an overload, only the wait for retries does.
fn most_silence(crowded_for: Duration) -> Duration {
  if crowded_for < shortest_overload { longest_round + crowded_for } else { retry_time }
}

// Returns the time that this round judges the deadlines by. A later one might be past a new stall.
// At most `counted` of the time since the last round is silence.
fn begin_round(last_round: MonotonicTime, counted: Duration) -> MonotonicTime {
  waiting = Arrivals.waiting_panels()
  database.change(rules.no_caller(), (state, tx) => {
    tx.allow_when_full()
    uptime = Clock.monotonic()
    stalled = uptime - last_round - counted
    if stalled > 0s { state.excuse_stall(stalled, uptime) }

    // A player may send nothing more until it has its reply, so its silence starts about then.
    state.count_as_heard(waiting, uptime)
    uptime
  })
}

// Marks the players that were overdue at `uptime`, and have no check-in waiting. Returns false if
// that can't be told yet.
fn mark_the_silent(uptime: MonotonicTime) -> Bool {
  overdue = walls_due(database.state().deadlines, uptime)
  if overdue.is_empty() { return true }
  if not arrivals.call_the_roll() or Arrivals.is_crowded() { return false }

  waiting = Arrivals.waiting_panels()
  for wall_id in overdue {
    heard = waiting.filter(panel => wall_of(panel) == wall_id)
    try_on_wall(wall_id, "record a silent player", (state, tx) => {
      state.count_as_heard(heard, uptime)
      state.mark_silent(wall_id, tx.now, uptime)
    })
  }

  true
}

fn release_settled(uptime: MonotonicTime) {
  for wall_id in walls_due(database.state().flapping.settle_times, uptime) {
    try_on_wall(wall_id, "release a settled panel", (state, tx) => {
      state.release_settled(wall_id, tx.now, uptime)
    })
  }
}

fn next_wake(times: PanelTimes, uptime: MonotonicTime) -> MonotonicTime {
  latest = uptime + longest_nap
  min(panel_times.first_after(times, uptime) else latest, latest)
}
