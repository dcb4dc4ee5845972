// The changes that come with time: a scene switches, or a player has been silent for too long.
import server/http
import server/jobs
import server/rules
import server/saved_state { Tx }
import ./state { State, database }

pub fn watch(edit router: http.Router<Text>) {
  router.background(() => {
    jobs.when_due(database, state => state.deadlines.times(it => it.due), mark_silent)
  })

  router.background(() => {
    jobs.when_due(database, state => state.walls.times(it => it.switches), save_switch)
  })
}

// Once it's saved, a switch stays made even if the clock is set back.
fn save_switch(edit state: State, edit tx: Tx, wall_id: Str) {
  tx.allow_when_full()
  _ = state.change_wall(wall_id, tx.now, _ => {})
}

// Nobody could check in while this service was down, and that mustn't count against them. So each
// start gives every working player its full time again.
pub fn restart_deadlines() {
  database.change(rules.no_caller(), (state, tx) => {
    for (wall_id, wall) in state.walls.all().to_list() {
      for panel in wall.hardware.setup.panels {
        if wall.hardware.is_working(panel.id) {
          state.deadlines.put((wall_id, panel.id), tx.now + wall.hardware.setup.allowed_silence())
        }
      }
    }
  })
}

// This takes all of a wall's overdue players together, since they often go quiet together.
fn mark_silent(edit state: State, edit tx: Tx, due: (Text, Text)) {
  tx.allow_when_full()
  wall_id = due.0
  overdue = state.deadlines.all()
    .under(wall_id)
    .to_list()
    .filter(((_, deadline)) => deadline <= tx.now)
    .map((((_, panel_id), _)) => panel_id)

  for panel_id in overdue { state.deadlines.remove((wall_id, panel_id)) }
  _ = state.change_wall(wall_id, tx.now, wall => wall.set_health(overdue, :silent, tx.now))
}
