// The routes that players call. A player's key says which panel it drives.
import json { Json }
import server/http { Request, Response }
import server/rules
import server/verbs { Verbs }
import ./access { PlayerCaller }
import ./hardware { Health }
import ./state { database }

pub fn add_routes(edit router: http.Router<Text>) {
  router.write("POST /player/check-in", check_in)
  router.write("POST /player/ready", report_ready)
  router.write("DELETE /player/ready", withdraw_ready)
}

table ReportedHealth | health: Health {
  working            | :working
  failed             | :failed
}

data CheckIn is Json { health: ReportedHealth }
data Instructions is Json { now: Moment, wall: Text, panel: Text, health: Health }

fn check_in(by: PlayerCaller, request: Request, body: CheckIn) -> Response {
  // A stored reply would be out of date, and a check-in that was skipped would look like silence.
  database.write(request, rules.caller(by.caller).ignore_idempotency_key(), (state, tx) => {
    tx.allow_when_full()
    state.check_in(by.wall_id, by.panel_id, body.health.health, tx.now)
    http.json_of(200, Instructions {
      now: tx.now,
      wall: by.wall_id,
      panel: by.panel_id,
      health: body.health.health,
    })
  })
}

data Readiness is Json { revision: Int }

fn report_ready(by: PlayerCaller, request: Request, body: Readiness) -> Response {
  database.write(request, rules.caller(by.caller).ignore_idempotency_key(), (state, tx) => {
    _ = state.change_wall(
      by.wall_id,
      tx.now,
      wall => wall.report_ready(by.panel_id, body.revision, tx.now),
    )
    http.empty(204)
  })
}

fn withdraw_ready(by: PlayerCaller, request: Request) -> Response {
  database.write(request, rules.caller(by.caller).ignore_idempotency_key(), (state, tx) => {
    _ = state.change_wall(by.wall_id, tx.now, wall => wall.withdraw_ready(by.panel_id, tx.now))
    http.empty(204)
  })
}
