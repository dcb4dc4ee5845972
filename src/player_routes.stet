// The routes that players call. A player's key says which panel it drives. Each request runs
// with a ticket, so that nobody is marked silent while a check-in of theirs may be waiting.
import json { Json }
import server/http { Request, Response }
import server/rules
import server/verbs { Verbs }
import ./access { PlayerCaller }
import ./arrivals { with_ticket }
import ./hardware { Health }
import ./instructions
import ./state { database }

pub fn add_routes(edit router: http.Router<Text>) {
  router.write("POST /player/check-in", check_in)
  router.write("POST /player/ready", report_ready)
  router.write("DELETE /player/ready", withdraw_ready)
}

// A player's requests are all safe to repeat. A stored reply would be out of date, and a check-in
// that was skipped as a repeat would look like silence.
fn author(by: PlayerCaller) -> rules.Actor<Text> {
  rules.caller(by.caller).ignore_idempotency_key()
}

table ReportedHealth | health: Health {
  working            | :working
  failed             | :failed
}

data CheckIn is Json { health: ReportedHealth }

fn check_in(by: PlayerCaller, request: Request, body: CheckIn) -> Response {
  // Otherwise a player that kept reporting its failure to a full disk would stay working.
  claim if body.health is :failed { count_as_heard never called }

  working = if body.health is :working { some((by.wall_id, by.panel_id)) } else { none }
  with_ticket(working, () => {
    database.write(request, author(by), (state, tx) => {
      tx.allow_when_full()
      wall = state.check_in(by.wall_id, by.panel_id, body.health.health, tx.now, Clock.monotonic())
      http.json_of(200, instructions.for_panel(by.wall_id, wall, by.panel_id, tx.now))
    }) catch refusal {
      if body.health is :working { count_as_heard(by) }
      fail refusal
    }
  })
}

// A player isn't silent because its check-in couldn't be saved. This change needs no disk.
fn count_as_heard(by: PlayerCaller) {
  database.change(author(by), (state, tx) => {
    tx.allow_when_full()
    state.count_as_heard([(by.wall_id, by.panel_id)], Clock.monotonic())
  })
}

data Readiness is Json { revision: Int }

fn report_ready(by: PlayerCaller, request: Request, body: Readiness) -> Response {
  with_ticket(() => database.write(request, author(by), (state, tx) => {
    _ = state.change_wall(
      by.wall_id,
      tx.now,
      wall => wall.report_ready(by.panel_id, body.revision, tx.now),
    )
    http.empty(204)
  }))
}

fn withdraw_ready(by: PlayerCaller, request: Request) -> Response {
  with_ticket(() => database.write(request, author(by), (state, tx) => {
    _ = state.change_wall(by.wall_id, tx.now, wall => wall.withdraw_ready(by.panel_id, tx.now))
    http.empty(204)
  }))
}
