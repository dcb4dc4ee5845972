// The routes by which staff hold a panel out of service, and release it.
import json { Json }
import server/http { Request, Response }
import server/verbs { Verbs }
import ./access { Operator }
import ./name { Name }
import ./report
import ./state { database }

pub fn add_routes(edit router: http.Router<Text>) {
  router.write("PUT /walls/:wall_id/panels/:panel_id/hold", hold_panel)
  router.write("DELETE /walls/:wall_id/panels/:panel_id/hold", release_panel)
}

type Reason = Text where 1 <= it.char_count() <= 200, "must have 1 to 200 characters"

data WantedHold is Json { reason: Reason }

fn hold_panel(
  by: Operator,
  request: Request,
  wall_id: Name,
  panel_id: Name,
  wanted: WantedHold,
) -> Response {
  database.write(request, by.caller, (state, tx) => {
    tx.allow_when_full()
    state.check_panel_exists(wall_id, panel_id)
    changed = state.change_wall(
      wall_id,
      tx.now,
      wall => wall.hold(panel_id, wanted.reason, tx.user_id, tx.now),
    )
    http.json_of(200, report.of_wall(wall_id, changed))
  })
}

fn release_panel(by: Operator, request: Request, wall_id: Name, panel_id: Name) -> Response {
  database.write(request, by.caller, (state, tx) => {
    tx.allow_when_full()
    state.check_panel_exists(wall_id, panel_id)
    changed = state.change_wall(wall_id, tx.now, wall => wall.release([panel_id], tx.now))
    http.json_of(200, report.of_wall(wall_id, changed))
  })
}
