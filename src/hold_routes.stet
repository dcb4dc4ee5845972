// The routes by which staff hold a panel out of service, and release it.
import json { Json }
import server/http { Request, Response }
import server/verbs { Verbs }
import ./access { Operator }
import ./name { Name }
import ./report
import ./state { database }

pub fn add_routes(edit router: http.Router<Text>) {
  router.write("PUT /walls/:wall_id/panels/:panel_id/hold", hold_panel)
  router.write("DELETE /walls/:wall_id/panels/:panel_id/hold", release_panel)
}

type Reason = Text where 1 <= it.char_count() <= 200, "must have 1 to 200 characters"

data WantedHold is Json { reason: Reason, force: Bool = false, preview: Bool = false }

fn hold_panel(
  by: Operator,
  request: Request,
  wall_id: Name,
  panel_id: Name,
  wanted: WantedHold,
) -> Response {
  if wanted.preview {
    return preview_hold(by, request, wall_id, panel_id, wanted.reason)
  }

  database.write(request, by.caller, (state, tx) => {
    tx.allow_when_full()
    state.check_panel_exists(wall_id, panel_id)
    var at_risk = List<Text>()
    changed = state.change_wall(wall_id, tx.now, wall => {
      at_risk = wall.hold(panel_id, wanted.reason, tx.user_id, tx.now, wanted.force)
    })

    if not at_risk.is_empty() { return would_hide(at_risk) }
    state.flapping.forget_deaths((wall_id, panel_id))
    http.json_of(200, report.of_wall(wall_id, changed))
  })
}

fn preview_hold(
  by: Operator,
  request: Request,
  wall_id: Str,
  panel_id: Str,
  reason: Str,
) -> Response {
  now = Clock.now()
  database.read(request, state => {
    state.check_panel_exists(wall_id, panel_id)
    var wall = state.wall(wall_id)
    wall.advance(now)
    _ = wall.hold(panel_id, reason, by.caller.id, now, force: true)
    http.json_of(200, report.of_wall(wall_id, wall))
  })
}

// This has the form of any other error, but an `error.Error` can't have the windows' ids in it.
fn would_hide(window_ids: [Text]) -> Response {
  message = "that would hide these critical windows: {Set.of(window_ids).keys().join(", ")}"
  http.json(409, json.object().put("error", "would_hide_critical").put("message", message).finish())
}

fn release_panel(by: Operator, request: Request, wall_id: Name, panel_id: Name) -> Response {
  database.write(request, by.caller, (state, tx) => {
    tx.allow_when_full()
    state.check_panel_exists(wall_id, panel_id)
    changed = state.change_wall(wall_id, tx.now, wall => wall.release(panel_id, tx.now))
    http.json_of(200, report.of_wall(wall_id, changed))
  })
}
