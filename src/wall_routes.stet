// The routes that set up a wall and show how it's doing.
import codec
import json { Json }
import server/auth
import server/http { Request, Response }
import server/verbs { Verbs }
import ./access { Installer, Operator }
import ./name { Name }
import ./report { WallReport }
import ./setup { Setup }
import ./state { PlayerKey, database }

pub fn add_routes(edit router: http.Router<Text>) {
  router.read("GET /walls", list_walls)
  router.read("GET /walls/:wall_id", show_wall)
  router.write("PUT /walls/:wall_id", put_wall)
  router.write("DELETE /walls/:wall_id", delete_wall)
  router.write("POST /walls/:wall_id/panels/:panel_id/key", issue_key)
}

data WallList is Json { walls: List<Text> }

fn list_walls(_: Operator, request: Request) -> WallList {
  database.read(request, state => WallList { walls: state.walls.all().keys() })
}

fn show_wall(_: Operator, request: Request, wall_id: Name) -> WallReport {
  database.read(request, state => report.of_wall(wall_id, state.wall(wall_id)))
}

fn put_wall(by: Installer, request: Request, wall_id: Name, setup: Setup) -> Response {
  setup.check_panels()
  database.write(request, by.caller, (state, tx) => {
    status: u16 = if state.walls.has(wall_id) { 200 } else { 201 }
    state.set_up_wall(wall_id, setup, tx.now, Clock.monotonic())
    http.json_of(status, report.of_wall(wall_id, state.wall(wall_id)))
  })
}

fn delete_wall(by: Installer, request: Request, wall_id: Name) -> Response {
  database.write(request, by.caller, (state, _) => {
    state.check_wall_exists(wall_id)
    state.remove_wall(wall_id)
    http.empty(204)
  })
}

// The new key replaces the panel's old one, and is shown only in this reply.
fn issue_key(by: Installer, request: Request, wall_id: Name, panel_id: Name) -> Response {
  key = auth.new_token()
  database.write(request, by.caller, (state, tx) => {
    state.check_panel_exists(wall_id, panel_id)
    state.keys.put((wall_id, panel_id), PlayerKey { hash: codec.hex(key.hash) })
    _ = state.change_wall(wall_id, tx.now, wall => wall.withdraw_ready(panel_id, tx.now))
    http.json(201, json.object().put("panel", panel_id).finish()).with_token("key", key)
  })
}
