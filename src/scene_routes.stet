// The routes for a wall's saved scenes.
import error
import json { Json }
import server/http { Request, Response }
import server/verbs { Verbs }
import ./access { Operator }
import ./address
import ./name { Name }
import ./scene { Scene }
import ./state { database }

pub fn add_routes(edit router: http.Router<Text>) {
  router.read("GET /walls/:wall_id/scenes", list_scenes)
  router.read("GET /walls/:wall_id/scenes/:scene_id", show_scene)

  // allow(mass-assignment): the operator is meant to set all of a scene.
  router.write("PUT /walls/:wall_id/scenes/:scene_id", put_scene)
  router.write("DELETE /walls/:wall_id/scenes/:scene_id", delete_scene)
}

data SceneList is Json { scenes: List<Text> }

fn list_scenes(_: Operator, request: Request, wall_id: Name) -> SceneList {
  database.read(request, state => {
    state.check_wall_exists(wall_id)
    SceneList { scenes: state.scenes.all().under(wall_id).keys().map(((_, id)) => Text(id)) }
  })
}

fn show_scene(_: Operator, request: Request, wall_id: Name, scene_id: Name) -> Scene {
  database.read(
    request,
    state => error.found(state.scenes.get(address.of_scene(wall_id, scene_id))),
  )
}

fn put_scene(
  by: Operator,
  request: Request,
  wall_id: Name,
  scene_id: Name,
  body: Scene,
) -> Response {
  body.check_windows()
  database.write(request, by.caller, (state, _) => {
    state.check_wall_exists(wall_id)
    status: u16 = if state.scenes.has(address.of_scene(wall_id, scene_id)) { 200 } else { 201 }
    state.scenes.put(address.of_scene(wall_id, scene_id), body)
    http.json_of(status, body)
  })
}

fn delete_scene(by: Operator, request: Request, wall_id: Name, scene_id: Name) -> Response {
  database.write(request, by.caller, (state, _) => {
    if not state.scenes.has(address.of_scene(wall_id, scene_id)) { fail error.not_found() }
    state.scenes.remove(address.of_scene(wall_id, scene_id))
    http.empty(204)
  })
}
