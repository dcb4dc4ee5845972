// The routes by which an operator changes what a wall shows.
import error
import json { Json }
import server/http { Request, Response }
import server/verbs { Verbs }
import ./access { Operator }
import ./address
import ./name { Name }
import ./report
import ./state { database }

pub fn add_routes(edit router: http.Router<Text>) {
  router.write("POST /walls/:wall_id/cue", cue_scene)
  router.write("DELETE /walls/:wall_id/cue", cancel_cue)
}

data WantedScene is Json { scene: Name, at: Moment? = none }

fn cue_scene(by: Operator, request: Request, wall_id: Name, wanted: WantedScene) -> Response {
  database.write(request, by.caller, (state, tx) => {
    scene = error.found(state.scenes.get(address.of_scene(wall_id, wanted.scene)))
    changed = state.change_wall(wall_id, tx.now, wall => {
      // allow(slow-guard): it checks that the ids differ, and a scene has at most 64 windows.
      wall.cue(wanted.scene, scene.windows, tx.now, wanted.at)
    })

    http.json_of(202, report.of_wall(wall_id, changed))
  })
}

fn cancel_cue(by: Operator, request: Request, wall_id: Name) -> Response {
  database.write(request, by.caller, (state, tx) => {
    _ = state.change_wall(wall_id, tx.now, wall => wall.cancel_cue())
    http.empty(204)
  })
}
