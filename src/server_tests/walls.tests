// Setting up walls, saving scenes, and issuing players' keys.
import tasks
import server/scenarios { Reply, anonymous, kill, start, wait }
import ../main { with_server }
import ./calls { check_in, get_wall, installer, new_player, operator, put_wall, working_trio }
import ./samples { row_of_three, row_with_d_for_b, scene_of, window_on }

// Sends a wall of one panel as plain JSON, which can leave out or have what a Setup can't. Each
// of these fields ends with a comma.
fn put_json(wall_fields: Str = "", panel_fields: Str = "") -> Reply {
  panel = "\{{panel_fields} " + `"id": "a", "x": 0, "y": 0, "width": 180, "height": 80}`
  installer().put("/walls/ops", "\{{wall_fields} \"panels\": [{panel}]}")
}

test "a wall is saved, and outlasts a crash" with scenarios {
  with_server(() => {
    expect put_wall(row_of_three(), by: anonymous()).status() == 401
    expect put_wall(row_of_three()).status() == 201
    kill()
    start([])
    expect put_wall(row_of_three()).status() == 200
  })
}

test "a wall that couldn't be built is refused" with scenarios {
  with_server(() => {
    var overlapping = row_of_three(), twins = row_of_three()
    overlapping.panels[2].x = 399
    refused = put_wall(overlapping)
    expect refused.status() == 422
    expect refused.text_at("message") == "panels[1] and panels[2] overlap"

    twins.panels[2].id = "a"
    expect put_wall(twins).text_at("error") == "duplicate_id"

    for field in [`"rotation": 45,`, `"resolution": {"width": 179, "height": 80},`] {
      expect put_json(panel_fields: field).status() == 400
    }

    expect installer().put("/walls/ops", `{"panels": []}`).status() == 400
  })
}

test "a panel is upright, and has ten seconds to check in, unless that's given" with scenarios {
  with_server(() => {
    reply = put_json()
    expect reply.int_at("setup.panels.0.rotation") == 0
    expect reply.int_at("setup.silence_seconds") == 10
    expect put_json(`"silence_seconds": 2,`).int_at("setup.silence_seconds") == 2
  })
}

test "settle_seconds is 0 unless it's given, and at most an hour" with scenarios {
  with_server(() => {
    expect put_json().int_at("setup.settle_seconds") == 0
    for (seconds, answer) in [(-1, 400), (3600, 200), (3601, 400)] {
      expect put_json("\"settle_seconds\": {seconds},").status() == answer
    }
  })
}

test "an operator can see a wall, and only an installer can change or delete it" with scenarios {
  with_server(() => {
    expect put_wall(row_of_three()).status() == 201
    expect operator().get("/walls").json_at("walls") == `["ops"]`
    expect operator().get("/walls/ops").int_at("setup.panels.2.x") == 400
    expect put_wall(row_of_three(), by: operator()).status() == 403
    expect operator().delete("/walls/ops").status() == 403

    expect installer().delete("/walls/ops").status() == 204
    expect installer().delete("/walls/ops").status() == 404
    expect operator().get("/walls/ops").status() == 404
  })
}

test "there's room for 100 walls" with scenarios {
  with_server(() => {
    for i in 0..100 { expect put_wall(row_of_three(), "w{i}").status() == 201 }

    expect put_wall(row_of_three(), "another").status() == 409
    expect put_wall(row_of_three(), "w0").status() == 200
  })
}

test "scenes are saved, listed and deleted, and go with their wall" with scenarios {
  with_server(() => {
    day = scene_of([window_on(0, "alarms", :critical)])
    expect operator().put("/walls/ops/scenes/day", day).status() == 404
    expect put_wall(row_of_three()).status() == 201
    expect operator().put("/walls/ops/scenes/day", day).status() == 201
    expect operator().put("/walls/ops/scenes/day", day).status() == 200
    expect operator().put("/walls/ops/scenes/blank", scene_of([])).status() == 201
    expect operator().get("/walls/ops/scenes/day").body == day
    expect operator().get("/walls/ops/scenes").json_at("scenes") == `["blank","day"]`

    expect operator().delete("/walls/ops/scenes/blank").status() == 204
    expect operator().delete("/walls/ops/scenes/blank").status() == 404
    expect installer().delete("/walls/ops").status() == 204
    expect put_wall(row_of_three()).status() == 201
    expect operator().get("/walls/ops/scenes").int_at("scenes.size") == 0
  })
}

test "a scene that contradicts itself is refused" with scenarios {
  with_server(() => {
    expect put_wall(row_of_three()).status() == 201
    (path, alarms) = ("/walls/ops/scenes/day", window_on(0, "alarms", :critical))

    stacked = scene_of([alarms, window_on(0, "map", :normal)])
    expect operator().put(path, stacked).text_at("error") == "overlap"

    twins = scene_of([alarms, window_on(1, "alarms", :normal)])
    expect operator().put(path, twins).text_at("error") == "duplicate_id"

    too_small = scene_of([alarms]).replace(`"width":90`, `"width":181`)
    expect operator().put(path, too_small).status() == 400
  })
}

test "a wall has room for 500 scenes" with scenarios {
  with_server(() => {
    expect put_wall(row_of_three()).status() == 201
    for i in 0..500 {
      expect operator().put("/walls/ops/scenes/s{i}", scene_of([])).status() == 201
    }

    expect operator().put("/walls/ops/scenes/another", scene_of([])).status() == 409
  })
}

test "each player reports the health of its own panel" with scenarios {
  with_server(() => {
    expect put_wall(row_of_three()).status() == 201
    expect check_in(new_player("a")).text_at("panel") == "a"
    expect check_in(new_player("b"), "failed").status() == 200
    expect get_wall().json_at("health") == `{"a":"working","b":"failed","c":"unseen"}`

    expect check_in(installer()).status() == 403
    expect new_player("c").get("/walls/ops").status() == 403
    expect installer().post("/walls/ops/panels/d/key", "").status() == 404
  })
}

test "a key ends when it's replaced, or its panel or its wall is removed" with scenarios {
  with_server(() => {
    (a, b, c) = working_trio(row_of_three())
    _ = new_player("a")
    expect check_in(a).status() == 401

    expect put_wall(row_with_d_for_b()).status() == 200
    expect put_wall(row_of_three()).status() == 200
    expect get_wall().json_at("health") == `{"a":"working","b":"unseen","c":"working"}`
    expect check_in(b).status() == 401 and check_in(c).status() == 200

    expect installer().delete("/walls/ops").status() == 204
    expect put_wall(row_of_three()).status() == 201
    expect check_in(c).status() == 401
  })
}

test "a check-in that races its panel's removal is answered or refused, and leaves nothing"
    with scenarios {
  with_server(() => {
    (_, b, _) = working_trio(row_of_three())
    replies = simulate(only: [], () => tasks.map_index(2, i => {
      if i == 0 { check_in(b) } else { put_wall(row_with_d_for_b()) }
    }))

    expect replies[0].status() is 200 | 401 and replies[1].status() == 200
    expect put_wall(row_of_three()).status() == 200
    wait(11s)
    expect get_wall().text_at("health.b") == "unseen"
  })
}
